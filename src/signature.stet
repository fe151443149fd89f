// Anyone can send a datagram, so a meter signs each one. Its key comes from the site's secret and
// its name, so a key that's taken from one meter can't speak for another.
import codec
import sha256

pub const min_secret_size = 16

pub type SiteSecret { bytes: List<u8> } where bytes.size >= min_secret_size

// Returns none if the secret is too short.
pub fn SiteSecret.from(bytes: [u8]) -> SiteSecret? {
  if bytes.size < min_secret_size { none } else { SiteSecret { bytes: copy bytes } }
}

// The key is hex text, so that it can be typed into a meter.
fn SiteSecret.key_of(self, meter: Str) -> Text { codec.hex(sha256.hmac(@bytes, meter).to_send()) }

pub fn SiteSecret.sign(self, meter: Str, message: [u8]) -> sha256.Mac {
  sha256.hmac(@key_of(meter), message)
}
