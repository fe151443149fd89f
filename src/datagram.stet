// The datagram that a meter sends: `METER TIME IMPORT EXPORT SIGNATURE`.
import codec
import ./readings { MeterName, Reading }
import ./signature { SiteSecret }

pub const max_size = 256
const signature_size = 32

// Only `verify` makes one, so its meter did send it.
pub type Datagram { pub readonly meter: MeterName, pub readonly reading: Reading }

pub type Flaw = unsigned | syntax | signature

pub fn verify(bytes: [u8], secret: SiteSecret) -> Datagram fails Flaw {
  // A reading is accepted just when the meter that it names has signed the whole of it.
  claim succeeds == (signed_reading(bytes, secret) is not none)
  claim if succeeds {
    signed_reading(bytes, secret) == (result.meter, result.reading)
  }

  (message, last_word) = bytes.trim_end().cut_last(' ')
  given = codec.from_hex(last_word else fail :unsigned) else fail :unsigned
  if given.size != signature_size { fail :unsigned }
  (meter, reading) = parse(message) else fail :syntax
  if not secret.sign(meter, message).matches(given) { fail :signature }
  Datagram { meter, reading }
}

// A forger gets the same refusal whatever the secret is.
pub proof fn refusal_hides_secret(bytes: [u8], secret: SiteSecret, other: SiteSecret) {
  claim if verify(bytes, secret) fails flaw {
    if verify(bytes, other) fails other_flaw { flaw == other_flaw }
  }
}

spec fn signed_reading(bytes: [u8], secret: SiteSecret) -> (MeterName, Reading)? {
  (message, last_word) = bytes.trim_end().cut_last(' ')
  (meter, reading) = try parse(message)
  given = try codec.from_hex(try last_word)
  if secret.sign(meter, message).tag_bytes() == given { (meter, reading) } else { none }
}

fn parse(message: [u8]) -> (MeterName, Reading)? {
  [meter, time, imported, exported] = (try message.utf8()).words().list()[..] else return none
  registers = try readings.parse_registers(imported, exported)
  (try MeterName.of(meter), Reading { time: try readings.parse_time(time), registers })
}
