// Short ways for tests to write a site and its readings.
import codec
import ./readings { MeterName }
import ./signature { SiteSecret }
import ./site { Kind, MeterEntry, Site, SiteFile }

pub fn name_of(text: Str) -> MeterName { MeterName.of(text) else panic("{text} isn't a name") }

// Each word is `name:kind` or `name:kind:parent`.
pub fn site_of(description: Str) -> Site {
  meters = description.words().map(word => {
    parts = word.split(':').list()
    MeterEntry {
      name: name_of(parts[0]),
      kind: Kind.from_name(parts[1]) else panic("{word} has no kind"),
      parent: parts.get(2).map(parent => name_of(parent)),
    }
  })

  Site(SiteFile { meters })
}

pub const secret_text = "0123456789abcdef"

pub fn secret() -> SiteSecret { SiteSecret.from(secret_text) else panic("it's long enough") }

pub fn signed(meter: Str, message: Str) -> Text {
  "{message} {codec.hex(secret().sign(meter, message).to_send())}"
}
