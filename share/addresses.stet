// The shop goes by a sawyer's email address, so one mustn't be able to pass for another.
import unicode

// A browser's email field sends a domain that isn't ASCII in a code that is, which begins "xn--".
fn is_plain(address: Str) -> Bool {
  domain = address.cut_last('@').1 else ""
  address.bytes.is_ascii()
    and not domain.lower_ascii().split('.').list().any(label => label.starts_with("xn--"))
}

// What someone may join or be invited with. An older account may have any address.
pub type NewAddress = Text
  where is_plain(it), "Enter an address with no accents or unusual letters."

const unusual_mark = " [has unusual letters]"

pub fn is_marked(address: Str) -> Bool { address.ends_with(unusual_mark) }

// A capital I reads as a small l. The mark is part of the text, so no screen can leave it out.
pub type ShownAddress = Text where it == it.lower_ascii() and (is_plain(it) or is_marked(it))

// The mark goes by the saved address, since a Kelvin sign's small letter is a plain k.
pub fn shown(saved: Str) -> ShownAddress {
  small = unicode.lower(saved)
  if is_plain(saved) { small } else { small + unusual_mark }
}
