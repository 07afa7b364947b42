// The shop goes by a sawyer's email address, so one mustn't be able to pass for another.

// A browser's email field sends a domain that isn't ASCII in a code that is, which begins "xn--".
fn is_plain(address: Str) -> Bool {
  domain = address.cut_last('@').1 else ""
  address.bytes.is_ascii()
    and not domain.lower_ascii().split('.').list().any(label => label.starts_with("xn--"))
}

const unusual_mark = " [has unusual letters]"

pub fn is_marked(shown: Str) -> Bool { shown.ends_with(unusual_mark) }

// A capital I reads as a small l. The mark is part of the text, so no screen can leave it out.
pub type ShownAddress = Text where it == it.lower_ascii() and (is_plain(it) or is_marked(it))
