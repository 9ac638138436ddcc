// Recognizes the tag that a generator leaves in place of a page that has moved.
import html

const delay_chars = ascii_set("0123456789.")
const separators = ascii_set(";, \t\n\r\u{c}")

// Returns whether this tag sends the reader to another address at once.
pub fn is_redirect(tag: html.Tag) -> Bool {
  if tag.name != "meta" or not (tag.get("http-equiv") else "").equals_no_case_ascii("refresh") {
    return false
  }

  content = (tag.get("content") else "").trim()
  delay_size = content.bytes.skip(0, delay_chars)
  (delay, rest) = (content[..delay_size], content[delay_size..])
  delay.to_float() == 0.0 and rest.find_in(separators) == 0 and not address_in(rest).is_blank()
}

// A browser does without the separator, the `url=` and the quotes.
fn address_in(after_delay: Str) -> Str {
  var rest = after_delay.trim()
  if rest.bytes is [';' | ',', ..] { rest = rest[1..].trim() }
  if rest.cut('=') is (key, some(value)) and key.trim().equals_no_case_ascii("url") {
    rest = value.trim()
  }

  match rest.bytes {
    ['\'', ..] => rest[1..].cut('\'').0
    ['"', ..] => rest[1..].cut('"').0
    else => rest
  }
}
