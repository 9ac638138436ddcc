// Tells which picture an address means, since a template spells it differently in each folder.
import url

const scheme_chars = ascii_set_where(c => c is 'a'..='z' | 'A'..='Z' | '0'..='9' | '+' | '-' | '.')
const path_ends = ascii_set("?#")

// Returns whether an address has neither a scheme nor a host of its own.
pub fn is_relative(address: Str) -> Bool {
  has_scheme = address.get(0) is some(first)
    and first.is_letter()
    and address.get(address.bytes.skip(0, scheme_chars)) == ':'
  not has_scheme and not address.starts_with("//")
}

// Returns a relative address as it would be written from the top of the site. `page` is the path of
// the page that it's on. url.resolve would refuse either of them for having a space.
pub fn resolve(address: Str, page: Str) -> Text {
  path_size = address.find_in(path_ends) else address.size
  (path, rest) = (address[..path_size], address[path_size..])
  folder = if page.cut_last('/') is (before, some(_)) { "/{before}/" } else { "/" }
  whole = if path.starts_with("/") { "{path}" } else { folder + path }
  url.remove_dot_segments(whole, escaped_dots: false) + rest
}
