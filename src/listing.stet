// A marker that lists its build's files, in the form that sha256sum prints.
import codec
import sha256
import system

// Each file's SHA-256 digests, in lowercase hex. It has several if its lines disagree, and then no
// bytes are right for it.
pub type Listing { pub readonly digests: Map<Text, List<Text>> }

pub data BadLine { number: Int }

const digest_size = 64
pub const shortest_line = digest_size + "  a".size

pub fn Listing.vouches_for(self, path: Str, contents: [u8]) -> Bool {
  claim result
    == (@digests.get(path) is some([only]) and only == codec.hex(sha256.sha256(contents)))

  @digests.get(path) == [codec.hex(sha256.sha256(contents))]
}

// Returns false if a marker that starts like this isn't a list, however it goes on.
pub fn may_start_list(start: [u8]) -> Bool {
  cut_digest(start.strip_prefix("\\") else start) is not none
}

// Returns none if the marker isn't a list, which its first line decides.
pub fn parse(marker: [u8]) -> Listing? {
  var digests = Map<Text, List<Text>>(), number = 0
  for line in (marker.strip_suffix("\n") else marker).split('\n') {
    number += 1
    (path, digest) = parse_line(line.strip_suffix("\r") else line) else {
      if number == 1 { return none }
      fail BadLine { number }
    }

    digests.get_or_insert(path.trim_prefix("./"), []).push_unique(digest)
  }

  Listing { digests }
}

// Returns the path and the digest. A backslash at the start says that the path has escapes.
fn parse_line(line: [u8]) -> (Text, Text)? {
  escaped = line.strip_prefix("\\")
  (digest, written) = try cut_digest(escaped else line)
  if written.is_empty() { return none }
  name = if escaped is none { copy written } else { try unescape(written) }
  (system.decode_file_name(name), digest)
}

// Returns the digest, and what follows its two spaces, or its space and star.
fn cut_digest(line: [u8]) -> (Text, [u8])? {
  [' ', ' ' | '*'] = (try line.slice(digest_size, digest_size + 2)) else return none
  (codec.hex(try codec.from_hex(line[..digest_size])), line[digest_size + 2..])
}

fn unescape(written: [u8]) -> List<u8>? {
  var name = List<u8>(), rest = written
  while rest.cut('\\') is (before, some(after)) {
    name.extend(before)
    name.push(match after {
      ['\\', ..] => '\\'
      ['n', ..] => '\n'
      ['r', ..] => '\r'
      else => return none
    })

    rest = after[1..]
  }

  name.extend(rest)
  name
}
