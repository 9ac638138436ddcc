// sha256sum printed this for a file that holds "abc".
const abc = "ba7816bf8f01cfea414140de5dae2223b00361a396177a9cb410ff61f20015ad"

fn listing_of(marker: [u8]) -> Listing { parse(marker) else panic("it should be a list") }

test "a line vouches for the bytes with its digest, at its path" {
  line =
    each("{abc}  ./a b.html", "{abc}  a b.html", "{abc} *a b.html", "{abc.upper_ascii()}  a b.html")
  listing = listing_of(line + each("\n", "\r\n", ""))
  expect listing.digests.keys() == ["a b.html"] and listing.vouches_for("a b.html", "abc")
  expect not listing.vouches_for("a b.html", "ab") and not listing.vouches_for("b.html", "abc")
}

test "a marker that starts with any other line isn't a list, and later on that line is bad" {
  line = each(
    "",
    "build 42",
    abc,
    "{abc}  ",
    "{abc} a.html",
    "{abc[1..]}  a.html",
    "0{abc}  a.html",
    "g{abc[1..]}  a.html",
    "\\{abc}  a\\b.html",
  )
  expect parse("{line}\n{abc}  a.html\n") is none
  expect parse("{abc}  a.html\n{abc}  b.html\n{line}\n") fails BadLine { number: 3 }
}

expect parse("") is none

test "lines that disagree about a file vouch for neither version" {
  other = codec.hex(sha256.sha256("abd"))
  expect listing_of("{abc}  a.html\n{abc}  ./a.html\n").vouches_for("a.html", "abc")
  listing = listing_of("{abc}  a.html\n{other}  ./a.html\n")
  expect not listing.vouches_for("a.html", each("abc", "abd"))
}

test "any file name reads back from the line that sha256sum prints for it" (rest: List<u8>) {
  name = concat([each("a", "\\", "\n", "\r", " *"), rest])
  escaped = name.replace("\\", "\\\\").replace("\n", "\\n").replace("\r", "\\r")
  line = concat([if escaped == name { "" } else { "\\" }, "{abc}  ./", escaped, "\n"])
  expect listing_of(line).digests.keys() == [system.decode_file_name(name)]
  expect may_start_list(line[..shortest_line])
}
