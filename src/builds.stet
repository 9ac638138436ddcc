// A finished build as it was read, with the pages that could be checked and those that couldn't.
import system { FileTime }
import unix { Metadata }
import extra/mime
import ./checks { Check }
import ./findings { Page, Pages }
import ./outline
import ./places

// One version of one file. It has the time of the last change and not the modification time, which
// `cp -p` and reproducible builds set to what they like. An inode isn't enough, since a new file
// often gets the one that a wipe has just freed.
pub data Stamp { inode: Int, size: Int, changed: FileTime }

pub fn Stamp.of(file: Metadata) -> Stamp {
  Stamp { inode: file.inode, size: file.size, changed: file.changed }
}

// A page or a folder that wasn't checked, and so counts as absent.
pub data Skipped { path: Text, reason: Text }

const redirect_reason = "it's a redirect"

pub fn Skipped.is_redirect(self) -> Bool { @reason == redirect_reason }

pub data Build {
  marker: Stamp,
  pages: Pages,
  skipped: List<Skipped>,
  is_listed: Bool = false,
  left_out: List<Check> = [],  // the checks that weren't run on its pages
}

pub fn Build.add_page(edit self, path: Str, contents: [u8]) {
  source = mime.decode_web_page_lossy(contents, "text/html")

  // A generator that fails on a page often leaves it empty, and that's no fix.
  if source.is_blank() {
    @skipped.push(Skipped { path, reason: "it's empty" })
  } else if is_binary(source) {
    @skipped.push(Skipped { path, reason: "it isn't text" })
  } else {
    page = outline.parse(source)
    if page.is_redirect {
      @skipped.push(Skipped { path, reason: redirect_reason })
    } else {
      @pages[path] = Page(places.inspect(page, @left_out))
    }
  }
}

const sniffed_bytes = 1445  // This is as far as a browser looks to guess a file's type.

// A page that's compressed or zeroed has no tags, and would pass every check. One that starts with
// a tag is HTML, whatever stray bytes it has.
fn is_binary(source: Str) -> Bool {
  start = source.trim_start().first_bytes(sniffed_bytes).bytes
  if start is ['<', next, ..] and (next.is_letter() or next is '!' | '?') { return false }
  start.any(byte => byte is 0..=8 | 0x0e..=0x1a | 0x1c..=0x1f)
}
