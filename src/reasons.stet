// Why there's no finished build to audit, and how that's worded.
part of site

// Something in the folder that isn't as the marker left it.
pub type Changed = page(path: Text) | folder(path: Text)

pub table Mismatch | words: LogLine {
  missing          | "is missing, but is listed in"
  different        | "is different from what's listed in"
  unlisted         | "isn't listed in"
  changing         | "changed while it was being compared with"
}

pub type NotReady =
  | no_marker
  | still_writing(path: Text)
  | altered(marker: Stamp, what: Changed)  // This plain marker no longer vouches for the pages.
  | bad_line(number: Int)
  | unlike_list(path: Text, how: Mismatch)
  | replaced

pub fn Site.explain(self, reason: NotReady) -> LogLine {
  match reason {
    :no_marker => "{@folder.display()} has no {@marker_name}"
    :still_writing(path) => "{path} is still open for writing"
    :altered(_, :page(path)) =>
      "{path} has changed since {@marker_name} was written, so write the marker again"
    :altered(_, :folder(path)) =>
      "the folder {path} may have moved since {@marker_name} was written, so write the marker again"
    :bad_line(number) => "line {number} of {@marker_name} isn't in the form that sha256sum prints"
    :unlike_list(path, how) => "{path} {how.words} {@marker_name}"
    :replaced => "the build was replaced while it was being read"
  }
}

fn Site.reason_for(self, what: Changed, marker: Stamp, is_listed: Bool) -> NotReady {
  if @marker() != marker { return :replaced }
  if not is_listed { return :altered(marker, what) }
  :page(path) | :folder(path) = what
  :unlike_list(path, :changing)
}

// These are what a path gives once it has been removed, or has become something else.
fn is_gone(error: io.Error) -> Bool {
  error.reason is :missing | :not_folder | :is_folder | :not_file | :link | :changed
}
