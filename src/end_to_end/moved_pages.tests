// A page that redirects counts as absent.
import server/scenarios
import ../machine { audit_build, output_of, rebuild, with_machine }
import ../samples { barn, mended_barn, redirect }

with scenarios

type Version = failing | mended | moved(was_failing: Bool) | removed
type Versions = List<Version> where it.size <= 6

fn Version.pages(self) -> List<(Str, Str)> {
  match self {
    :failing => [("a.html", barn)]
    :mended => [("a.html", mended_barn)]
    :moved(true) => [("a.html", `<meta http-equiv=refresh content="0;url=b"><img src=barn.jpg>`)]
    :moved(false) => [("a.html", redirect)]
    :removed => []
  }
}

test "a page that has moved is absent, and isn't fixed" {
  with_machine(() => {
    audit_build([("a.html", barn)])
    rebuild([("a.html", redirect), ("b.html", "{redirect}<img src=logo.png>")])
    expect output_of("check site") == """
      Build 2, 0 pages: 0 new, 0 returned, 0 fixed, 1 absent
        absent      #1 a.html:1 image "barn.jpg" has no description
        skipped     a.html: it's a redirect

      """
  })
}

test "in any history, a redirect is as good as no page, but for a row while a finding is unfixed" (
  versions: Versions,
) {
  with_machine(() => {
    var reports = List<Text>(), is_unfixed = false
    for version in versions {
      rebuild(if version is :moved(_) { [] } else { version.pages() })
      without = output_of("check site --audit without")
      rebuild(version.pages())
      if version is :failing | :mended { is_unfixed = version is :failing }
      has_row = version is :moved(_) and is_unfixed
      reports.push(without + if has_row { "  skipped     a.html: it's a redirect\n" } else { "" })
      expect output_of("check site") == reports.last()
      expect output_of("list --all") == output_of("list --all --audit without")
    }

    for index, report in reports { expect output_of("report {index + 1}") == report }
  })
}
