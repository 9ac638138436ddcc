import ./outline

fn redirects(source: Str) -> Bool { outline.parse(source).is_redirect }

fn refresh(content: Str) -> Text {
  "<meta http-equiv=refresh content=\"{content.replace("\"", "&quot;")}\">"
}

test "a refresh is a redirect just when it has no delay and an address, however it's spelled" {
  (delay, is_instant) = each(
    ("0", true),
    (" 00", true),
    ("0.0", true),
    ("5", false),
    ("05", false),
    ("0.5", false),
    ("", false),
  )
  separator = each(";", " ; ", ",", "\n")
  key = each("url=", "URL = ", "")
  quote = each("", "'", "\"")
  address = each("/new/", "é?url=", "", " ")
  expect redirects(refresh("{delay}{separator}{key}{quote}{address}{quote}"))
    == (is_instant and not address.is_blank())
}

test "other tags and contents aren't redirects" {
  source = each(
    refresh("0"),
    refresh("0s; url=/new/"),
    refresh("-0; url=/new/"),
    `<meta name=refresh content="0; url=/new/">`,
    `<meta http-equiv=refresh>`,
    `<p http-equiv=refresh content="0; url=/new/">`,
    `<script>location = "/new/"</script>`,
  )
  expect not redirects(source)
}

test "the tag counts anywhere on the page, but in a noscript" {
  (markup, counts) = each(
    ("<h1>Moved</h1><p>TAG", true),
    ("<noscript></noscript>TAG", true),
    ("</noscript><svg><noscript/></svg>TAG", true),
    ("{refresh("5")}TAG{refresh("5")}", true),
    ("<noscript>TAG</noscript>", false),
    ("<p><noscript><div>TAG</div></noscript>", false),
    ("<!-- TAG --><template>TAG</template><script>TAG</script>", false),
  )
  tag = `<META HTTP-EQUIV="Refresh" CONTENT="0;URL='/new/'">`
  expect redirects(markup.replace("TAG", tag)) == counts
}

test "no content makes it panic" (content: Text) { _ = redirects(refresh("0{content}")) }
