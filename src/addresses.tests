test "an address with a scheme or a host isn't relative" {
  expect not is_relative(each("https://a.example/b.png", "//a.example/b.png", "DATA:,a", "a+1:b"))
  expect is_relative(each("b.png", "/b.png", "../b.png", "a/b:c.png", "12:30.png", "?at=a:b"))
}

test "an address is resolved from its page's folder" {
  expect resolve("../logo.png", "blog/a.html") == "/logo.png"
  expect resolve("logo.png", "index.html") == "/logo.png"
  expect resolve("/logo.png", "blog/a.html") == "/logo.png"
  expect resolve("./cover.jpg", "blog/2027/a.html") == "/blog/2027/cover.jpg"
  expect resolve("/a/../logo.png", "blog/a.html") == "/logo.png"
  expect resolve("../../../logo.png", "blog/a.html") == "/logo.png"
}

test "odd names and queries are kept as they're written" {
  expect resolve("our barn é.jpg", "why? 100%/a.html") == "/why? 100%/our barn é.jpg"
  expect resolve("../thumb?of=a/../b", "blog/a.html") == "/thumb?of=a/../b"
  expect resolve("#top", "blog/a.html") == "/blog/#top"
}

type Folder = blog | news

fn path_of(folders: [Folder]) -> Text { folders.map(folder => "{folder.name}/").join("") }

test "from any page, the way up and down to a picture leads to that picture" (
  common: List<Folder>,
  to_page: List<Folder>,
  to_picture: List<Folder>,
) {
  address = "{"../".repeat(to_page.size)}{path_of(to_picture)}a.png"
  expect resolve(address, "{path_of(common + to_page)}a.html")
    == "/{path_of(common + to_picture)}a.png"
}
