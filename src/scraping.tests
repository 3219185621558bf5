// Picks a page apart, for the tests that read one.

pub fn between(text: Str, opening: Str, closing: Str) -> List<Str> {
  text.split_text(opening)[1..].map(part => part.cut_text(closing).0)
}

// `target` is the path from the top of the site.
pub data Link { href: Text, target: Text, label: Text }

pub fn links_to(area: Str, page: Str) -> List<Link> {
  var links = List<Link>()
  for link in between(page, "href='", "</a>") {
    (href, some(label)) = link.cut_text("'>") else panic("a link has a label")
    target = href.trim_prefix("../../")
    if target.starts_with(area) { links.push(Link { href, target, label }) }
  }

  links
}

pub fn without_tags(fragment: Str) -> Text { between(">{fragment}", ">", "<").join("") }
