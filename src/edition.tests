import ./fixtures

// Each paragraph's text, after its level if it's a heading.
fn described(book: Book) -> List<Text> {
  book.paragraphs().map(paragraph => {
    if paragraph.level is some(level) { "{level}:{paragraph.text}" } else { "{paragraph.text}" }
  })
}

fn seen_by(readers: Audience) -> List<Text> {
  library = [
    fixtures.book("Түлхүүр", "хариу", :teachers),
    fixtures.book("Ном", " но[[нууц]]м\r\n\r\nус\rгал"),
  ]
  Edition(library, readers).books.map(book => described(book).join("|"))
}

expect seen_by(:students) == ["но|м|ус|гал"]
expect seen_by(:teachers) == ["хариу", "но|нууц|м|ус|гал"]
expect described(fixtures.book("Ном", "а\u{b}б\u{c}в")) == ["а", "б", "в"]

fn parsed(text: Str) -> Text {
  book = fixtures.book("Ном", text)
  check_headings(book.passages)
  described(book).join("|")
}

test "a heading is the rest of its line, up to any mark, trimmed" {
  expect parsed("#  \u{a0}Ус \r\n## Бороо [[нууц]] цас") == "chapter:Ус|lesson:Бороо|нууц|цас"
  expect parsed("[[# Ус]] гал\n[[## # 2\n# Цас]]") == "chapter:Ус|гал|lesson:# 2|chapter:Цас"
}

test "any other line with a # is ordinary text" {
  expect parsed("#5\n### а\n # а\n#\n#\tа") == "#5|### а|# а|#|#\tа"
  expect parsed("а [[# б]]\n[[а\n]]# б\n[[]][[# б]]\n[[ # б]]") == "а|# б|а|# б|# б|# б"
}

test "an empty heading is refused, with its line" {
  empty = each("# ", "##  \r", "# \u{a0}\u{200b}", "## [[Хариу]]", "[[# ]] а", "# [[=5]]")
  expect parsed("# а\r\n[[б\n]]\n{empty}\nв") fails Mistake { line: 4, .. }
}

test "an answer isn't a heading, even an empty one" {
  check_headings(fixtures.book("Ном", "[[=# ]]\n[[=## ]]").passages)
}

table Piece       | text: Str {
  letter          | "а"
  space           | " "
  hash            | "#"
  chapter         | "# "
  lesson          | "## "
  line            | "\n"
  carriage_return | "\r"
}

// The ticket's rule, applied to whole lines of the file.
fn plainly_parsed(text: Str, readers: Audience) -> List<Text> {
  var found = List<Text>(), is_marked = false
  for line in text.replace("\r", "\n").split('\n') {
    for at, part in line.replace("[[", "|").replace("]]", "|").split_text("|") {
      if at > 0 { is_marked = not is_marked }
      if part.trim() == "" or (is_marked and readers is :students) { continue }

      is_first = at == if line.starts_with("[[") { 1 } else { 0 }
      if is_first and part.starts_with("# ") {
        found.push("chapter:{part[2..].trim()}")
      } else if is_first and part.starts_with("## ") {
        found.push("lesson:{part[3..].trim()}")
      } else {
        found.push(part.trim())
      }
    }
  }

  found
}

test "each edition has the headings that a plain reading finds" (
  drawn: List<(List<Piece>, List<Piece>?)>,
) {
  var text = ""
  for (shown, marked) in drawn {
    text.add(shown.map(piece => piece.text).join(""))
    if marked is some(hidden) { text.add("[[{hidden.map(piece => piece.text).join("")}]]") }
  }

  book = fixtures.book("Ном", text)
  for readers in Audience.all {
    expect described(Edition([book], readers).books[0]) == plainly_parsed(text, readers)
  }

  if plainly_parsed(text, :teachers).any(paragraph => paragraph.ends_with(":")) {
    expect check_headings(book.passages) fails Mistake { .. }
  } else {
    check_headings(book.passages)
  }
}
