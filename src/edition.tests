import ./fixtures
import ./mistake { Mistake }

// Each paragraph's text, after its level if it's a heading.
fn described(book: Book) -> List<Text> {
  book.paragraphs.map(paragraph => {
    if paragraph.level is some(level) { "{level}:{paragraph.text}" } else { "{paragraph.text}" }
  })
}

fn seen_by(readers: Audience) -> List<Text> {
  library = [
    fixtures.typed("Түлхүүр", "хариу", :teachers),
    fixtures.typed("Ном", " но[[нууц]]м\r\n\r\nус\rгал"),
  ]
  Edition(library, readers).books.map(book => described(book).join("|"))
}

expect seen_by(:students) == ["но|м|ус|гал"]
expect seen_by(:teachers) == ["хариу", "но|нууц|м|ус|гал"]
expect described(fixtures.book("Ном", "а\u{b}б\u{c}в")) == ["а", "б", "в"]

fn parsed(text: Str) -> Text {
  manuscript.check_headings(manuscript.passages(text))
  described(fixtures.book("Ном", text, :teachers)).join("|")
}

test "a heading is the rest of its line, up to any mark, trimmed" {
  expect parsed("#  \u{a0}Ус \r\n## Бороо [[нууц]] цас") == "chapter:Ус|lesson:Бороо|нууц|цас"
  expect parsed("[[# Ус]] гал\n[[## # 2\n# Цас]]") == "chapter:Ус|гал|lesson:# 2|chapter:Цас"
}

test "a line is ordinary text unless it starts with # or ## and a space" {
  expect parsed("#5\n### а\n # а\n#\n#\tа") == "#5|### а|# а|#|#\tа"
  expect parsed("а [[# б]]\n[[а\n]]# б\n[[]][[# б]]\n[[ # б]]") == "а|# б|а|# б|# б|# б"
}

test "an empty heading is refused, with its line" {
  empty = each("# ", "##  \r", "# \u{a0}\u{200b}", "## [[Хариу]]", "[[# ]] а", "# [[=5]]")
  expect parsed("# а\r\n[[б\n]]\n{empty}\nв") fails Mistake { line: 4, .. }
}

test "an answer isn't a heading, even an empty one" {
  manuscript.check_headings(fixtures.typed("Ном", "[[=# ]]\n[[=## ]]").passages)
}

// The paragraphs that students get, and then those that teachers get.
fn editions(text: Str) -> List<Text> {
  Audience.all.map(readers => described(fixtures.book("Ном", text, readers)).join("|"))
}

test "an answer stays in its sentence, as a blank or in brackets" {
  expect editions("Ус [[=зуун]] хэмд буцална.")
    == ["Ус _____ хэмд буцална.", "Ус [зуун] хэмд буцална."]
  expect editions("сур[[=гуу]]ль") == ["сур_____ль", "сур[гуу]ль"]
  expect editions("[[=1]][[=0]] [[=]]\n [[=\t\u{a0}1  2 ]] ")
    == ["__________ _____|_____", "[1][0] []|[1  2]"]
  expect editions("а [[== [б] ]] в") == ["а _____ в", "а [= [б]] в"]
}

test "a teachers' passage that isn't an answer ends the paragraph" {
  expect editions("6 [[=7]] [[8]] 9 [[ =5]] 10") == ["6 _____|9|10", "6 [7]|8|9|=5|10"]
  expect editions("[[=1]][[# а]][[=2]]") == ["_____|_____", "[1]|# а|[2]"]
}

test "an answer ends a heading, and is never one" {
  expect editions("## 2 [[=3]] + [[=4]]\n# а")
    == ["lesson:2|_____ + _____|chapter:а", "lesson:2|[3] + [4]|chapter:а"]
  expect editions("[[=# 5]]# 6\n#[[= 7]]") == ["_____# 6|#_____", "[# 5]# 6|#[7]"]
  expect editions("[[а]]# б [[=в]]") == ["# б _____", "а|# б [в]"]
}

table Symbol      | text: Str {
  letter          | "а"
  space           | " "
  hash            | "#"
  equals          | "="
  chapter         | "# "
  lesson          | "## "
  line            | "\n"
  carriage_return | "\r"
}

// The line as it would be typed with no answers in it. One that ends a heading starts a new line.
fn typed_out(line: Str, starts_marked: Bool, readers: Audience) -> Text {
  parts = line.split_text("[[=")
  var typed = "{parts[0]}"
  is_heading = parts[0].starts_with("# ") or parts[0].starts_with("## ")
  if is_heading and not starts_marked and not parts[0].contains("[[") { typed.add("\n") }
  for part in parts[1..] {
    (answer, some(after)) = part.cut_text("]]") else panic("an answer closes on its line")

    // Round brackets can't run into a mark.
    typed.add(if readers is :students { "_____{after}" } else { "({answer.trim()}){after}" })
  }

  typed
}

// The rules for headings and marks, applied to whole lines of the file.
fn plainly_parsed(text: Str, readers: Audience) -> List<Text> {
  var found = List<Text>(), is_marked = false
  for written in text.replace("\r", "\n").split('\n') {
    for line in typed_out(written, is_marked, readers).split_text("\n") {
      for at, part in line.replace("[[", "|").replace("]]", "|").split_text("|") {
        if at > 0 { is_marked = not is_marked }
        if part.trim() == "" or (is_marked and readers is :students) { continue }

        is_first = at == if line.starts_with("[[") { 1 } else { 0 }
        if is_first and part.starts_with("# ") {
          found.push("chapter:{part[2..].trim()}")
        } else if is_first and part.starts_with("## ") {
          found.push("lesson:{part[3..].trim()}")
        } else {
          found.push(part.trim().replace("(", "[").replace(")", "]"))
        }
      }
    }
  }

  found
}

fn spelled(symbols: [Symbol]) -> Text { symbols.map(symbol => symbol.text).join("") }

test "each edition has the headings and the answers that a plain reading finds" (
  drawn: List<(List<Symbol>, List<Symbol>?, Bool)>,
) {
  var text = "", has_open_answer = false
  for (shown, marked, is_answer) in drawn {
    text.add(spelled(shown))
    hidden = spelled(marked else continue)
    if is_answer {
      text.add("[[={hidden.replace("\r", "").replace("\n", "")}]]")
    } else {
      text.add("[[{hidden}]]")
      if hidden.starts_with("=") and (hidden.has('\n') or hidden.has('\r')) {
        has_open_answer = true
      }
    }
  }

  if has_open_answer {
    expect fixtures.typed("Ном", text) fails Mistake { .. }
    return
  }

  book = fixtures.typed("Ном", text)
  for readers in Audience.all {
    expect described(Edition([book], readers).books[0]) == plainly_parsed(text, readers)
  }

  if plainly_parsed(text, :teachers).any(paragraph => paragraph.ends_with(":")) {
    expect manuscript.check_headings(book.passages) fails Mistake { .. }
  } else {
    manuscript.check_headings(book.passages)
  }
}
