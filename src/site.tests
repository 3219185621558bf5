// Builds whole sites from generated libraries, and reads their HTML as a student would. What it
// should say is worked out from the drafts below, without any of the program's code.
import html
import random
import unicode
import ./fixtures

// There are few letters, so that words repeat and share prefixes.
table Letter | text: Str {
  a          | "а"
  oe         | "ө"
  latin      | "z"
}

data Draft { is_for_teachers: Bool, tokens: List<Token> }

data Token {
  stem: (Letter, Letter, Letter?),
  has_ending: Bool,
  is_capital: Bool,
  is_marked: Bool,
  gap: Gap,
}

table Gap | text: Str {
  space   | " "
  comma   | ", "
  markup  | " <&'\"> "
  line    | "\n"
}

fn Token.form(self) -> Text {
  "{@stem.0.text}{@stem.1.text}{@stem.2?.text else ""}{if @has_ending { "ын" } else { "" }}"
}

// `secret` is added to each marked passage.
fn Draft.text(self, secret: Str = "") -> Text {
  var text = ""
  for token in @tokens {
    word = if token.is_capital { unicode.upper(token.form()) } else { token.form() }
    text.add(if token.is_marked { "[[{word}{secret}]]" } else { word })
    text.add(token.gap.text)
  }

  text
}

fn Draft.student_forms(self) -> List<Text> {
  @tokens.filter(token => not token.is_marked and not @is_for_teachers).map(token => token.form())
}

// A book's title is its position among the drafts.
fn books_of(drafts: [Draft], secret: Str = "") -> List<Book> {
  List.filled_by(drafts.size, at => {
    draft = drafts[at]
    fixtures.book(
      "{at}",
      draft.text(secret),
      if draft.is_for_teachers { :teachers } else { :students },
    )
  })
}

data Site { files: Map<Text, Text> }

fn students_site(books: [Book], max_bytes: Size) -> Site {
  var files = Map<Text, Text>()
  word_forms = Forms.parse("kind,form,base\nending,ын,")
  build(Edition(books, :students), Alphabet.parse("а н ө ы"), word_forms, max_bytes, made => {
    for page in made {
      expect not files.has(page.path)
      files[page.path] = page.html.text()
    }
  })

  Site { files }
}

fn between(text: Str, opening: Str, closing: Str) -> List<Str> {
  text.split_text(opening)[1..].map(part => part.cut_text(closing).0)
}

data Link { target: Text, label: Text }

fn links_to(section: Str, page: Str) -> List<Link> {
  var links = List<Link>()
  for link in between(page, "href='", "</a>") {
    (href, some(label)) = link.cut_text("'>") else panic("a link has a label")
    target = href.trim_prefix("../../")
    if target.starts_with(section) { links.push(Link { target, label }) }
  }

  links
}

// The rows of a page and of all those that continue it.
fn Site.read(self, path: Str) -> Text {
  (rows, pager) = between(@files[path], "</h1>", "</body>")[0].cut_text("<hr>")
  turns = links_to("", pager else "")
  next = turns.first_where(link => link.label == "Дараах") else return rows
  rows + @read(next.target)
}

// Follows every chain of prefixes, and returns the link to each word as often as it's reached.
fn Site.words_below(self, path: Str, prefix: Str) -> List<Link> {
  rows = @read(path)
  branches = links_to("find/", rows)
  var found = links_to("words/", rows)
  for branch in branches {
    found.append(@words_below(branch.target, unicode.lower(branch.label)))
  }

  for word in found {
    expect word.label.starts_with(prefix)
    expect branches.count(branch => word.label.starts_with(unicode.lower(branch.label))) <= 1
  }

  found
}

fn Site.results(self, target: Str) -> Text {
  (path, anchor) = target.cut('#')
  rows = @read(path)
  if anchor is some(id) { between(rows, "<h2 id='{id}'>", "<h2")[0] } else { rows }
}

fn model_headword(form: Str, vocabulary: Set<Text>) -> Text {
  stem = form.trim_suffix("ын")
  if vocabulary.has(stem) { stem } else { form }
}

fn Site.check_word(self, word: Link, drafts: [Draft], vocabulary: Set<Text>) {
  headword = model_headword(word.label, vocabulary)
  counts = drafts.map(
    draft => draft.student_forms().count(form => model_headword(form, vocabulary) == headword)
  )

  var listed = List<Int>()
  listing = @results(word.target)
  for row in between(listing, "<p>", "</p>") {
    book = links_to("books/", row)[0]
    number = book.label.to_int() else panic("a title is a number")
    listed.push(number)
    expect row.contains(" {counts[number]} удаа")

    bold = between(row, "<b>", "</b>")[0]
    quoted = between(row, "<q>", "</q>")[0].replace("<b>", "").replace("</b>", "")
    expect model_headword(unicode.lower(bold), vocabulary) == headword
    expect drafts[number].text().contains(html.unescape(quoted))

    (path, some(id)) = book.target.cut('#') else panic("a match links to its paragraph")
    expect between(@files[path], "<p id='{id}'>", "</p>")[0].contains(bold)
  }

  for number, count in counts { expect listed.count(each => each == number) == min(count, 1) }
}

fn Site.check_shelves(self, drafts: [Draft]) {
  student_drafts = drafts.filter(draft => not draft.is_for_teachers)
  shelf_links = links_to("shelves/", @read("index.html"))
  expect shelf_links.size == if student_drafts.is_empty() { 0 } else { 2 }
  for shelf in shelf_links {
    books = links_to("books/", @read(shelf.target))
    expect books.map(book => @words_in_book(book.target))
      == student_drafts.map(draft => draft.student_forms())
  }
}

fn Site.words_in_book(self, path: Str) -> List<Text> {
  text = html.unescape(between(@read(path), "'>", "</p>").join(" "))
  unicode
    .split_where(text, char => not unicode.is_letter(char))
    .filter(word => word != "")
    .map(unicode.lower)
}

fn check_rules(drafts: [Draft], max_bytes: Size) {
  built = students_site(books_of(drafts), max_bytes)
  expect built.files.all((_, page) => page.size <= max_bytes)

  vocabulary = Set.of(drafts.flat_map(draft => draft.student_forms()))
  reached = built.words_below("index.html", "")
  expect reached.map(word => word.label).sorted() == vocabulary.keys().sorted()
  for word in reached { built.check_word(word, drafts, vocabulary) }
  built.check_shelves(drafts)

  // Whatever the teachers' material says, the students' pages are the same to the byte.
  guide = fixtures.book("Түлхүүр", "аа аө өа өө нууц", :teachers)
  expect students_site([guide] + books_of(drafts, secret: " нууц\nаа"), max_bytes) == built
}

test "a small library keeps every rule" (drafts: List<Draft>, spare: u8) {
  check_rules(drafts, 1500 + Int(spare))
}

fn random_letter(edit rng: random.Rng) -> Letter { Letter.all[rng.below(3)] }

fn random_token(edit rng: random.Rng, gaps: [Gap]) -> Token {
  third: Letter? = if rng.below(3) == 0 { none } else { random_letter(edit rng) }
  Token {
    stem: (random_letter(edit rng), random_letter(edit rng), third),
    has_ending: rng.below(2) == 0,
    is_capital: rng.below(5) == 0,
    is_marked: rng.below(200) == 0,
    gap: gaps[rng.below(gaps.size)],
  }
}

test "so does one that overflows its letters, words, paragraphs and shelves" {
  var rng = random.new(1), drafts = List<Draft>()
  for number in 0..20 {
    // Every other book has no line breaks.
    tokens = List.filled_by(10 * number, _ => random_token(edit rng, Gap.all[..3 + number % 2]))
    drafts.push(Draft { is_for_teachers: number % 7 == 3, tokens })
  }

  check_rules(drafts, each(1500, 16_000))
}
