// Builds whole sites from generated libraries, and reads their HTML as a student would. What it
// should say is worked out from the drafts below, without any of the program's code.
import html
import random
import unicode
import ./audience { Audience }
import ./fixtures
import ./model

const rules = model.Table { endings: [("ын", "")], spellings: [], whole_words: [] }

// There are few letters, so that words repeat and share prefixes.
table Letter | text: Str {
  a          | "а"
  oe         | "ө"
  latin      | "z"
}

data Draft { is_for_teachers: Bool, tokens: List<Token> }

data Token {
  stem: (Letter, Letter, Letter?),
  has_ending: Bool,
  is_capital: Bool,
  is_marked: Bool,
  gap: Gap,
}

table Gap | text: Str {
  space   | " "
  comma   | ", "
  markup  | " <&'\"> "
  line    | "\n"
}

fn Token.form(self) -> Text {
  "{@stem.0.text}{@stem.1.text}{@stem.2?.text else ""}{if @has_ending { "ын" } else { "" }}"
}

fn Token.written(self) -> Text {
  if @is_capital { unicode.upper(@form()) } else { @form() }
}

// `secret` is added to each marked passage.
fn Draft.text(self, secret: Str) -> Text {
  var text = ""
  for token in @tokens {
    text.add(if token.is_marked { "[[{token.written()}{secret}]]" } else { token.written() })
    text.add(token.gap.text)
  }

  text
}

// What one audience should see of a draft.
data Seen { title: Text, paragraphs: List<Text>, forms: List<Text> }

fn seen_by(readers: Audience, drafts: [Draft]) -> List<Seen> {
  var books = List<Seen>()
  for at, draft in drafts {
    if draft.is_for_teachers and readers is :students { continue }

    var text = "", forms = List<Text>()
    for token in draft.tokens {
      if token.is_marked { text.add("\n") }
      if not token.is_marked or readers is :teachers {
        text.add(token.written())
        forms.push(token.form())
      }

      if token.is_marked { text.add("\n") }
      text.add(token.gap.text)
    }

    paragraphs = text.lines().map(line => "{line.trim()}").filter(line => line != "")
    books.push(Seen { title: "{at}", paragraphs, forms })
  }

  books
}

// `grouped` has the same books as `books`, with each word replaced by its headword.
data Expected { books: List<Seen>, vocabulary: Set<Text>, grouped: List<model.Book> }

fn Expected.new(books: [Seen]) -> Expected {
  vocabulary = Set.of(books.flat_map(book => book.forms))
  grouped = books.map(book => model.Book {
    title: [],
    text: book.forms.map(form => rules.headword(form, vocabulary)),
  })

  Expected { books, vocabulary, grouped }
}

// A book's title is its position among the drafts.
fn books_of(drafts: [Draft], secret: Str = "") -> List<Book> {
  List.filled_by(drafts.size, at => {
    draft = drafts[at]
    fixtures.book(
      "{at}",
      draft.text(secret),
      if draft.is_for_teachers { :teachers } else { :students },
    )
  })
}

data Site { files: Map<Text, Text> }

fn site_for(readers: Audience, books: [Book], max_bytes: Size) -> Site {
  var files = Map<Text, Text>()
  word_forms = Forms.parse(rules.csv())
  build(Edition(books, readers), Alphabet.parse("а н ө ы"), word_forms, max_bytes, made => {
    for page in made {
      expect not files.has(page.path)
      files[page.path] = page.html.text()
    }
  })

  Site { files }
}

fn between(text: Str, opening: Str, closing: Str) -> List<Str> {
  text.split_text(opening)[1..].map(part => part.cut_text(closing).0)
}

data Link { target: Text, label: Text }

fn links_to(section: Str, page: Str) -> List<Link> {
  var links = List<Link>()
  for link in between(page, "href='", "</a>") {
    (href, some(label)) = link.cut_text("'>") else panic("a link has a label")
    target = href.trim_prefix("../../")
    if target.starts_with(section) { links.push(Link { target, label }) }
  }

  links
}

// The rows of a page and of all those that continue it.
fn Site.read(self, path: Str) -> Text {
  (rows, pager) = between(@files[path], "</h1>", "</body>")[0].cut_text("<hr>")
  turns = links_to("", pager else "")
  next = turns.first_where(link => link.label == "Дараах") else return rows
  rows + @read(next.target)
}

// Follows every chain of prefixes, and returns the link to each word as often as it's reached.
fn Site.words_below(self, path: Str, prefix: Str) -> List<Link> {
  rows = @read(path)
  branches = links_to("find/", rows)
  var found = links_to("words/", rows)
  for branch in branches {
    found.append(@words_below(branch.target, unicode.lower(branch.label)))
  }

  for word in found {
    expect word.label.starts_with(prefix)
    expect branches.count(branch => word.label.starts_with(unicode.lower(branch.label))) <= 1
  }

  found
}

fn Site.results(self, target: Str) -> Text {
  (path, anchor) = target.cut('#')
  rows = @read(path)
  if anchor is some(id) { between(rows, "<h2 id='{id}'>", "<h2")[0] } else { rows }
}

fn Site.check_word(self, word: Link, expected: Expected) {
  headword = rules.headword(word.label, expected.vocabulary)
  ranked = model.ranking(expected.grouped, headword)
  listing = @results(word.target)
  links = links_to("books/", listing)
  expect links.map(link => link.label) == ranked.map(number => expected.books[number].title)

  for at, row in between(listing, "<p>", "</p>") {
    count = expected.grouped[ranked[at]].text.count(each => each == headword)
    expect row.starts_with("{at + 1}. ") and row.contains(" {count} удаа")

    bold = between(row, "<b>", "</b>")[0]
    quoted = html.unescape(between(row, "<q>", "</q>")[0].replace("<b>", "").replace("</b>", ""))
    expect rules.headword(unicode.lower(bold), expected.vocabulary) == headword
    expect expected.books[ranked[at]].paragraphs.any(paragraph => paragraph.contains(quoted))

    (path, some(id)) = links[at].target.cut('#') else panic("a match links to its paragraph")
    expect between(@files[path], "<h1>", "</h1>")[0] == links[at].label
    expect between(@files[path], "<p id='{id}'>", "</p>")[0].contains(bold)
  }
}

fn Site.check_shelves(self, books: [Seen]) {
  shelf_links = links_to("shelves/", @read("index.html"))
  expect shelf_links.size == if books.is_empty() { 0 } else { 2 }
  for shelf in shelf_links {
    expect links_to("books/", @read(shelf.target))
        .map(link => (link.label, @book_text(link.target)))
      == books.map(book => (book.title, book.paragraphs.join("")))
  }
}

fn Site.book_text(self, path: Str) -> Text {
  html.unescape(between(@read(path), "'>", "</p>").join(""))
}

fn Site.check_edition(self, readers: Audience, drafts: [Draft], max_bytes: Size) {
  for _, page in @files {
    expect page.size <= max_bytes
    expect page.contains("Зөвхөн багшид") == (readers is :teachers)
    expect links_to("", page).all(link => @files.has(link.target.cut('#').0))
  }

  expected = Expected(seen_by(readers, drafts))
  reached = @words_below("index.html", "")
  expect reached.map(word => word.label).sorted() == expected.vocabulary.keys().sorted()
  for word in reached { @check_word(word, expected) }
  @check_shelves(expected.books)
}

fn check_rules(drafts: [Draft], max_bytes: Size) {
  for_students = site_for(:students, books_of(drafts), max_bytes)
  for_students.check_edition(:students, drafts, max_bytes)
  site_for(:teachers, books_of(drafts), max_bytes).check_edition(:teachers, drafts, max_bytes)

  // Whatever the teachers' material says, the students' pages are the same to the byte.
  guide = fixtures.book("Түлхүүр", "аа аө өа өө нууц", :teachers)
  expect site_for(:students, [guide] + books_of(drafts, secret: " нууц\nаа"), max_bytes)
    == for_students
}

test "a small library keeps every rule" (drafts: List<Draft>, spare: u8) {
  check_rules(drafts, 1500 + Int(spare))
}

fn random_letter(edit rng: random.Rng) -> Letter { Letter.all[rng.below(3)] }

fn random_token(edit rng: random.Rng, gaps: [Gap]) -> Token {
  third: Letter? = if rng.below(3) == 0 { none } else { random_letter(edit rng) }
  Token {
    stem: (random_letter(edit rng), random_letter(edit rng), third),
    has_ending: rng.below(2) == 0,
    is_capital: rng.below(5) == 0,
    is_marked: rng.below(200) == 0,
    gap: gaps[rng.below(gaps.size)],
  }
}

test "so does one that overflows its letters, words, paragraphs and shelves" {
  var rng = random.new(1), drafts = List<Draft>()
  for number in 0..20 {
    // Every other book has no line breaks.
    tokens = List.filled_by(10 * number, _ => random_token(edit rng, Gap.all[..3 + number % 2]))
    drafts.push(Draft { is_for_teachers: number % 7 == 3, tokens })
  }

  check_rules(drafts, each(1500, 16_000))
}
