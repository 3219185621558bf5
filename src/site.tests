// Builds whole sites from generated libraries, and reads their HTML as a student would. What it
// should say is worked out from their drafts and the plain model, without the program's code.
import html
import random
import unicode
import ./audience { Audience }
import ./drafts { Draft, Gap, Line, Seen, alphabet_text, books_of, random_draft, rules, seen_by }
import ./fixtures
import ./manuscript { Manuscript }
import ./model
import ./scraping { Link, between, links_to }
import ./words

// `grouped` has the same books as `books`, with each word replaced by its headword.
data Expected {
  books: List<Seen>,
  vocabulary: Set<Text>,
  known: Set<Text>,
  headwords: Map<Text, Text>,
  grouped: List<model.Book>,
}

fn Expected.new(books: [Seen]) -> Expected {
  vocabulary = Set.of(books.flat_map(book => book.forms))
  known = Set.of(books.flat_map(book => book.known))
  grouped = books.map(book => model.Book {
    title: [rules.headword(book.title_form, known)],
    text: book.forms.map(form => rules.headword(form, known)),
  })

  headwords = Map.of(vocabulary.keys(), form => (form, rules.headword(form, known)))
  Expected { books, vocabulary, known, headwords, grouped }
}

fn Expected.headwords_in(self, line: Line) -> List<Text> {
  line.forms.map(form => @headwords[form])
}

data Site { files: Map<Text, Text> }

fn site_for(readers: Audience, books: [Manuscript], max_bytes: Size) -> Site {
  var files = Map<Text, Text>()
  word_forms = Forms.parse(rules.csv())
  build(Edition(books, readers), Alphabet.parse(alphabet_text), word_forms, max_bytes, made => {
    for page in made {
      expect not files.has(page.path)
      files[page.path] = page.html.text()
    }
  })

  Site { files }
}

// The rows of a page and of all those that continue it.
fn Site.read(self, path: Str) -> Text {
  (rows, pager) = between(@files[path], "</h1>", "</body>")[0].cut_text("<hr>")
  turns = links_to("", pager else "")
  next = turns.first_where(link => link.label == "Дараах") else return rows
  rows + @read(next.target)
}

// Follows every chain of prefixes, and returns the link to each word as often as it's reached.
fn Site.words_below(self, path: Str, prefix: Str) -> List<Link> {
  rows = @read(path)
  branches = links_to("find/", rows)
  var found = links_to("words/", rows)
  for branch in branches {
    found.append(@words_below(branch.target, unicode.lower(branch.label)))
  }

  for word in found {
    expect word.label.starts_with(prefix)
    expect branches.count(branch => word.label.starts_with(unicode.lower(branch.label))) <= 1
  }

  found
}

fn Site.results(self, target: Str) -> Text {
  (path, anchor) = target.cut('#')
  id = anchor else return @read(path)

  // A browser only looks for the anchor on the page that the link names.
  between(@files[path], "<h2 id='{id}'>", "<h2")[0]
}

// The text of the heading or the paragraph that a link leads to.
fn Site.block(self, target: Str) -> Text {
  (path, some(id)) = target.cut('#') else panic("the link is to a place in a book")
  html.unescape(between(@files[path], " id='{id}'>", "</")[0])
}

// The book's text, from where the link leads to its end.
fn Site.book_text(self, target: Str) -> Text {
  (path, anchor) = target.cut('#')
  rows = @read(path)
  start = if anchor is some(id) { rows.cut_text(" id='{id}'>").0.size } else { 0 }
  html.unescape(between(rows[start..], "'>", "</").join(""))
}

fn joined(lines: [Line]) -> Text { lines.map(line => line.text).join("") }

// The position of each section's first paragraph.
fn section_starts(lines: [Line]) -> List<Int> {
  if lines.all(line => line.heading is none) { return [] }
  List.filled_by(lines.size, at => at).filter(at => at == 0 or lines[at].heading is not none)
}

fn section_name(first: Line) -> Text {
  if first.heading is none { "Эхлэл" } else { first.text }
}

fn Site.check_word(self, word: Link, expected: Expected) {
  headword = rules.headword(word.label, expected.known)
  ranked = model.ranking(expected.grouped, headword)
  listing = @results(word.target)
  matches = listing.split_text("<p>")[1..]
  links = matches.map(rows => links_to("books/", rows)[0])
  expect links.map(link => link.label) == ranked.map(number => expected.books[number].card.title)

  for at, row in between(listing, "<p>", "</p>") {
    count = expected.grouped[ranked[at]].text.count(each => each == headword)
    expect row.starts_with("{at + 1}. ") and row.contains(" {count} удаа")

    bold = between(row, "<b>", "</b>")[0]
    quoted = html.unescape(between(row, "<q>", "</q>")[0].replace("<b>", "").replace("</b>", ""))
    book = expected.books[ranked[at]]
    position = book.written.find(bold) else panic("{bold} isn't a whole word of the book")
    expect expected.grouped[ranked[at]].text[position] == headword
    expect book.paragraphs.any(paragraph => paragraph.text.contains(quoted))
    expect book.file_text.contains(quoted) and not quoted.has('[') and not quoted.has(']')

    expect between(@files[links[at].target.cut('#').0], "<h1>", "</h1>")[0] == links[at].label
    expect @block(links[at].target).contains(bold)
    @check_sections(matches[at], quoted, headword, book.paragraphs, expected)
  }
}

// `rows` are one book's match for the headword.
fn Site.check_sections(
  self,
  rows: Str,
  quoted: Str,
  headword: Str,
  lines: [Line],
  expected: Expected,
) {
  starts = section_starts(lines)
  parts = List.filled_by(starts.size, at => lines[starts[at]..(starts.get(at + 1) else lines.size)])
  plain = parts.map(part => model.Section {
    heading: if part[0].heading is none { [] } else { expected.headwords_in(part[0]) },
    text: part.flat_map(line => expected.headwords_in(line)),
  })

  best = model.best_sections(plain, headword)
  listed = between(rows, "<p style", "</p>")
  expect listed.size == best.size
  for rank, number in best {
    part = parts[number]
    chapter = lines[..starts[number]].last_where(line => line.heading == :chapter)
    note = if part[0].heading == :lesson and chapter is some(line) { " ({line.text})" } else { "" }
    count = plain[number].text.count(each => each == headword)
    expect html.unescape(listed[rank])
      .ends_with("'>{section_name(part[0])}</a>{note} <small>{count} удаа</small>")
    if rank == 0 { expect part.any(line => line.text.contains(quoted)) }

    // The link leads into the first paragraph with the word, and to a piece of it that has the
    // word.
    first =
      part.find_where(line => expected.headwords_in(line).has(headword)) else panic("it's listed")
    rest = lines[starts[number] + first..]
    target = links_to("books/", listed[rank])[0].target
    expect joined(rest[1..]).size < @book_text(target).size <= joined(rest).size
    expect words.list(@block(target)).any(form => expected.headwords[form] == headword)
  }
}

fn shelf_names(books: [Seen]) -> List<Text> {
  subjects = Set.of(books.flat_map(book => book.card.subjects).map(unicode.lower))
  grades = Set.of(books.flat_map(book => book.card.grades))
  model.in_order(subjects.keys(), alphabet_text)
    + grades.keys().sorted().map(grade => "{grade}-р анги")
}

fn Site.check_shelves(self, books: [Seen]) {
  shelf_links = links_to("shelves/", @read("index.html"))
  expect shelf_links.map(shelf => unicode.lower(shelf.label)) == shelf_names(books)
  for shelf in shelf_links {
    shelved = books.filter(book => shelf_names([book]).has(unicode.lower(shelf.label)))
    links = links_to("", @read(shelf.target))
    expect links.map(link => link.label) == shelved.map(book => book.card.title)
    for at, link in links { @check_book(link.target, shelved[at].paragraphs) }
  }
}

// `path` is where a shelf leads.
fn Site.check_book(self, path: Str, lines: [Line]) {
  starts = section_starts(lines)
  if starts.is_empty() {
    expect @book_text(path) == joined(lines)
    return
  }

  rows = between(@read(path), "<p", "</p>")
  expect rows.size == starts.size
  for at, start in starts {
    [link] = links_to("books/", rows[at]) else panic("a row of the contents has one link")
    expect html.unescape(link.label) == section_name(lines[start])
    expect rows[at].contains("margin-left") == (lines[start].heading == :lesson)
    expect lines[start].text.starts_with(@block(link.target))
    expect @book_text(link.target) == joined(lines[start..])
  }

  series = links_to("books/", rows[0])[0].target.cut('-').0 + "-"
  for other, page in @files {
    if other.starts_with(series) {
      expect links_to("contents/", page).map(link => link.target) == [path]
    }
  }
}

fn Site.check_edition(self, readers: Audience, library: [Draft], max_bytes: Size) {
  for _, page in @files {
    expect page.size <= max_bytes
    expect page.contains("Зөвхөн багшид") == (readers is :teachers)
    expect links_to("", page).all(link => @files.has(link.target.cut('#').0))
  }

  expected = Expected(seen_by(readers, library))
  reached = @words_below("index.html", "")
  expect reached.map(word => word.label)
    == model.in_order(rules.listed_words(expected.vocabulary, expected.known), alphabet_text)
  for word in reached { @check_word(word, expected) }
  @check_shelves(expected.books)
}

fn check_rules(library: [Draft], max_bytes: Size) {
  for_students = site_for(:students, books_of(library), max_bytes)
  for_students.check_edition(:students, library, max_bytes)
  site_for(:teachers, books_of(library), max_bytes).check_edition(:teachers, library, max_bytes)

  // Whatever the teachers' material says, the students' pages are the same to the byte.
  guide = fixtures.typed("Түлхүүр", "аа аө өа өө нууц", :teachers)
  expect site_for(
    :students,
    [guide] + books_of(library, secret: " нууц\nаа\n# аө\n## өа"),
    max_bytes,
  ) == for_students
}

test "a small library keeps every rule" (library: List<Draft>, spare: u8) {
  check_rules(library, 1500 + Int(spare))
}

test "a library that overflows its letters, words, paragraphs and shelves keeps every rule" {
  has_headings = each(false, true)
  var rng = random.new(1), library = List<Draft>()
  for number in 0..20 {
    readers: Audience = if number % 7 == 3 { :teachers } else { :students }
    gaps = Gap.all.filter(gap => gap is not :line or number % 2 == 1)
    library.push(
      random_draft(edit rng, readers, 10 * number, gaps, has_headings and number % 2 == 1)
    )
  }

  check_rules(library, each(1500, 16_000))
}

test "a section's link lands on the word, even far into a long paragraph" {
  site = site_for(
    :students,
    [fixtures.typed("Ном", "# 1\n{"2 ".repeat(2000)}өө {"3 ".repeat(2000)}өө")],
    1500,
  )
  [word] = site.words_below("index.html", "") else panic("there's one word")
  expect site.block(links_to("books/", site.results(word.target))[1].target).contains("2 өө")
}
