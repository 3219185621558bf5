import ./audience { Audience }
import ./fixtures { book }
import ./model

fn entries_of(books: [Book]) -> List<Entry> {
  word_forms = Forms.parse("kind,form,base\nending,ын,\nspelling,овол,өвөл\nspelling,зунн,зун")
  build(books, word_forms, Alphabet.parse("н о ө с у"))
}

// The titles and counts under ном, in order.
fn ranking(books: [Book]) -> Text {
  entries = entries_of(books)
  entry = entries.first_where(each => each.headword == "ном") else return ""
  entry.matches.map(found => "{books[found.book].card.title} {found.count}").join(", ")
}

test "an entry gathers a word's forms, and spellings that no book uses" {
  expect entries_of([book("А", "Ус Номын өвөл ном НОМ")]).map(entry => entry.forms.join(" "))
    == ["ном номын", "өвөл овол", "ус"]
}

test "more uses rank higher, in any form" {
  expect ranking([book("А", "ном ус ус"), book("Б", "ус"), book("В", "Ном номын ус")]) == "В 2, А 1"
}

test "a word in the title outranks any count" {
  expect ranking([book("А", "ном ном ном"), book("Номын сан", "ном ус ус")]) == "Номын сан 1, А 3"
}

test "a book about the word outranks a long one and a leaflet" {
  long = book("Урт", "ном ".repeat(6) + "ус ".repeat(1000))
  expect ranking([long, book("Хуудас", "ном"), book("Гол", "ном ус ус ".repeat(5))])
    == "Гол 5, Урт 6, Хуудас 1"
}

test "the average length decides between a short book and a long one" {
  short = book("Богино", "ном ус")
  long = book("Урт", "ном ном" + " ус".repeat(10))

  // The third book makes the average 7, 8 or 9 words. At 8 they tie, as 1/10 and 2/20.
  expect ranking([long, short, book("Өөр", "ус ".repeat(7))]) == "Богино 1, Урт 2"
  expect ranking([long, short, book("Өөр", "ус ".repeat(10))]) == "Урт 2, Богино 1"
  expect ranking([short, long, book("Өөр", "ус ".repeat(10))]) == "Богино 1, Урт 2"
  expect ranking([short, long, book("Өөр", "ус ".repeat(13))]) == "Урт 2, Богино 1"
}

type WordCount = Int where 0 <= it <= 30
data Sketch { is_in_title: Bool, times_used: WordCount, other_words: WordCount }

test "books are ranked as the plain model ranks them" (sketches: List<Sketch>) {
  plain = sketches.map(sketch => model.Book {
    title: [if sketch.is_in_title { "ном" } else { "ус" }],
    text: List.filled(sketch.times_used, "ном") + List.filled(sketch.other_words, "ус"),
  })

  for entry in entries_of(plain.map(each => book(each.title[0], each.text.join(" ")))) {
    expect entry.matches.map(found => found.book) == model.ranking(plain, entry.headword)
  }
}

expect ranking([book("А", "ном"), book("Б", "ном")]) == "А 1, Б 1"
expect entries_of([]).is_empty()
expect entries_of([book("А", "")]).is_empty()

test "the first occurrence with the most text around it is quoted" {
  entries = entries_of([book("А", "Ном\nус ном ус\nус ном ус")])
  expect entries[0].matches[0].quoted
    is Occurrence { paragraph: 1, span: Span { start: 5, end: 11 }, .. }
}

// Each line has ном, with these numbers of bytes before and after it.
fn quoted_line(margins: [(Size, Size)]) -> Size {
  lines = margins.map(((before, after)) => "{"1".repeat(before)}ном{"1".repeat(after)}")
  entries_of([book("А", lines.join("\n"))])[0].matches[0].quoted.paragraph
}

test "text counts on both sides of an occurrence, up to 80 bytes on each" {
  expect quoted_line([(79, 0), (80, 0), (81, 0)]) == 1
  expect quoted_line([(0, 79), (0, 80), (0, 81)]) == 1
  expect quoted_line([(500, 0), (41, 40), (0, 500)]) == 1
}

// The position, the count and the first paragraph of each section that's listed for the word.
fn listed_sections(text: Str, headword: Str = "ном") -> Text {
  entries = entries_of([book("А", text)])
  entry = entries.first_where(each => each.headword == headword) else panic("the text has the word")
  "{entry.matches[0].sections.map(found => (found.section, found.count, found.first.paragraph))}"
}

expect listed_sections("ном") == "[]"

test "three sections are listed: by their own heading, then most uses, then earliest" {
  expect listed_sections("ном\n# Ус\nном\n# Номын сан\n## Ус\nус\nном\nномын")
    == "[(2, 1, 3), (3, 2, 6), (0, 1, 0)]"
}

test "the name Эхлэл isn't indexed or counted, and doesn't rank its section" {
  expect entries_of([book("А", "ус\n# Ус")]).map(entry => entry.headword) == ["ус"]
  expect listed_sections("эхлэл\n# Ус\nэхлэл эхлэл", "эхлэл") == "[(1, 2, 2), (0, 1, 0)]"
}

test "the occurrence to quote is chosen within the best section" {
  entries = entries_of([book("А", "ус ус ном ус ус\n# Ном\nус ном\nус ном\n# Ус\nус ус ном ус ус")])
  expect entries[0].matches[0].quoted.paragraph == 2
}

test "sections are ranked as the plain model ranks them" (sketches: List<Sketch>) {
  plain = sketches.map(sketch => {
    heading: List<Text> = [if sketch.is_in_title { "ном" } else { "ус" }]
    body: List<Text> = List.filled(sketch.times_used, "ном") + List.filled(sketch.other_words, "ус")
    model.Section { heading, text: heading + body }
  })

  text = plain.map(each => "## {each.text[0]}\n{each.text[1..].join(" ")}\n").join("")
  for entry in entries_of([book("А", text)]) {
    expect entry.matches[0].sections.map(found => found.section)
      == model.best_sections(plain, entry.headword)
  }
}

// The headword of another book's номын, in a library that also has this text.
fn headword_beside(text: Str, readers: Audience) -> Text {
  entries = entries_of([book("А", "номын", readers), book("Б", text, readers)])
  entries.first_where(entry => entry.forms.has("номын"))?.headword else panic("a text has it")
}

test "a word inside an answer, or against its marks, isn't a known word" {
  scrap = each(
    "ном[[=ууд]]",
    "[[=]]Ном",
    "[[= ном ]]",
    "[[=ус ном ус]]",
    "[[=1]] ус\n ус [[=2]]ном ус",
    "# ном[[=ууд]]",
    "## \u{a0}ус ном[[=ууд]]",
    "ном\u{ad}[[=ууд]]",
    "[[=ус]]\u{ad}ном",
  )

  for readers in Audience.all {
    expect headword_beside(scrap, readers) == "номын"
    expect headword_beside("ном\n{scrap}", readers) == "ном"
    expect headword_beside("{scrap}\nном", readers) == "ном"
  }
}

test "a use that's clear of any answer's marks makes a known word" {
  text = each(
    "ном [[=ус]]",
    "[[=ус]]-ном",
    "[[=ус]]\nном\n[[=ус]]",
    "# ном [[=ус]]",
    "# ном\n[[=ус]]",
    "ном[[ууд]][[=ус]]",
    "ном_____",
  )

  expect headword_beside(text, each(Audience.all)) == "ном"
}

expect headword_beside("[[ном]][[=ус]]", :teachers) == "ном"
