import ./alphabet { Alphabet }
import ./audience { Audience }
import ./edition { Book }
import ./fixtures
import ./forms { Forms }

fn built(books: [Book]) -> (List<Text>, List<Page>) {
  layout = Layout { readers: :students, max_bytes: 2000 }
  entries = index.build(books, Forms.parse("kind,form,base"), Alphabet.parse("н у"))
  var sources = List<Source>(), saved = List<Page>()
  for number, book in books {
    (_, page_map) = reading.lay_out(layout, number, book)
    paragraphs = book.paragraphs
    divided = sections.divide(paragraphs)
    sources.push(Source { card: book.card, paragraphs, sections: divided, page_map })
  }

  links = build(layout, entries, sources, more => saved.extend(more))
  (links, saved)
}

test "short entries share a page, and quote the book as it's written" {
  (links, saved) = built([fixtures.book("А", "<Ном> & ус")])
  expect links == ["../../words/0/0-1.html#w0", "../../words/0/0-1.html#w1"]
  expect saved.size == 1
  expect saved[0].html.text().contains(
    "<h2 id='w0'>ном</h2>\n<p>1. <a href='../../books/0/0-1.html#p0'>А</a> "
      + "<small>5-р анги · 1 удаа</small><br><q>&lt;<b>Ном</b>&gt; &amp; ус</q></p>"
  )
}

test "a word that's in many books continues over its own pages" {
  (links, saved) = built(List.filled(25, fixtures.book("А", "ном")))
  expect links == ["../../words/0/1-1.html"]
  expect saved.map(page => page.path)
    == ["words/0/1-1.html", "words/0/1-2.html", "words/0/1-3.html"]
  expect saved.sum(page => page.html.text().count("<q>")) == 25
}

test "dots show where a paragraph goes on" {
  filler = "1".repeat(100)
  expect quotation(Paragraph { text: "{filler} a {filler}" }, Span { start: 101, end: 102 }).text()
    == "…<q><b>a</b></q>…"
  expect quotation(Paragraph { text: "{filler} 2 a 3 {filler}" }, Span { start: 103, end: 104 })
      .text()
    == "…<q>2 <b>a</b> 3</q>…"
}

test "a word lists its best three sections, each linked to its first use" {
  (_, saved) = built([fixtures.book("А", "ном\n# <Ус>\n## Ном\n## Ус\nус\nном ном\n# Ус\nном")])
  rows = saved[0].html.text().cut_text("<h2 id='w1'>").0.split_text("<p style='margin-left:1.5em'>")
  expect rows[1..] == [
    "<a href='../../books/0/0-1.html#p2'>Ном</a> (&lt;Ус&gt;) <small>1 удаа</small></p>\n",
    "<a href='../../books/0/0-1.html#p5'>Ус</a> (&lt;Ус&gt;) <small>2 удаа</small></p>\n",
    "<a href='../../books/0/0-1.html#p0'>Эхлэл</a> <small>1 удаа</small></p>\n",
  ]
}

// The numbers of excerpts and of sections on each page.
fn shares(books: [Book]) -> List<(Int, Int)> {
  built(books).1.map(page => (page.html.text().count("<q>"), page.html.text().count("<p style")))
}

test "a match that fits on a page isn't divided" {
  on_pages = shares(List.filled(25, fixtures.book("А", "# Ном\n## Ном")))
  expect on_pages.size > 1 and on_pages.all(((excerpts, listed)) => listed == 2 * excerpts)
}

test "a match that's too long for a page goes on over the next" {
  expect shares([fixtures.book("А", "# {"1".repeat(600)}\nном\n".repeat(3))])
    == [(1, 1), (0, 1), (0, 1)]
  expect shares([fixtures.book("1".repeat(500), "# 1\n{"&".repeat(80)}ном{"&".repeat(80)}")])
    == [(0, 0), (1, 1)]
}

test "a lesson's name that can't fit with its chapter's is reported" {
  name = "1".repeat(800)
  expect shares([fixtures.book("А", "# {name}\n## {name}\nном")]) fails pages.TooLarge { .. }
}

type Margin = Int where 0 <= it <= 90

// A use of ном, with this many digits on each side of it.
data Use { before: Margin, after: Margin }

fn Use.written(self) -> Text { "{"1".repeat(@before)}ном{"2".repeat(@after)}" }

fn Use.quotable_bytes(self) -> Int { min(@before, 80) + min(@after, 80) }

test "an excerpt is chosen and cut as if the text ended at each answer, but for its dots" (
  first: Use,
  more: List<(Use, Use)>,
) {
  readers = each(Audience.all)
  space = each("", " ", "\t\u{a0} ")
  var line = first.written(), uses: List<Use> = [first]
  for (answer, next) in more {
    line.add("{space}[[={space}{answer.written()}{space}]]{space}{next.written()}")
    if readers is :teachers { uses.push(answer) }
    uses.push(next)
  }

  at = uses.find_max_by(one => one.quotable_bytes()) else panic("there's a first use")
  before = if uses[at].before <= 80 { "1".repeat(uses[at].before) } else { "" }
  after = if uses[at].after <= 80 { "2".repeat(uses[at].after) } else { "" }
  opening = if at > 0 or uses[at].before > 80 { "…" } else { "" }
  closing = if at < uses.size - 1 or uses[at].after > 80 { "…" } else { "" }

  book = fixtures.book("А", "[[=1]] 2\r\n  {line} \n3 [[=4]]", readers)
  (_, saved) = built([book])
  expect saved[0].html.text().contains("<br>{opening}<q>{before}<b>ном</b>{after}</q>{closing}</p>")
}
