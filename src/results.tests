import ./alphabet { Alphabet }
import ./edition { Book }
import ./fixtures
import ./forms { Forms }

fn built(books: [Book]) -> (List<Text>, List<Page>) {
  layout = Layout { readers: :students, max_bytes: 2000 }
  entries = index.build(books, Forms.parse("kind,form,base"), Alphabet.parse("н у"))
  var sources = List<Source>(), saved = List<Page>()
  for number, book in books {
    (_, page_map) = reading.lay_out(layout, number, book)
    paragraphs = book.paragraphs()
    divided = sections.divide(paragraphs)
    sources.push(Source { card: book.card, paragraphs, sections: divided, page_map })
  }

  links = build(layout, entries, sources, more => saved.extend(more))
  (links, saved)
}

test "short entries share a page, and quote the book as it's written" {
  (links, saved) = built([fixtures.book("А", "<Ном> & ус")])
  expect links == ["../../words/0/0-1.html#w0", "../../words/0/0-1.html#w1"]
  expect saved.size == 1
  expect saved[0].html.text().contains(
    "<h2 id='w0'>ном</h2>\n<p>1. <a href='../../books/0/0-1.html#p0'>А</a> "
      + "<small>5-р анги · 1 удаа</small><br><q>&lt;<b>Ном</b>&gt; &amp; ус</q></p>"
  )
}

test "a word that's in many books continues over its own pages" {
  (links, saved) = built(List.filled(25, fixtures.book("А", "ном")))
  expect links == ["../../words/0/1-1.html"]
  expect saved.map(page => page.path)
    == ["words/0/1-1.html", "words/0/1-2.html", "words/0/1-3.html"]
  expect saved.sum(page => page.html.text().count("<q>")) == 25
}

test "dots show where a paragraph goes on" {
  filler = "1".repeat(100)
  expect quotation("{filler} a {filler}", Span { start: 101, end: 102 }).text()
    == "…<q><b>a</b></q>…"
  expect quotation("{filler} 2 a 3 {filler}", Span { start: 103, end: 104 }).text()
    == "…<q>2 <b>a</b> 3</q>…"
}
