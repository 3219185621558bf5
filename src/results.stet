// The pages that list each word's books, with an excerpt from each.
import markup
import ./address { Address }
import ./catalog { Card }
import ./excerpt
import ./index { Entry, Match }
import ./labels
import ./pages { Layout, Page, Series }
import ./reading { Contents, Place }
import ./words { Span }

// What's needed to quote a book and link to it.
pub data Source { card: Card, paragraphs: List<Str>, contents: Contents }

// Returns the link from a prefix page to each entry.
//
// Short entries share a page, since even a tiny file takes up to 32 KB of a memory card. An entry
// that's too long for one page gets a series of its own.
pub fn build<E>(
  layout: Layout,
  entries: [Entry],
  sources: [Source],
  save: fn([Page]) fails E,
) -> List<Text> {
  var links = List<Text>(), last_number = 0
  var shared = series(0, labels.found), shared_rows = List<Html>(), used = 0
  room = layout.room(series(Size.largest(), labels.found))

  for position, entry in entries {
    rows = List.filled_by(entry.matches.size, at => match_row(at + 1, entry.matches[at], sources))
    whole: Html = "<h2 id='w{position}'>{entry.headword}</h2>\n{rows}"
    if pages.size_of(whole) > room {
      last_number += 1
      own = series(last_number, entry.headword)
      save(layout.paginate(own, rows))
      links.push(own.address.link_from(:find))
      continue
    }

    if used + pages.size_of(whole) > room {
      save(layout.paginate(shared, replace(edit shared_rows, [])))
      last_number += 1
      shared = series(last_number, labels.found)
      used = 0
    }

    used += pages.size_of(whole)
    shared_rows.push(whole)
    links.push("{shared.address.link_from(:find)}#w{position}")
  }

  if not shared_rows.is_empty() { save(layout.paginate(shared, shared_rows)) }
  links
}

fn series(number: Size, title: Str) -> Series {
  Series { address: Address { section: :words, series: number }, title }
}

fn match_row(rank: Int, found: Match, sources: [Source]) -> Html {
  source = sources[found.book]
  place = Place { paragraph: found.quoted.paragraph, offset: found.quoted.span.start }
  link = source.contents.link_from(:words, place)
  facts = "{labels.grades(source.card.grades)} · {labels.times(found.count)}"
  quoted = quotation(source.paragraphs[place.paragraph], found.quoted.span)
  "<p>{rank}. <a href='{link}'>{source.card.title}</a> <small>{facts}</small><br>{quoted}</p>\n"
}

// The dots stay outside the quotation, which has only the book's own text.
fn quotation(paragraph: Str, span: Span) -> Html {
  passage = excerpt.around(paragraph, span)
  opening = if passage.before.size < span.start { "…" } else { "" }
  closing = if span.end + passage.after.size < paragraph.size { "…" } else { "" }
  "{opening}<q>{passage.before}<b>{passage.word}</b>{passage.after}</q>{closing}"
}
