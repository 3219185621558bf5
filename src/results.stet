// The pages that list each word's books, with an excerpt and the best sections of each.
import markup
import ./address { Address }
import ./catalog { Card }
import ./excerpt
import ./index { Entry }
import ./labels
import ./matches { Match, Occurrence, SectionMatch }
import ./pages { Layout, Page, Series }
import ./paragraphs { Paragraph }
import ./reading { PageMap, Place }
import ./sections { Section }
import ./words { Span }

// What's needed to quote a book and link to it.
pub data Source { card: Card, paragraphs: [Paragraph], sections: List<Section>, page_map: PageMap }

// Whether each match points at a whole word of its own book, which is one of the entry's forms.
spec fn can_quote(entry: Entry, sources: [Source]) -> Bool {
  every found in entry.matches {
    sources.get(found.book) is some(source)
      and source.paragraphs.get(found.quoted.paragraph) is some(paragraph)
      and words.has_form_at(paragraph.text, found.quoted.span, entry.forms)
  }
}

// Returns the link from a prefix page to each entry.
//
// Short entries share a page, since even a tiny file takes up to 32 KB of a memory card. An entry
// that's too long for one page gets a series of its own.
pub fn build<E>(
  layout: Layout,
  entries: [Entry],
  sources: [Source],
  save: fn([Page]) fails E,
) -> List<Text> {
  proved require every entry in entries { can_quote(entry, sources) }
  claim if succeeds { result.size == entries.size }
  claim never uses excerpt.around except [match_rows]

  var links = List<Text>(), last_number = 0
  var shared = series(0, labels.found), shared_rows = List<Html>(), used = 0
  room = layout.room(series(Size.largest(), labels.found))

  for position, entry in entries {
    own = series(last_number + 1, entry.headword)
    rows = match_rows(entry, sources, layout.room(own)).flatten()
    whole: Html = "<h2 id='w{position}'>{entry.headword}</h2>\n{rows}"
    if pages.size_of(whole) > room {
      last_number += 1
      save(layout.paginate(own, rows))
      links.push(own.address.link_from(:find))
      continue
    }

    if used + pages.size_of(whole) > room {
      save(layout.paginate(shared, replace(edit shared_rows, [])))
      last_number += 1
      shared = series(last_number, labels.found)
      used = 0
    }

    used += pages.size_of(whole)
    shared_rows.push(whole)
    links.push("{shared.address.link_from(:find)}#w{position}")
  }

  if not shared_rows.is_empty() { save(layout.paginate(shared, shared_rows)) }
  links
}

fn series(number: Size, title: Str) -> Series {
  Series { address: Address { area: :words, series: number }, title }
}

fn match_rows(entry: Entry, sources: [Source], room: Int) -> List<List<Html>> {
  proved require can_quote(entry, sources)
  claim result.size == entry.matches.size and every rows in result { not rows.is_empty() }

  // Each excerpt is cut around a whole word, and that's a form of the word that was looked up.
  claim before excerpt.around(paragraph, span) {
    words.has_form_at(paragraph.text, span, entry.forms)
  }

  List.filled_by(entry.matches.size, at => rows_for_book(at + 1, entry.matches[at], sources, room))
}

// A match that fits in `room` is one row, so that it stays on one page.
fn rows_for_book(rank: Int, found: Match, sources: [Source], room: Int) -> List<Html> {
  source = sources[found.book]
  facts = "{labels.grades(source.card.grades)} · {labels.times(found.count)}"
  link = source.link_to(found.quoted)
  title: Html = "{rank}. <a href='{link}'>{source.card.title}</a> <small>{facts}</small>"
  quoted = quotation(source.paragraphs[found.quoted.paragraph], found.quoted.span)
  summary: Html = "<p>{title}<br>{quoted}</p>\n"
  if found.sections.is_empty() { return [summary] }

  section_rows = found.sections.map(listed => section_row(listed, source))
  whole: Html = "{summary}{section_rows}"
  if pages.size_of(whole) <= room { return [whole] }
  if pages.size_of(summary) <= room { return [summary] + section_rows }

  divided_summary: List<Html> = ["<p>{title}</p>\n", "<p>{quoted}</p>\n"]
  divided_summary + section_rows
}

fn section_row(found: SectionMatch, source: Source) -> Html {
  section = source.sections[found.section]
  link: Html = "<a href='{source.link_to(found.first)}'>{section.name}</a>"
  chapter = if section.chapter is some(name) { " ({name})" } else { "" }
  pages.indented_row("{link}{chapter} <small>{labels.times(found.count)}</small>")
}

fn Source.link_to(self, word: Occurrence) -> Text {
  @page_map.link_from(:words, Place { paragraph: word.paragraph, offset: word.span.start })
}

// The dots stay outside the quotation, which has only the book's own text.
fn quotation(paragraph: Paragraph, span: Span) -> Html {
  passage = excerpt.around(paragraph, span)
  opening = if passage.before.size < span.start { "…" } else { "" }
  closing = if span.end + passage.after.size < paragraph.text.size { "…" } else { "" }
  "{opening}<q>{passage.before}<b>{passage.word}</b>{passage.after}</q>{closing}"
}
