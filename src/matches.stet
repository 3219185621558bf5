// Where one book uses a word: how often, in which sections, and which occurrence to quote.
import ./edition { Book }
import ./excerpt
import ./paragraphs { Paragraph }
import ./sections { Section }
import ./words { Span }

const sections_listed = 3

// `sections` are the ones to list under the book, best first.
pub data Match { book: Size, count: Int, quoted: Occurrence, sections: List<SectionMatch> = [] }

pub data SectionMatch { section: Int, count: Int, first: Occurrence }

pub data Occurrence { paragraph: Size, span: Span, quality: Int }

pub spec fn Occurrence.is_one_of(self, forms: [Text], paragraphs: [Paragraph]) -> Bool {
  paragraphs.get(@paragraph) is some(paragraph) and words.has_form_at(paragraph.text, @span, forms)
}

// Whether what's quoted is a whole word of the book, and one of these forms.
pub spec fn Match.quotes(self, forms: [Text], books: [Book]) -> Bool {
  books.get(@book) is some(book) and @quoted.is_one_of(forms, book.paragraphs)
}

// Whether the book, and each listed section, has as many of these occurrences as it says.
spec fn Match.counts(self, own: [Occurrence], divided: [Section]) -> Bool {
  @count == own.size
    and @sections.is_empty() == divided.is_empty()
    and every listed in @sections { listed.counts(own, divided) }
}

spec fn SectionMatch.counts(self, own: [Occurrence], divided: [Section]) -> Bool {
  section = divided.get(@section) else return false
  inside = own.filter(each => section.has(each.paragraph))
  @count == inside.size and inside.first() == @first
}

pub spec fn Match.counts_forms(self, forms: [Text], books: [Book]) -> Bool {
  opaque
  book = books.get(@book) else return false
  paragraphs = book.paragraphs
  occurrences(paragraphs) returns _
    and sections.divide(paragraphs) returns _
    and @counts(
      occurrences(paragraphs).filter(each => each.is_one_of(forms, paragraphs)),
      sections.divide(paragraphs),
    )
}

spec fn are_in_order(found: [Occurrence]) -> Bool {
  every at in 1..found.size {
    found[at - 1].paragraph < found[at].paragraph
      or (found[at - 1].paragraph == found[at].paragraph
        and found[at - 1].span.end <= found[at].span.start)
  }
}

// Every word of a book, once and in order.
pub fn occurrences(paragraphs: [Paragraph]) -> List<Occurrence> {
  claim every each in result {
    each.paragraph < paragraphs.size
      and words.is_whole_word(paragraphs[each.paragraph].text, each.span)
  }

  claim every number, paragraph in paragraphs {
    every span: Span {
      if words.is_whole_word(paragraph.text, span) {
        any each in result { each.paragraph == number and each.span == span }
      }
    }
  }

  claim are_in_order(result)

  var found = List<Occurrence>()
  for number, paragraph in paragraphs {
    spans = words.spans(paragraph.text)
    for at, span in spans {
      invariant if found.last() is some(last) {
        if at == 0 {
          last.paragraph < number
        } else {
          last.paragraph == number and last.span == spans[at - 1]
        }
      }

      found.push(Occurrence { paragraph: number, span, quality: excerpt.quality(paragraph, span) })
    }
  }

  found
}

// This is `group_by` as a loop, so that its invariants can say what each group has.
pub fn group_by_entry(
  all_words: [Occurrence],
  paragraphs: [Paragraph],
  entry_of_word: Map<Text, Size>,
) -> Map<Size, List<Occurrence>> {
  claim every each in all_words {
    any position, _ in result { each.has_entry(position, paragraphs, entry_of_word) }
  }

  claim every position, own in result {
    not own.is_empty()
      and own == all_words.filter(each => each.has_entry(position, paragraphs, entry_of_word))
  }

  var groups = Map<Size, List<Occurrence>>()
  for at, next in all_words {
    invariant every each in all_words[..at] {
      any position, _ in groups { each.has_entry(position, paragraphs, entry_of_word) }
    }

    invariant every position, own in groups {
      not own.is_empty()
        and own
          == all_words[..at].filter(each => each.has_entry(position, paragraphs, entry_of_word))
    }

    entry = entry_of_word[paragraphs[next.paragraph].text[next.span.start..next.span.end]]
    prove next.has_entry(entry, paragraphs, entry_of_word)
    prove groups.has(entry)
      or all_words[..at].filter(each => each.has_entry(entry, paragraphs, entry_of_word)).is_empty()
    groups.get_or_insert(entry, []).push(next)
  }

  groups
}

// `own` has one entry's occurrences in the book, in order.
pub fn Match.new(book: Size, own: [Occurrence], divided: [Section]) -> Match {
  proved require divided.is_empty()
    or every each in own { sections.have_once(divided, each.paragraph) }
  claim result.book == book and own.has(result.quoted)
  claim result.counts(own, divided)

  if divided.is_empty() {
    return Match { book, count: own.size, quoted: best_to_quote(own) }
  }

  var ranked = count_by_section(own, divided)
  ranked.sort_by(found => {
    is_in_heading = divided[found.section].has_heading_at(found.first.paragraph)
    (not is_in_heading, -found.count, found.section)
  })

  best = divided[ranked[0].section]
  quoted = best_to_quote(own.filter(each => best.has(each.paragraph)))
  Match { book, count: own.size, quoted, sections: ranked.first_items(sections_listed) }
}

fn count_by_section(own: [Occurrence], divided: [Section]) -> List<SectionMatch> {
  proved require every each in own { sections.have_once(divided, each.paragraph) }
  claim every found in result { found.counts(own, divided) }

  var counted = Map<Int, SectionMatch>()
  for at, next in own {
    invariant every section, found in counted {
      found.section == section and found.counts(own[..at], divided)
    }

    invariant every number, section in divided {
      counted.has(number) or every each in own[..at] { not section.has(each.paragraph) }
    }

    section = sections.find(divided, next.paragraph)
    prove counted.has(section)
      or own[..at].filter(each => divided[section].has(each.paragraph)).is_empty()
    counted.get_or_insert(section, SectionMatch { section, count: 0, first: next }).count += 1
  }

  counted.values()
}

// Of several that are as good, this is the first.
fn best_to_quote(candidates: [Occurrence]) -> Occurrence {
  candidates.max_by(each => each.quality) else panic("a group is never empty")
}

pub spec fn Occurrence.has_entry(
  self,
  position: Int,
  paragraphs: [Paragraph],
  entry_of_word: Map<Text, Size>,
) -> Bool {
  paragraphs.get(@paragraph) is some(paragraph)
    and paragraph.text.slice(@span.start, @span.end) is some(word)
    and entry_of_word.get(word) is some(own)
    and own == position
}
