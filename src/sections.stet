// Divides a book at its headings.
import ./headings { Level }
import ./labels
import ./paragraphs { Paragraph }

// The paragraphs from `start` up to `end`.
pub data Section {
  name: Str,
  level: Level?,  // none for the text before the first heading
  chapter: Str?,  // the one that a lesson belongs to
  start: Size,
  end: Size,
}

pub fn Section.is_lesson(self) -> Bool { @level == :lesson }

pub fn Section.has_heading_at(self, paragraph: Size) -> Bool {
  @level is not none and paragraph == @start
}

pub fn has_headings(paragraphs: [Paragraph]) -> Bool { paragraphs.any(each => each.is_heading()) }

pub fn Section.has(self, paragraph: Int) -> Bool { @start <= paragraph < @end }

// Whether the sections are in order, with no paragraph in two of them.
spec fn are_apart(divided: [Section]) -> Bool {
  every at, section in divided {
    section.start < section.end and every earlier in 0..at { divided[earlier].end <= section.start }
  }
}

pub spec fn have_once(divided: [Section], paragraph: Size) -> Bool {
  are_apart(divided) and any section in divided { section.has(paragraph) }
}

// Whether the section starts at its own heading, or else at the top, and has no other heading.
spec fn Section.follows_headings(self, paragraphs: [Paragraph]) -> Bool {
  @start < @end <= paragraphs.size
    and @level == paragraphs[@start].level
    and (if @level is none { @start == 0 } else { @name == paragraphs[@start].text })
    and every at in @start + 1..@end { paragraphs[at].level is none }
}

// A book without headings has no sections.
pub fn divide(paragraphs: [Paragraph]) -> List<Section> {
  claim result.is_empty() == every paragraph in paragraphs { paragraph.level is none }
  claim result.is_empty() or every at in 0..paragraphs.size { have_once(result, at) }
  claim every section in result { section.follows_headings(paragraphs) }

  var found = List<Section>(), last_chapter: Str? = none
  if not has_headings(paragraphs) { return found }

  for at, paragraph in paragraphs {
    invariant are_apart(found) and (found.last()?.end else 0) == at

    if at > 0 and not paragraph.is_heading() {
      found[found.size - 1].end = at + 1
      continue
    }

    if paragraph.level == :chapter { last_chapter = paragraph.text }
    found.push(Section {
      name: if paragraph.is_heading() { paragraph.text } else { labels.opening },
      level: paragraph.level,
      chapter: if paragraph.level == :lesson { last_chapter } else { none },
      start: at,
      end: at + 1,
    })
  }

  found
}

// The position of the section that has this paragraph.
pub fn find(divided: [Section], paragraph: Size) -> Int {
  claim if have_once(divided, paragraph) {
    0 <= result < divided.size
      and every at, section in divided { section.has(paragraph) == (at == result) }
  }

  divided.partition_point(section => section.start <= paragraph) - 1
}
