// Divides a book at its headings.
import ./edition { Level, Paragraph }
import ./labels

// The paragraphs from `start` up to `end`.
pub data Section {
  name: Str,
  level: Level?,  // none for the text before the first heading
  chapter: Str?,  // the one that a lesson belongs to
  start: Size,
  end: Size,
}

pub fn Section.is_lesson(self) -> Bool { @level == :lesson }

pub fn Section.has_heading_at(self, paragraph: Size) -> Bool {
  @level is not none and paragraph == @start
}

pub fn has_headings(paragraphs: [Paragraph]) -> Bool { paragraphs.any(each => each.is_heading()) }

// A book without headings has no sections.
pub fn divide(paragraphs: [Paragraph]) -> List<Section> {
  var found = List<Section>(), last_chapter: Str? = none
  if not has_headings(paragraphs) { return found }

  for at, paragraph in paragraphs {
    if at > 0 and not paragraph.is_heading() {
      found[found.size - 1].end = at + 1
      continue
    }

    if paragraph.level == :chapter { last_chapter = paragraph.text }
    found.push(Section {
      name: if paragraph.is_heading() { paragraph.text } else { labels.opening },
      level: paragraph.level,
      chapter: if paragraph.level == :lesson { last_chapter } else { none },
      start: at,
      end: at + 1,
    })
  }

  found
}

// The position of the section that has this paragraph.
pub fn find(divided: [Section], paragraph: Size) -> Int {
  divided.partition_point(section => section.start <= paragraph) - 1
}
