// A plain list of an edition's books and sections, for the librarian to check the headings by.
import ./edition { Edition }
import ./sections
import ./words

pub fn lines(visible: Edition) -> List<Text> {
  var found = List<Text>()
  for book in visible.books {
    found.push(book.card.title)
    paragraphs = book.paragraphs
    for section in sections.divide(paragraphs) {
      indent = if section.is_lesson() { "    " } else { "  " }
      word_count = paragraphs[section.start..section.end].sum(each => words.spans(each.text).size)
      found.push("{indent}{section.name} ({word_count})")
    }
  }

  found
}
