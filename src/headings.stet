// Reads a text's lines, and tells its headings from the rest.
import unicode
import ./lines

pub table Level | prefix: Str {
  chapter       | "# "
  lesson        | "## "
}

// A heading has a level, and its text is without the # signs.
pub data Line {
  text: Str,
  level: Level?,
  start: Size,  // the offset of `text` in the text that was parsed
}

pub fn Line.is_heading(self) -> Bool { @level is not none }

// Whether this is all of the typed line, but for a heading's prefix and the spaces at its ends.
pub spec fn keeps(text: Str, level: Level?, typed: Str) -> Bool {
  heading = level else return text == typed.trim()
  typed.strip_prefix(heading.prefix) is some(rest) and text == unicode.trim(rest)
}

pub spec fn filled_lines(text: Str) -> [Str] {
  lines.split(text).filter(typed => not typed.is_blank())
}

// Returns the lines that aren't blank. The text may begin partway through a line of its file, so
// `starts_line` says whether its first line can be a heading.
pub fn parse(text: Str, starts_line: Bool) -> List<Line> {
  claim every line in result { appears_at(text, line.text, line.start) }
  claim every line in result { not line.text.has('\n') and not line.text.has('\r') }
  claim result.size == filled_lines(text).size
    and every at, typed in filled_lines(text) { keeps(result[at].text, result[at].level, typed) }

  typed_lines = lines.split(text)
  var found = List<Line>(), offset = 0
  for number, typed in typed_lines {
    invariant offset == typed_lines[..number].sum(done => done.size + 1)

    if not typed.is_blank() {
      line = parse_line(typed, can_be_heading: number > 0 or starts_line)
      found.push(Line { ..line, start: offset + line.start })
    }

    offset += typed.size + 1
  }

  found
}

fn parse_line(typed: Str, can_be_heading: Bool) -> Line {
  claim keeps(result.text, result.level, typed)
  claim appears_at(typed, result.text, result.start)

  if can_be_heading {
    for level in Level.all {
      name = typed.strip_prefix(level.prefix) else continue
      text = unicode.trim(name)
      indent = name.find_bytes(text) else panic("it was trimmed from `name`")
      return Line { text, level, start: level.prefix.size + indent }
    }
  }

  Line { text: typed.trim(), level: none, start: typed.size - typed.trim_start().size }
}

// Returns just the headings. It's called for every passage and before every answer, so it skips to
// each line that has a #, and doesn't read the rest.
pub fn find(text: Str, starts_line: Bool) -> List<Line> {
  var found = List<Line>(), end = 0
  while text[end..].find('#') is some(skipped) {
    start = end + skipped
    end = lines.end_of(text, start)
    can_be_heading = if start == 0 { starts_line } else { lines.breaks.has(text[start - 1]) }
    line = parse_line(text[start..end], can_be_heading)
    if line.is_heading() { found.push(Line { ..line, start: start + line.start }) }
  }

  found
}

// Whether the text stops on a heading's line.
pub fn ends_in_heading(text: Str, starts_line: Bool) -> Bool {
  find(text, starts_line).last() is some(heading) and lines.end_of(text, heading.start) == text.size
}
