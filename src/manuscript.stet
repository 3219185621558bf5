// A book as the librarian typed it. Everything between [[ and ]] is for teachers.
import ./catalog { Card }
import ./headings
import ./lines
import ./mistake { Mistake }

pub data Manuscript { card: Card, passages: List<Passage> }

pub type Kind =
  | unmarked
  | teachers_only  // between [[ and ]]
  | answer         // between [[= and ]]

// A piece of the librarian's file, from one mark to the next.
pub data Passage {
  kind: Kind,
  text: Text,         // without its marks
  starts_line: Bool,  // whether nothing but its own opening [[ comes before it on its line
}

pub spec fn Manuscript.says(self, text: [u8]) -> Bool {
  any passage in @passages { passage.text.bytes.contains(text) }
}

spec fn as_written(passage: Passage) -> [u8] {
  match passage.kind {
    :unmarked => passage.text.bytes
    :teachers_only => "[[".bytes + passage.text.bytes + "]]".bytes
    :answer => "[[=".bytes + passage.text.bytes + "]]".bytes
  }
}

spec fn has_no_mark(text: Str) -> Bool { not text.contains("[[") and not text.contains("]]") }

// A passage that opens with [[= is an answer, and an answer is all on one line.
spec fn is_told_apart(passage: Passage) -> Bool {
  match passage.kind {
    :unmarked => true
    :teachers_only => passage.text.bytes.first() != '='
    :answer => every byte in passage.text.bytes { not lines.breaks.has(byte) }
  }
}

// Divides a text at its marks. Marks that don't pair up, or that have a third bracket against them,
// are refused, since a guess at what was meant could show students the answers.
pub fn passages(text: Str) -> List<Passage> {
  claim if succeeds {
    result.flat_map(passage => as_written(passage)) == text.bytes
  }

  claim if succeeds {
    every passage in result { has_no_mark(passage.text) }
  }

  claim if succeeds {
    every passage in result { is_told_apart(passage) }
  }

  // What the marks hide has no say in which of the students' lines can be headings.
  claim if succeeds {
    every at, passage in result {
      if passage.kind == :unmarked { passage.starts_line == (at == 0) }
    }
  }

  for run in ["[[[", "]]]"] {
    if text.contains(run) { fail unclear(text, run) }
  }

  var found = List<Passage>(), rest = text
  loop {
    invariant found.flat_map(passage => as_written(passage)) + rest.bytes == text.bytes
    invariant every passage in found { has_no_mark(passage.text) }

    (shown, after_opening) = rest.cut_text("[[")
    if shown.contains("]]") { fail unpaired(text, rest, "]]") }
    is_at_top = found.is_empty()
    found.push(Passage { kind: :unmarked, text: shown, starts_line: is_at_top })

    marked = after_opening else return found
    (hidden, some(after_closing)) = marked.cut_text("]]") else fail unpaired(text, rest, "[[")
    if hidden.contains("[[") { fail unpaired(text, rest, "[[") }
    if hidden.strip_prefix("=") is some(answer) {
      if answer.find_in(lines.breaks) is not none { fail unclosed(text, rest) }
      found.push(Passage { kind: :answer, text: answer, starts_line: false })
    } else {
      starts_line = if shown.bytes.last() is some(byte) {
        lines.breaks.has(byte)
      } else {
        is_at_top
      }

      found.push(Passage { kind: :teachers_only, text: hidden, starts_line })
    }

    rest = after_closing
  }
}

pub fn check_headings(passages: [Passage]) {
  for at, passage in passages {
    for heading in headings.find(passage.text, passage.starts_line) {
      if heading.text.is_blank() {
        earlier_lines = passages[..at].sum(earlier => earlier.text.count("\n"))
        fail Mistake {
          line: 1 + earlier_lines + passage.text[..heading.start].count("\n"),
          message: "this heading is empty",
        }
      }
    }
  }
}

// The line of the first `mark` in `rest`, which is the end of `text`.
fn line_of(text: Str, rest: Str, mark: Str) -> Int {
  (before, _) = rest.cut_text(mark)
  1 + text.count("\n") - rest.count("\n") + before.count("\n")
}

fn unpaired(text: Str, rest: Str, mark: Str) -> Mistake {
  line = line_of(text, rest, mark)
  Mistake { line, message: "this {mark} has no partner, so it isn't clear what's for teachers" }
}

fn unclosed(text: Str, rest: Str) -> Mistake {
  line = line_of(text, rest, "[[")
  Mistake { line, message: "this answer has to close with ]] on the line where it opens" }
}

fn unclear(text: Str, run: Str) -> Mistake {
  (before, _) = text.cut_text(run)
  Mistake {
    line: 1 + before.count("\n"),
    message: "it isn't clear which two of {run} are the mark: put a space between it and the third",
  }
}
