// Who a book or a passage is for. In a text, everything between [[ and ]] is for teachers.
import ./answers { Answer }
import ./lines
import ./mistake { Mistake }

pub type Audience = students | teachers

// An answer is a teachers' passage that opens with [[=. Its text is without the =.
pub data Passage {
  audience: Audience,
  text: Text,
  is_answer: Bool = false,
  answers: List<Answer> = [],  // those that an edition has joined into the text, in order
}

spec fn as_written(passage: Passage) -> [u8] {
  match passage.audience {
    :students => passage.text.bytes
    :teachers if passage.is_answer => "[[=".bytes + passage.text.bytes + "]]".bytes
    :teachers => "[[".bytes + passage.text.bytes + "]]".bytes
  }
}

spec fn has_no_mark(text: Str) -> Bool { not text.contains("[[") and not text.contains("]]") }

// A passage that opens with [[= is an answer, and an answer is all on one line.
spec fn is_told_apart(passage: Passage) -> Bool {
  if passage.is_answer {
    passage.audience == :teachers
      and every byte in passage.text.bytes { not lines.breaks.has(byte) }
  } else {
    passage.audience == :students or passage.text.bytes.first() != '='
  }
}

// Divides a text at its marks. Marks that don't pair up, or that have a third bracket against them,
// are refused, since a guess at what was meant could show students the answers.
pub fn passages(text: Str) -> List<Passage> {
  claim if succeeds {
    result.flat_map(passage => as_written(passage)) == text.bytes
  }

  claim if succeeds {
    every passage in result { has_no_mark(passage.text) }
  }

  claim if succeeds {
    every passage in result { is_told_apart(passage) }
  }

  for run in ["[[[", "]]]"] {
    if text.contains(run) { fail unclear(text, run) }
  }

  var found = List<Passage>(), rest = text
  loop {
    invariant found.flat_map(passage => as_written(passage)) + rest.bytes == text.bytes
    invariant every passage in found { has_no_mark(passage.text) }

    (shown, after_opening) = rest.cut_text("[[")
    if shown.contains("]]") { fail unpaired(text, rest, "]]") }
    found.push(Passage { audience: :students, text: shown })

    marked = after_opening else return found
    (hidden, some(after_closing)) = marked.cut_text("]]") else fail unpaired(text, rest, "[[")
    if hidden.contains("[[") { fail unpaired(text, rest, "[[") }
    answer = hidden.strip_prefix("=")
    if answer is some(said) and said.find_in(lines.breaks) is not none { fail unclosed(text, rest) }
    found.push(Passage {
      audience: :teachers,
      text: answer else hidden,
      is_answer: answer is not none,
    })

    rest = after_closing
  }
}

// The line of the first `mark` in `rest`, which is the end of `text`.
fn line_of(text: Str, rest: Str, mark: Str) -> Int {
  (before, _) = rest.cut_text(mark)
  1 + text.count("\n") - rest.count("\n") + before.count("\n")
}

fn unpaired(text: Str, rest: Str, mark: Str) -> Mistake {
  line = line_of(text, rest, mark)
  Mistake { line, message: "this {mark} has no partner, so it isn't clear what's for teachers" }
}

fn unclosed(text: Str, rest: Str) -> Mistake {
  line = line_of(text, rest, "[[")
  Mistake { line, message: "this answer has to close with ]] on the line where it opens" }
}

fn unclear(text: Str, run: Str) -> Mistake {
  (before, _) = text.cut_text(run)
  Mistake {
    line: 1 + before.count("\n"),
    message: "it isn't clear which two of {run} are the mark: put a space between it and the third",
  }
}
