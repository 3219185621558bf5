// Who a book or a passage is for. In a text, everything between [[ and ]] is for teachers.
import ./mistake { Mistake }

pub type Audience = students | teachers

pub data Passage { audience: Audience, text: Text }

spec fn as_written(passage: Passage) -> [u8] {
  match passage.audience {
    :students => passage.text.bytes
    :teachers => "[[".bytes + passage.text.bytes + "]]".bytes
  }
}

spec fn has_no_mark(text: Str) -> Bool { not text.contains("[[") and not text.contains("]]") }

// Divides a text at its marks. Marks that don't pair up, or that have a third bracket against them,
// are refused, since a guess at what was meant could show students the answers.
pub fn passages(text: Str) -> List<Passage> {
  claim if succeeds {
    result.flat_map(passage => as_written(passage)) == text.bytes
  }

  claim if succeeds {
    every passage in result { has_no_mark(passage.text) }
  }

  for run in ["[[[", "]]]"] {
    if text.contains(run) { fail unclear(text, run) }
  }

  var found = List<Passage>(), rest = text
  loop {
    invariant found.flat_map(passage => as_written(passage)) + rest.bytes == text.bytes
    invariant every passage in found { has_no_mark(passage.text) }

    (shown, after_opening) = rest.cut_text("[[")
    if shown.contains("]]") { fail unpaired(text, rest, "]]") }
    found.push(Passage { audience: :students, text: shown })

    marked = after_opening else return found
    (hidden, some(after_closing)) = marked.cut_text("]]") else fail unpaired(text, rest, "[[")
    if hidden.contains("[[") { fail unpaired(text, rest, "[[") }
    found.push(Passage { audience: :teachers, text: hidden })
    rest = after_closing
  }
}

// Reports the first `mark` in `rest`, which is the end of `text`.
fn unpaired(text: Str, rest: Str, mark: Str) -> Mistake {
  (before, _) = rest.cut_text(mark)
  line = 1 + text.count("\n") - rest.count("\n") + before.count("\n")
  Mistake { line, message: "this {mark} has no partner, so it isn't clear what's for teachers" }
}

fn unclear(text: Str, run: Str) -> Mistake {
  (before, _) = text.cut_text(run)
  Mistake {
    line: 1 + before.count("\n"),
    message: "it isn't clear which two of {run} are the mark: put a space between it and the third",
  }
}
