// Joins each answer to the text around it, so that its sentence stays whole.
import unicode
import ./answers { Answer }
import ./headings
import ./words { Span }

// What an edition shows of one passage.
pub type Piece = as_typed(text: Str, starts_line: Bool) | blank | bracketed(answer: Str)

// An edition's text, up to a mark that has to end a paragraph. That's any mark of a teachers'
// passage, but an answer's only where it ends a heading.
pub data Stretch {
  text: Text = "",
  starts_line: Bool,
  answers: List<Answer> = [],    // in order
  ends_at_answer: Bool = false,  // its last line is a heading, and an answer comes next
}

const blank_text = "_____"

pub fn Piece.is_answer(self) -> Bool { self is not :as_typed(_, _) }

pub spec fn Piece.shown(self) -> [u8] {
  match self {
    :as_typed(text, _) => text.bytes
    :blank => blank_text.bytes
    :bracketed(answer) => "[".bytes + answer.bytes + "]".bytes
  }
}

// Whether this text is in the piece, and isn't part of a blank or a bracket.
spec fn Piece.says(self, quoted: [u8]) -> Bool {
  match self {
    :as_typed(text, _) | :bracketed(text) => text.bytes.contains(quoted)
    :blank => false
  }
}

pub spec fn all_shown(pieces: [Piece]) -> [u8] { pieces.flat_map(piece => piece.shown()) }

pub spec fn all_text(joined: [Stretch]) -> [u8] { joined.flat_map(stretch => stretch.text.bytes) }

pub spec fn Stretch.has_quotable(self, quoted: [u8]) -> Bool {
  answers.has_quotable(@text, @answers, quoted)
}

// Whether the stretch is this text, with nothing joined to it.
pub spec fn Stretch.is_just(self, text: Str, starts_line: Bool) -> Bool {
  @text == text and @starts_line == starts_line and @answers.is_empty() and not @ends_at_answer
}

spec fn are_unjoined(joined: [Stretch], pieces: [Piece]) -> Bool {
  joined.size == pieces.size and every at, piece in pieces {
    piece is :as_typed(text, starts_line) and joined[at].is_just(text, starts_line)
  }
}

pub fn join(pieces: [Piece]) -> List<Stretch> {
  claim all_text(result) == all_shown(pieces)
  claim (any piece in pieces { piece.is_answer() }) or are_unjoined(result, pieces)
  claim every stretch in result {
    every quoted: [u8] {
      if stretch.has_quotable(quoted) {
        any piece in pieces { piece.says(quoted) }
      }
    }
  }

  // Text is never joined across a teachers' passage.
  claim every at in 1..pieces.size {
    pieces[at - 1].is_answer()
      or pieces[at].is_answer()
      or any count in 0..result.size { all_text(result[..count]) == all_shown(pieces[..at]) }
  }

  var joined = List<Stretch>()
  for at, next in pieces {
    invariant all_text(joined) == all_shown(pieces[..at])
    invariant (any piece in pieces { piece.is_answer() }) or are_unjoined(joined, pieces[..at])
    invariant every stretch in joined { stretch.has_answers_inside() }
    invariant if at > 0 and pieces[at - 1].is_answer() {
      joined.last() is some(stretch) and stretch.is_at_mark()
    }

    invariant every stretch in joined {
      every quoted: [u8] {
        if stretch.has_quotable(quoted) {
          any piece in pieces { piece.says(quoted) }
        }
      }
    }

    invariant every done in 1..at {
      pieces[done - 1].is_answer()
        or pieces[done].is_answer()
        or any count in 0..joined.size { all_text(joined[..count]) == all_shown(pieces[..done]) }
    }

    if at == 0 or not runs_on(pieces[at - 1], next) {
      if edit joined.last() is some(finished) { finished.ends_at_answer = next.is_answer() }
      joined.push(Stretch { starts_line: next is :as_typed(_, true) })
    }

    // This step shortens the search for the first invariant.
    prove all_text(joined) == all_shown(pieces[..at])
    joined[joined.size - 1].append(next)
  }

  joined
}

// Whether the two pieces belong in one stretch. A heading ends even at an answer's mark.
fn runs_on(previous: Piece, next: Piece) -> Bool {
  :as_typed(text, starts_line) = previous else return true
  next.is_answer() and not headings.ends_in_heading(text, starts_line)
}

spec fn Stretch.has_answers_inside(self) -> Bool {
  every answer in @answers { answer.span.end <= @text.size }
}

// Whether nothing has been added since the last answer, or since the start.
spec fn Stretch.is_at_mark(self) -> Bool { (@answers.last()?.span.end else 0) == @text.size }

fn Stretch.append(edit self, piece: Piece) {
  proved require @has_answers_inside() and (piece.is_answer() or @is_at_mark())
  claim @text.bytes == (old self).text.bytes + piece.shown()
  claim @has_answers_inside() and (@is_at_mark() or not piece.is_answer())
  claim every quoted: [u8] {
    if @has_quotable(quoted) { (old self).has_quotable(quoted) or piece.says(quoted) }
  }

  match piece {
    :as_typed(text, _) => @add_text(text)
    :blank => @add_answer(blank_text, is_blank: true)
    :bracketed(answer) => @add_answer("[{answer}]", is_blank: false)
  }
}

fn Stretch.add_text(edit self, text: Str) {
  if edit @answers.last() is some(answer) {
    answer.spaces_after = unicode.split_prefix_where(text, Char.is_space).0.size
  }

  @text.add(text)
}

fn Stretch.add_answer(edit self, shown: Str, is_blank: Bool) {
  span = Span { start: @text.size, end: @text.size + shown.size }
  spaces_before = unicode.split_suffix_where(@text, Char.is_space).1.size
  @answers.push(Answer { span, is_blank, spaces_before })
  @text.add(shown)
}
