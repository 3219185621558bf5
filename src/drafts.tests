// Libraries for the tests to draw, and what each audience should see of one.
import random
import unicode
import ./audience { Audience }
import ./catalog { Card }
import ./manuscript { Manuscript }
import ./model

// Ө is out of Unicode's order, and z is left out.
pub const alphabet_text = "а д и й н ө ы ь я"

pub const rules = model.Table {
  endings: [("д", ""), ("нд", ""), ("ын", ""), ("ийн", "ь"), ("ийн", ""), ("я", "й"), ("й", "я")],
  spellings: [("ая", "өя"), ("ии", "аа"), ("zz", "дид")],
  whole_words: ["аад", "өөь"],
}

// There are few letters, so that words repeat and share prefixes.
pub table Letter | text: Str {
  a              | "а"
  oe             | "ө"
  ya             | "я"
  latin          | "z"
  short_i        | "й"
}

pub table Suffix | text: Str {
  bare           | ""
  plain          | "ын"
  short          | "д"
  long           | "нд"
  unlisted       | "н"
  double         | "ынд"
  soft_sign      | "ь"
  replacing      | "ийн"
}

pub type Typing = lower | upper | decomposed | soft_hyphen

pub table Gap | text: Str {
  space       | " "
  comma       | ", "
  markup      | " <&'\"> "
  number      | "-1"
  line        | "\n"
  tight       | ""
}

pub table Subject | text: Str {
  first           | "Өд"
  second          | "Яй"
  capitals        | "ЯЙ"
}

pub table Grade | number: Size {
  second        | 2
  tenth         | 10
}

pub data Word { stem: (Letter, Letter?, Letter?), suffix: Suffix, typing: Typing }

pub table Heading | text: Str {
  chapter         | "# "
  lesson          | "## "
}

pub type Mark = passage | answer

// A token with a heading starts a new line, if its draft has headings. In an answer, the # signs
// are only text.
pub data Token { heading: Heading?, word: Word, mark: Mark?, gap: Gap }

pub data Draft {
  readers: Audience,
  title: Word,
  subjects: (Subject, Subject),
  grades: (Grade, Grade),
  has_headings: Bool,
  tokens: List<Token>,
}

fn Word.form(self) -> Text {
  "{@stem.0.text}{@stem.1?.text else ""}{@stem.2?.text else ""}{@suffix.text}"
}

pub fn Word.written(self) -> Text {
  match @typing {
    :lower => @form()
    :upper => unicode.upper(@form())
    :decomposed => @form().replace("й", "и\u{306}")
    :soft_hyphen => @form().replace("а", "а\u{ad}")
  }
}

// The number keeps titles apart.
fn Draft.card(self, number: Int) -> Card {
  Card {
    file: "{number}.txt",
    title: "{@title.written()} {number}",
    author: none,
    subjects: [@subjects.0.text, @subjects.1.text],
    grades: Grade.all
      .filter(grade => grade == @grades.0 or grade == @grades.1)
      .map(grade => grade.number),
    audience: @readers,
  }
}

fn Draft.prefix(self, token: Token) -> Str {
  if @has_headings and token.heading is some(heading) { heading.text } else { "" }
}

// Only an answer's marks can part two words that have nothing between them.
fn Draft.gap_after(self, at: Size) -> Str {
  has_mark = @tokens[at].mark == :answer or @tokens.get(at + 1)?.mark == :answer
  if @tokens[at].gap is :tight and not has_mark { " " } else { @tokens[at].gap.text }
}

// Whether nothing but marks is between this token's word and the next.
fn Draft.touches_next(self, at: Size) -> Bool {
  @tokens.get(at + 1) is some(next) and @gap_after(at) == "" and @prefix(next) == ""
}

// Whether the token's word is inside an answer, or touches its marks.
fn Draft.is_scrap(self, at: Size) -> Bool {
  if @tokens[at].mark is some(mark) { return mark is :answer }
  @touches_next(at) or (at > 0 and @touches_next(at - 1))
}

fn Draft.text(self, secret: Str) -> Text {
  var text = ""
  for at, token in @tokens {
    if @prefix(token) != "" { text.add("\n") }
    written = "{@prefix(token)}{token.word.written()}"
    text.add(match token.mark {
      none => written
      some(:passage) => "[[{written}{secret}]]"
      some(:answer) => "[[={written}{secret.replace("\n", " ")}]]"
    })

    text.add(@gap_after(at))
  }

  text
}

// `secret` is added to each marked passage, and on one line to each answer.
pub fn books_of(library: [Draft], secret: Str = "") -> List<Manuscript> {
  List.filled_by(library.size, at => Manuscript {
    card: library[at].card(at),
    passages: manuscript.passages(library[at].text(secret)),
  })
}

// A paragraph as it should be shown, with the forms of its words.
pub data Line { heading: Heading?, text: Text, forms: List<Text> }

// What one audience should see of a draft. `written` has each of `forms` as it was typed.
pub data Seen {
  card: Card,
  file_text: Text,
  title_form: Text,
  paragraphs: List<Line>,
  forms: List<Text>,
  written: List<Text>,
  known: List<Text>,  // the forms that other words can be listed under
}

fn Token.is_for(self, readers: Audience) -> Bool { @mark is none or readers is :teachers }

fn Draft.lines(self, readers: Audience) -> List<Line> {
  empty = Line { heading: none, text: "", forms: [] }
  var lines: List<Line> = [empty]
  for at, token in @tokens {
    ends_heading = token.mark == :answer and lines[lines.size - 1].heading is not none
    if token.mark == :passage or ends_heading or @prefix(token) != "" { lines.push(empty) }

    edit line = lines[lines.size - 1]
    if token.is_for(readers) { line.forms.push(token.word.form()) }
    if token.mark == :answer {
      line.text.add(
        if readers is :students { "_____" } else { "[{@prefix(token)}{token.word.written()}]" }
      )
    } else if token.is_for(readers) {
      if @prefix(token) != "" { line.heading = token.heading }
      line.text.add(token.word.written())
    }

    if token.mark == :passage or token.gap is :line { lines.push(empty) }
    lines[lines.size - 1].text.add(@gap_after(at))
  }

  lines.map(line => Line { ..line, text: line.text.trim() }).filter(line => line.text != "")
}

pub fn seen_by(readers: Audience, library: [Draft]) -> List<Seen> {
  var books = List<Seen>()
  for at, draft in library {
    if draft.readers is :teachers and readers is :students { continue }

    shown = draft.tokens.filter(token => token.is_for(readers)).map(token => token.word)
    var known = List<Text>()
    for number, token in draft.tokens {
      if token.is_for(readers) and not draft.is_scrap(number) { known.push(token.word.form()) }
    }

    books.push(Seen {
      card: draft.card(at),
      file_text: draft.text(""),
      title_form: draft.title.form(),
      paragraphs: draft.lines(readers),
      forms: shown.map(word => word.form()),
      written: shown.map(word => word.written()),
      known,
    })
  }

  books
}

fn pick<T: Copy>(edit rng: random.Rng, choices: [T]) -> T { choices[rng.below(choices.size)] }

fn random_word(edit rng: random.Rng) -> Word {
  second: Letter? = if rng.below(10) == 0 { none } else { pick(edit rng, Letter.all) }
  Word {
    stem: (pick(edit rng, Letter.all[..4]), second, none),
    suffix: pick(edit rng, Suffix.all),
    typing: pick(edit rng, Typing.all),
  }
}

fn random_mark(edit rng: random.Rng) -> Mark? {
  match rng.below(200) {
    0 => :passage
    1..=10 => :answer
    else => none
  }
}

pub fn random_draft(
  edit rng: random.Rng,
  readers: Audience,
  word_count: Size,
  gaps: [Gap],
  has_headings: Bool,
) -> Draft {
  Draft {
    readers,
    title: random_word(edit rng),
    subjects: (pick(edit rng, Subject.all), pick(edit rng, Subject.all)),
    grades: (pick(edit rng, Grade.all), pick(edit rng, Grade.all)),
    has_headings,
    tokens: List.filled_by(word_count, _ => Token {
      heading: if has_headings and rng.below(12) == 0 { pick(edit rng, Heading.all) } else { none },
      word: random_word(edit rng),
      mark: random_mark(edit rng),
      gap: pick(edit rng, gaps),
    }),
  }
}
