// Libraries for the tests to draw, and what each audience should see of one.
import random
import unicode
import ./audience { Audience }
import ./catalog { Card }
import ./edition { Book }
import ./model

// Ө is out of Unicode's order, and z is left out.
pub const alphabet_text = "а д и й н ө ы ь я"

pub const rules = model.Table {
  endings: [("д", ""), ("нд", ""), ("ын", ""), ("ийн", "ь"), ("ийн", ""), ("я", "й"), ("й", "я")],
  spellings: [("ая", "өя"), ("ии", "аа"), ("zz", "дид")],
  whole_words: ["аад", "өөь"],
}

// There are few letters, so that words repeat and share prefixes.
pub table Letter | text: Str {
  a              | "а"
  oe             | "ө"
  ya             | "я"
  latin          | "z"
  short_i        | "й"
}

pub table Suffix | text: Str {
  bare           | ""
  plain          | "ын"
  short          | "д"
  long           | "нд"
  unlisted       | "н"
  double         | "ынд"
  soft_sign      | "ь"
  replacing      | "ийн"
}

pub type Typing = lower | upper | decomposed | soft_hyphen

pub table Gap | text: Str {
  space       | " "
  comma       | ", "
  markup      | " <&'\"> "
  number      | "-1"
  line        | "\n"
}

pub table Subject | text: Str {
  first           | "Өд"
  second          | "Яй"
  capitals        | "ЯЙ"
}

pub table Grade | number: Size {
  second        | 2
  tenth         | 10
}

pub data Word { stem: (Letter, Letter?, Letter?), suffix: Suffix, typing: Typing }

pub data Token { word: Word, is_marked: Bool, gap: Gap }

pub data Draft {
  readers: Audience,
  title: Word,
  subjects: (Subject, Subject),
  grades: (Grade, Grade),
  tokens: List<Token>,
}

fn Word.form(self) -> Text {
  "{@stem.0.text}{@stem.1?.text else ""}{@stem.2?.text else ""}{@suffix.text}"
}

pub fn Word.written(self) -> Text {
  match @typing {
    :lower => @form()
    :upper => unicode.upper(@form())
    :decomposed => @form().replace("й", "и\u{306}")
    :soft_hyphen => @form().replace("а", "а\u{ad}")
  }
}

// The number keeps titles apart.
fn Draft.card(self, number: Int) -> Card {
  Card {
    file: "{number}.txt",
    title: "{@title.written()} {number}",
    author: none,
    subjects: [@subjects.0.text, @subjects.1.text],
    grades: Grade.all
      .filter(grade => grade == @grades.0 or grade == @grades.1)
      .map(grade => grade.number),
    audience: @readers,
  }
}

fn Draft.text(self, secret: Str) -> Text {
  var text = ""
  for token in @tokens {
    written = token.word.written()
    text.add(if token.is_marked { "[[{written}{secret}]]" } else { written })
    text.add(token.gap.text)
  }

  text
}

// `secret` is added to each marked passage.
pub fn books_of(library: [Draft], secret: Str = "") -> List<Book> {
  List.filled_by(library.size, at => Book {
    card: library[at].card(at),
    passages: audience.passages(library[at].text(secret)),
  })
}

// What one audience should see of a draft. `written` has each of `forms` as it was typed.
pub data Seen {
  card: Card,
  title_form: Text,
  paragraphs: List<Text>,
  forms: List<Text>,
  written: List<Text>,
}

pub fn seen_by(readers: Audience, library: [Draft]) -> List<Seen> {
  var books = List<Seen>()
  for at, draft in library {
    if draft.readers is :teachers and readers is :students { continue }

    var text = "", shown = List<Word>()
    for token in draft.tokens {
      if token.is_marked { text.add("\n") }
      if not token.is_marked or readers is :teachers {
        text.add(token.word.written())
        shown.push(token.word)
      }

      if token.is_marked { text.add("\n") }
      text.add(token.gap.text)
    }

    books.push(Seen {
      card: draft.card(at),
      title_form: draft.title.form(),
      paragraphs: text.lines().map(line => "{line.trim()}").filter(line => line != ""),
      forms: shown.map(word => word.form()),
      written: shown.map(word => word.written()),
    })
  }

  books
}

fn pick<T: Copy>(edit rng: random.Rng, choices: [T]) -> T { choices[rng.below(choices.size)] }

fn random_word(edit rng: random.Rng) -> Word {
  second: Letter? = if rng.below(10) == 0 { none } else { pick(edit rng, Letter.all) }
  Word {
    stem: (pick(edit rng, Letter.all[..4]), second, none),
    suffix: pick(edit rng, Suffix.all),
    typing: pick(edit rng, Typing.all),
  }
}

pub fn random_draft(
  edit rng: random.Rng,
  readers: Audience,
  word_count: Size,
  gaps: [Gap],
) -> Draft {
  Draft {
    readers,
    title: random_word(edit rng),
    subjects: (pick(edit rng, Subject.all), pick(edit rng, Subject.all)),
    grades: (pick(edit rng, Grade.all), pick(edit rng, Grade.all)),
    tokens: List.filled_by(word_count, _ => Token {
      word: random_word(edit rng),
      is_marked: rng.below(200) == 0,
      gap: pick(edit rng, gaps),
    }),
  }
}
