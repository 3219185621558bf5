import random
import ./model

const mongolian = """
  kind,form,base
  ending,ын,
  ending,ууд,
  ending,аас,
  ending,д,
  ending,т,
  ending,ийн,
  ending,ийн,ь
  spelling,компютер,компьютер
  word,ард,
  word,морь,
  """

fn headwords(text: Str, rules: Str = mongolian) -> Text {
  forms = Forms.parse(rules)
  known = Set.of(words.list(text))
  words.list(text).map(form => forms.headword(form, known)).join(" ")
}

test "endings come off, even several in a row" {
  expect headwords("номын Ном номуудаас") == "ном ном ном"
  expect headwords("номуудаас номууд ном") == "ном ном ном"
}

test "the longest ending comes off, wherever it is in the table" {
  rows = each("ending,д,\nending,нд,", "ending,нд,\nending,д,")
  expect headwords("хаанд хаа хаан", "kind,form,base\n{rows}") == "хаа хаа хаан"
}

test "one short ending comes off before two that begin with a longer one" {
  rules = "kind,form,base\nending,нд,\nending,а,\nending,д,"
  expect headwords("хаанд ха хаан", rules) == "хаан ха хаан"
}

test "an ending can have a replacement" {
  expect headwords("сургуулийн сургууль") == "сургууль сургууль"
}

test "an ending stays unless a known word is left" {
  expect headwords("хот номын морийн од о ын") == "хот номын морь од о ын"
}

test "a whole word keeps what looks like an ending" {
  expect headwords("ар ард ардын") == "ар ард ард"
}

test "an alternate spelling joins the usual one, with or without an ending" {
  expect headwords("компютер компютерийн") == "компьютер компьютер"
}

test "replacements that lead in a circle make one group" {
  rules = "Kind;Form;Base\r\nending;ж;х\r\n;;\r\nending;х;ж\r\n"
  expect headwords("унших уншиж", rules) == "уншиж уншиж"
}

// With two letters, endings overlap, pile up and lead in circles.
fn random_word(edit rng: random.Rng, max_letters: Size) -> Text {
  List.filled_by(1 + rng.below(max_letters), _ => ["а", "z"][rng.below(2)]).join("")
}

fn random_table(edit rng: random.Rng) -> model.Table {
  endings = List.filled_by(rng.below(7), _ => {
    replacement: Text = if rng.below(2) == 0 { "" } else { random_word(edit rng, 2) }
    (random_word(edit rng, 3), replacement)
  })

  spelling = (random_word(edit rng, 4), random_word(edit rng, 4))
  whole_words = List.filled_by(rng.below(3), _ => random_word(edit rng, 4))
  model.Table { endings, spellings: [spelling].filter(row => row.0 != row.1), whole_words }
}

test "words are grouped as the plain model groups them" (seed: u32) {
  var rng = random.new(seed)
  for _ in 0..10 {
    rules = random_table(edit rng)
    forms = Forms.parse(rules.csv())
    known = Set.of(List.filled_by(rng.below(25), _ => random_word(edit rng, 6)))
    for form in known {
      expect forms.headword(form, known) == rules.headword(form, known)
    }
  }
}

fn complaint(rows: Str) -> Text {
  _ = Forms.parse("kind,form,base\n{rows}") catch e { return "{e.line}: {e.message}" }
  "none"
}

test "a mistake in the table is reported with its line" {
  expect complaint("suffix,ын,") == "2: the kind must be ending, spelling or word"
  expect complaint("ending,ын ийн,") == "2: \"ын ийн\" isn't one word"
  expect complaint("ending,,") == "2: \"\" isn't one word"
  expect complaint("spelling,аа,") == "2: a spelling needs a base"
  expect complaint("word,аа,бб") == "2: a word can't have a base"
  expect complaint("spelling,аа,бб\nspelling,аа,вв") == "3: \"аа\" is already a spelling of \"бб\""
  expect complaint("spelling,аа,бб\n" + each("spelling,бб,вв", "spelling,вв,аа", "spelling,вв,вв"))
    == "3: a word can't be both a spelling's form and a spelling's base"
  expect complaint("ending,ын,\nending,\"ын").starts_with("3: ")
}

table Edge       | text: Str | is_space: Bool {
  space          | " "       | true
  no_break_space | "\u{a0}"  | true
  hyphen         | "-"       | false
  dash           | "–"       | false
  digit          | "1"       | false
  superscript    | "²"       | false
  apostrophe     | "'"       | false
  full_stop      | "."       | false
}

fn around_word(before: [Edge], after: [Edge]) -> Text {
  "{before.map(edge => edge.text).join("")}Ын{after.map(edge => edge.text).join("")}"
}

test "a cell is one word with only spaces around it, or a hyphen before an ending's form" {
  edges: List<Edge?> = [none] + Edge.all.map(edge => some(edge))
  before = [each(edges), each(edges)].filter_map(edge => edge)
  after = [each(edges)].filter_map(edge => edge)
  for row in ["Ending,@,", "ending,аа,@", "spelling,@,аа", "spelling,аа,@", "word,@,"] {
    has_hyphen = row == "Ending,@," and before.last() == :hyphen
    others = before[..before.size - Int(has_hyphen)] + after
    rows = row.replace("@", around_word(before, after))
    if others.all(edge => edge.is_space) {
      expect Forms.parse("kind,form,base\n{rows}")
        == Forms.parse("kind,form,base\n{row.replace("@", "ын")}")
    } else {
      expect complaint(rows).starts_with("2: ") and complaint(rows).ends_with("isn't one word")
    }
  }
}
