// Groups the forms of a word under one headword, by the librarian's table of endings and spellings.
import csv
import unicode
import ./mistake { Mistake }
import ./sheet
import ./words

// `replacement` restores what the ending took from the stem, as in сургууль and сургуулийн.
data Ending { letters: Text, replacement: Text }

pub type Forms {
  endings: List<Ending> = [],          // longest first
  spellings: Map<Text, Text> = Map(),  // from an alternate spelling to the usual one
  usual_spellings: Set<Text> = Set(),
  whole_words: Set<Text> = Set(),  // words that only look as if they had an ending
}
  claim every alternate, usual in @spellings {
    @usual_spellings.has(usual) and not @usual_spellings.has(alternate)
  }

data Row { kind: Text, form: Text, base: Text? }
Row is csv.Csv

pub fn Forms.parse(text: Str) -> Forms {
  claim if succeeds {
    every at in 1..result.endings.size {
      result.endings[at - 1].letters.size >= result.endings[at].letters.size
    }
  }

  var forms = Forms {}
  for (line, row) in sheet.rows<Row>(text) {
    kind = row.kind.lower_ascii()
    form = one_word(row.form, line, allowed_prefix: if kind == "ending" { "-" } else { "" })
    base = row.base.map(cell => one_word(cell, line))
    match (kind, base) {
      ("ending", _) => forms.endings.push(Ending { letters: form, replacement: base else "" })
      ("spelling", some(usual)) => forms.add_spelling(form, usual, line)
      ("spelling", none) => fail Mistake { line, message: "a spelling needs a base" }
      ("word", none) => _ = forms.whole_words.add(form)
      ("word", some(_)) => fail Mistake { line, message: "a word can't have a base" }
      else => fail Mistake { line, message: "the kind must be ending, spelling or word" }
    }
  }

  forms.endings.sort_by(ending => -ending.letters.size)
  forms
}

fn one_word(cell: Str, line: Int, allowed_prefix: Str = "") -> Text {
  written = unicode.trim(cell).trim_prefix(allowed_prefix)
  if not words.is_one_word(written) { fail Mistake { line, message: "\"{cell}\" isn't one word" } }
  words.normalize(written)
}

fn Forms.add_spelling(edit self, alternate: Str, usual: Str, line: Int) {
  if @spellings.get(alternate) is some(other) and other != usual {
    fail Mistake { line, message: "\"{alternate}\" is already a spelling of \"{other}\"" }
  }

  if alternate == usual or @spellings.has(usual) or @usual_spellings.has(alternate) {
    fail Mistake { line, message: "a word can't be both a spelling's form and a spelling's base" }
  }

  @spellings[alternate] = usual
  _ = @usual_spellings.add(usual)
}

fn Forms.respell(self, word: Str) -> Text { @spellings.get(word) else word }

// Returns the word that `form` is listed under. `known` has the texts' known words.
pub fn Forms.headword(self, form: Str, known: Set<Text>) -> Text {
  // A headword is never listed under some other word.
  claim @is_headword(result, known)
  claim if @is_headword(form, known) { result == form }

  var word = @respell(form), visited = List<Text>()
  while @base(word, known) is some(base) {
    invariant (visited.first() else word) == @respell(form)
    invariant not @spellings.has(word) and every each in visited { not @spellings.has(each) }
    invariant not visited.has(word) and visited.all_distinct(each => each)
    invariant every at, each in visited { @base(each, known) == (visited.get(at + 1) else word) }

    invariant every circle: [Text] {
      if not @spellings.has(form) and @is_least_of(circle, form, known) {
        circle.has(word) and every each in visited { circle.has(each) }
      }
    }

    visited.push(word)

    // Replacements can lead in a circle, all of whose words have to agree on one headword.
    if visited.find(base) is some(start) {
      least = visited[start..].min() else panic("the circle includes `base`")
      prove if start > 0 {
        @base(visited[start - 1], known) == base and visited[start - 1] != visited[visited.size - 1]
      }

      prove @is_least_of(visited[start..], least, known)
      return least
    }

    word = base
  }

  word
}

pub spec fn Forms.is_headword(self, word: Str, known: Set<Text>) -> Bool {
  if @spellings.has(word) { return false }
  @base(word, known) is none or any circle: [Text] { @is_least_of(circle, word, known) }
}

// Whether each word of the circle leads to a different one of them, and `word` is the least.
spec fn Forms.is_least_of(self, circle: [Text], word: Str, known: Set<Text>) -> Bool {
  circle.has(word)
    and (every each in circle { word <= each })
    and (every each in circle { @base(each, known) is some(next) and circle.has(next) })
    and (every one in circle {
      every other in circle {
        if @base(one, known) == @base(other, known) { one == other }
      }
    })
}

// Takes off as few endings as will leave a known word. Without that test, хот would be listed under
// хо, along with every other word that happens to look like хо and an ending.
fn Forms.base(self, word: Str, known: Set<Text>) -> Text? {
  claim if result is some(base) { not @spellings.has(base) }

  if @whole_words.has(word) { return none }

  var stems: List<Str> = [word], tried = 0
  while tried < stems.size {
    longer = word[..stems[tried].size]
    tried += 1
    for ending in @endings {
      stem = longer.strip_suffix(ending.letters) else continue
      if stem.is_empty() { continue }
      base = @respell("{stem}{ending.replacement}")
      if base != word and @can_be_base(base, known) { return base }
      if ending.replacement.is_empty() and not stems.has(stem) { stems.push(stem) }
    }
  }

  none
}

// A single letter in a text is usually an initial or the label of an exercise.
fn Forms.can_be_base(self, word: Str, known: Set<Text>) -> Bool {
  (known.has(word) and word.char_count() > 1)
    or @whole_words.has(word)
    or @usual_spellings.has(word)
}

// Every word that a spelling in the table names, whether or not a text has it.
pub fn Forms.listed_spellings(self) -> List<Text> { @spellings.keys() + @usual_spellings.keys() }
