// The librarian's order of letters. Unicode's own order would put Ө and Ү after Я.
import unicode
import ./mistake { Mistake }
import ./words

pub type Alphabet { ranks: Map<Char, Size> }

// Reads letters that are separated by spaces or line breaks.
pub fn Alphabet.parse(text: Str) -> Alphabet {
  var ranks = Map<Char, Size>()
  for index, row in text.lines() {
    line = index + 1
    for written in unicode.words(row) {
      letter = single_letter(written)
        else fail Mistake { line, message: "\"{written}\" isn't a single letter" }
      if ranks.has(letter) {
        fail Mistake { line, message: "\"{written}\" is listed twice" }
      }

      ranks[letter] = ranks.size
    }
  }

  if ranks.is_empty() { fail Mistake { line: 1, message: "there are no letters" } }
  Alphabet { ranks }
}

fn single_letter(written: Str) -> Char? {
  [char] = words.normalize(written).char_list() else return none
  if unicode.is_letter(char) { char } else { none }
}

const code_points = 0x110000

// Spaces, digits and punctuation come first, then the alphabet, and then any other letters.
fn Alphabet.rank(self, char: Char) -> Int {
  if @ranks.get(char) is some(rank) { return code_points + rank }
  if unicode.is_letter(char) { 2 * code_points + Int(char) } else { Int(char) }
}

pub fn Alphabet.sort_key(self, text: Str) -> List<Int> {
  words.normalize(text).char_list().map(char => @rank(char))
}
