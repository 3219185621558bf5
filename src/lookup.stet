// The pages of letters and prefixes, which lead from the front page to each word.
import markup
import unicode
import ./address { Address, Area }
import ./alphabet { Alphabet }
import ./index { Entry }
import ./pages { Layout, Page, Series }
import ./prefixes { Node, Word }

pub data Lookup { front_rows: List<Html>, pages: List<Page> }

// `links` has the link to each entry's results.
pub fn build(layout: Layout, entries: [Entry], links: [Text], letters: Alphabet) -> Lookup {
  proved require index.share_no_form(entries) and links.size == entries.size

  // The tree of prefixes is given every form of every entry, and none of them twice.
  claim if succeeds { prefixes.divide called }
  claim before prefixes.divide(listed, _) {
    every entry in entries {
      every form in entry.forms {
        any word in listed { word.letters[..] == form.char_list() }
      }
    }
  }

  claim before prefixes.divide(listed, _) { listed.all_distinct(word => word.letters[..]) }

  // A form's row has the link to its own entry.
  claim before word_row(form, headword, link) {
    every position, entry in entries {
      if entry.forms.has(form) { headword == entry.headword and link == links[position] }
    }
  }

  var word_rows = Map<Text, Html>()
  for form, position in index.positions_by_form(entries) {
    word_rows[form] = word_row(form, entries[position].headword, links[position])
  }

  in_order = word_rows.keys().sorted_by(form => letters.sort_key(form))
  words = in_order.map(form => Word {
    letters: Frozen.of(form.char_list()),
    bytes: pages.size_of(word_rows[form]),
  })

  prove in_order.all_distinct(form => form)
  prove every one in in_order {
    every other in in_order {
      if one.chars.remaining() == other.chars.remaining() { one == other }
    }
  } by {
    same_letters_same_text(one)
  }

  root = prefixes.divide(words, prefix => layout.room(series(Size.largest(), prefix)))

  var writer = Writer { layout, word_rows }
  front_rows = writer.rows(root, [], :front)
  Lookup { front_rows, pages: take writer.pages }
}

proof fn same_letters_same_text(one: Str) {
  claim every other: Str {
    if one.chars.remaining() == other.chars.remaining() { one == other }
  } by {
    unicode.utf8_round_trips_text(one)
    unicode.utf8_round_trips_text(other)
  }
}

fn word_row(form: Str, headword: Str, link: Str) -> Html {
  note = if form == headword { "" } else { " ({headword})" }
  "<p><a href='{link}'>{form}</a>{note}</p>\n"
}

type Writer {
  layout: Layout,
  word_rows: Map<Text, Html>,
  pages: List<Page> = [],
  next_number: Size = 0,
}

// Returns the rows for this prefix, having made the pages of all the longer ones.
fn Writer.rows(edit self, node: Node, prefix: [Char], area: Area) -> List<Html> {
  claim before Layout.paginate(layout, _, _) { layout == old @layout }
  claim @layout == old @layout

  var rows = node.words.map(word => @word_rows[spell(word.letters)])
  for letter, branch in node.branches {
    longer = prefix + [letter]
    rows.push(pages.key(@add_pages(branch, longer).link_from(area), capitalized(longer)))
  }

  rows
}

fn Writer.add_pages(edit self, node: Node, take prefix: List<Char>) -> Address {
  claim before Layout.paginate(layout, _, _) { layout == old @layout }
  claim @layout == old @layout

  // A page with just one way on would waste a click.
  if node.words.is_empty() and node.branches.keys() is [letter] {
    prefix.push(letter)
    return @add_pages(node.branches[letter], prefix)
  }

  own = series(@next_number, prefix)
  @next_number += 1
  rows = @rows(node, prefix, :find)
  @pages.append(@layout.paginate(own, rows))
  own.address
}

fn series(number: Size, prefix: [Char]) -> Series {
  Series { address: Address { area: :find, series: number }, title: capitalized(prefix) }
}

// A letter stays small if its capital is another letter's, or i and ı would both have the key I.
fn capitalized(prefix: [Char]) -> Text {
  capital = unicode.title_char(prefix[0])
  first = if unicode.fold_char(capital) == prefix[0] { capital } else { prefix[0] }
  "{first}{spell(prefix[1..])}"
}

fn spell(letters: [Char]) -> Text {
  var text = ""
  for letter in letters { text.push_char(letter) }
  text
}
