import html
import unicode
import ./audience { Audience }
import ./drafts { Word }
import ./fixtures
import ./scraping { between }
import ./words

test "a link to a place leads to the block that has it" {
  long = "{"ном ".repeat(400)}төгсгөл"
  layout = Layout { readers: :students, max_bytes: 2000 }
  (laid_out, page_map) = lay_out(layout, 3, fixtures.book("Ном", "эхлэл\n{long}"))

  expect page_map.link_from(:words, Place { paragraph: 0, offset: 0 })
    == "../../books/3/3-1.html#p0"
  expect laid_out[0].html.text()
    .contains("<small>Түүх · 5-р анги</small></p>\n<p id='p0'>эхлэл</p>")
  expect page_map.link_from(:words, Place { paragraph: 1, offset: long.size - 14 })
    == "../../books/3/3-4.html#p3"
  expect laid_out[3].html.text().contains("<p id='p3'>ном ")
  expect laid_out[3].html.text().contains("төгсгөл</p>")
}

// The text of each paragraph on a book's pages.
fn blocks_of(title: Str, text: Str, max_bytes: Size, readers: Audience = :students) -> List<Text> {
  book = fixtures.book(title, text, readers)
  (laid_out, _) = lay_out(Layout { readers, max_bytes }, 0, book)
  all_html = laid_out.map(page => page.html.text()).join("")
  between(all_html, "<p id=", "</p>").map(row => html.unescape(between(row, ">", "<")[0]))
}

test "a long paragraph with no plain spaces is cut between its words" {
  text = "сургууль{each("\u{a0}", "\t", ",")}".repeat(2000)
  expect Set.of(blocks_of("Ном", text, 16_000).flat_map(words.list)).keys() == ["сургууль"]
}

test "a title that leaves no room for a word is reported" {
  title = "Ерөнхий боловсролын сургуулийн тавдугаар ангийн сурах бичиг"
  expect blocks_of(title, "сургууль", 900) fails pages.TooLarge { .. }
}

test "a book's pages have its words whole, whatever is between them and whatever the limit" (
  drawn: List<Word>,
  gap: Char,
  spare: u8,
) {
  text = drawn.map(word => "{word.written()}{gap}").join("").repeat(5)
  blocks = blocks_of("Ном", text, 650 + Int(spare)) catch pages.TooLarge(_) { return }
  expect blocks.flat_map(words.list) == words.list(text)
}

test "a heading is shown as one, without its # signs" {
  layout = Layout { readers: :students, max_bytes: 2000 }
  (laid_out, _) = lay_out(layout, 0, fixtures.book("Ном", "# Ус & <гал>\n## Бороо\n#5"))
  expect laid_out[0].html.text()
    .contains("<h2 id='p0'>Ус &amp; &lt;гал&gt;</h2>\n<h3 id='p1'>Бороо</h3>\n<p id='p2'>#5</p>")
}

test "a heading that's too long for a page is reported, and not cut" {
  expect blocks_of("Ном", "# {"ус ".repeat(400)}", 2000) fails pages.TooLarge { .. }
}

// The limit that leaves this much room for a piece of the book Ном.
fn limit_for(room: Size, readers: Audience) -> Size {
  no_room = Layout { readers, max_bytes: 0 }.room(Series { address: address_of(0), title: "Ном" })
  room - no_room + pages.size_of(block_row(Size.largest(), ""))
}

table Item      | written: Str | for_students: Str | for_teachers: Str {
  word          | "ном,"       | "ном,"            | "ном,"
  unit          | "м+"         | "м+"              | "м+"
  digit         | "0"          | "0"               | "0"
  number        | "1234569"    | "1234569"         | "1234569"
  other_digit   | "²"          | "²"               | "²"
  escaped       | "&"          | "&"               | "&"
  underscores   | "_____"      | "_____"           | "_____"
  answer        | "[[=255]]"   | "<===>"           | "[255]"
  worded_answer | "[[=ус 1]]"  | "<===>"           | "[ус 1]"
  space         | " ;"         | " ;"              | " ;"
}

// A blank is spelled <===> here, to tell it from typed underscores.
fn may_cut(text: [Char], at: Size, room: Size) -> Bool {
  if text[at] is '=' | '>' { return false }
  if unicode.is_letter(text[at - 1]) and unicode.is_letter(text[at]) { return false }

  var start = at, end = at
  while text.get(start - 1) is some('0'..='9') { start -= 1 }
  while text.get(end) is some('0'..='9') { end += 1 }
  start == at or end == at or end - start > room
}

fn shown(text: [Char]) -> Text {
  text.map(char => "{char}").join("").replace("<", "_").replace("=", "_").replace(">", "_")
}

fn escaped_size(text: Str) -> Size { pages.size_of("{text}") }

// The rules for cuts, by trying every place.
fn plainly_cut(text: [Char], room: Size) -> List<Text> {
  var pieces = List<Text>(), start = 0
  while escaped_size(shown(text[start..])) > room {
    var ends = List<Size>()
    for end in start + 1..text.size {
      if escaped_size(shown(text[start..end])) > room { break }
      if may_cut(text, end, room) { ends.push(end) }
    }

    end = ends.last_where(at => text[at - 1] == ' ') else ends[ends.size - 1]
    pieces.push(shown(text[start..end]))
    start = end
  }

  pieces + [shown(text[start..])]
}

type Room = Int where 6 <= it <= 30

test "a piece ends as late as it can outside words, blanks and numbers" (
  items: List<Item>,
  room: Room,
) {
  readers = each(Audience.all)
  written = items.map(item => item.written).join("")
  seen = items.map(item => if readers is :students { item.for_students } else { item.for_teachers })

  // The other lines' answers are in the same passage.
  first: Text = if readers is :students { "_____" } else { "[1]" }
  expect blocks_of("Ном", "[[=1]]\n ;{written}\n[[=1]]", limit_for(room, readers), readers)
    == [first] + plainly_cut(";{seen.join("")}".char_list(), room) + [first]
}

test "a number is only cut if it's too long for any page" {
  expect blocks_of("Ном", "+1234567890", limit_for(10, :students)) == ["+", "1234567890"]
  expect blocks_of("Ном", "+12345678901", limit_for(10, :students)) == ["+123456789", "01"]
}

test "a blank that can't fit is reported, and not cut" {
  expect blocks_of("Ном", "[[=1]]", limit_for(5, :students)) == ["_____"]
  expect blocks_of("Ном", "[[=1]]", limit_for(4, :students)) fails TooLarge {
    title: "Ном",
    bytes: limit_for(5, :students),
  }
}
