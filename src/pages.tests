const book = Series { address: Address { area: :books, series: 7 }, title: "Нар & <сар>" }

fn row_of(size: Int) -> Html { "<p>{"x".repeat(size)}</p>" }

test "rows that each fit are all laid out within the limit" (sizes: List<u8>, spare: u8) {
  layout = Layout { readers: :teachers, max_bytes: 1200 + Int(spare) }
  pages = layout.paginate(book, sizes.map(size => row_of(size)))
  expect pages.all(page => page.html.text().size <= layout.max_bytes)
  expect pages.sum(page => page.row_count) == sizes.size
}

test "each page links to its neighbors and to the front page" {
  layout = Layout { readers: :students, max_bytes: 2000 }
  pages = layout.paginate(book, List.filled(5, row_of(500)))
  expect pages.map(page => "{page.path} {page.row_count}")
    == ["books/7/7-1.html 2", "books/7/7-2.html 2", "books/7/7-3.html 1"]
  for page in pages {
    expect page.html.text().contains("href='../../index.html'")
    expect page.html.text().contains("<h1>Нар &amp; &lt;сар&gt;</h1>")
  }

  linked = pages.map(page => [0, 1, 2, 3, 4].filter(n => page.html.text().contains("7-{n}.html")))
  expect "{linked}" == "[[2], [1, 3], [2]]"
}

test "a page may be exactly as large as the limit, and no larger" {
  size =
    size_of(Layout { readers: :students, max_bytes: 9999 }.paginate(book, [row_of(900)])[0].html)
  expect Layout { readers: :students, max_bytes: size }.paginate(book, [row_of(900)]).size == 1
  expect Layout { readers: :students, max_bytes: size }.paginate(book, [
    row_of(901),
  ]) fails TooLarge { .. }
}

expect Layout { readers: :students, max_bytes: 2000 }.paginate(book, []).size == 1
