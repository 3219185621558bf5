import ./fixtures

test "long contents take several pages, and lead to each section once" {
  layout = Layout { readers: :students, max_bytes: 2000 }
  book = fixtures.book("Ном", "## Ус\nгал\n".repeat(50))
  (_, page_map) = reading.lay_out(layout, 0, book)
  address = page_map.contents else panic("the book has headings")
  laid_out = lay_out(layout, address, "Ном", sections.divide(book.paragraphs), page_map)
  all_html = laid_out.map(page => page.html.text()).join("")
  expect laid_out.size > 1
  expect all_html.split_text("#p")[1..].filter_map(rest => rest.cut('\'').0.to_int())
    == List.filled_by(50, at => 2 * at)
}
