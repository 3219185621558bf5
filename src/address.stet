// Where each page is kept. Names are numbers, because old phones mangle Cyrillic file names.

// A series is a run of pages that continue one another, such as a book.
pub data Address { section: Section, series: Size }

// A folder on a memory card can only hold some 20,000 files, and is slow long before that.
pub table Section | series_per_folder: Int {
  front           | 1
  shelves         | 100
  books           | 1
  find            | 100
  words           | 100
}

pub const front = Address { section: :front, series: 0 }

// The path of one of the series' pages, which are counted from 1.
pub fn Address.path(self, page: Int) -> Text {
  if @section is :front {
    return if page == 1 { "index.html" } else { "index-{page}.html" }
  }

  "{@section.name}/{@series / @section.series_per_folder}/{@series}-{page}.html"
}

// Links are relative, so that the folder works wherever it's copied.
pub fn Address.link_from(self, source: Section, page: Int = 1) -> Text {
  if source is :front { @path(page) } else { "../../{@path(page)}" }
}

const not_digits = ascii_set_where(byte => not byte.is_digit())

// Whether a build could have given a page this path.
pub fn is_page_path(path: Str) -> Bool {
  match path.split_in(not_digits).filter_map(part => part.to_int()) {
    [] => path == front.path(1)
    [page] => path == front.path(page)
    [_, number, page] => Size.of(number) is some(series)
      and Section.all.any(section => path == Address { section, series }.path(page))
    else => false
  }
}

test "a page's path is recognized" (at: Address, page: u8) { expect is_page_path(at.path(page)) }

expect not is_page_path("books/1/notes.html")
expect front.link_from(:words) == "../../index.html"
expect front.link_from(:front, page: 2) == "index-2.html"
expect Address { section: :words, series: 1234 }.link_from(:front) == "words/12/1234-1.html"
