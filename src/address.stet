// Where each page is kept. Names are numbers, because old phones mangle Cyrillic file names.

// A series is a run of pages that continue one another, such as a book.
pub data Address { area: Area, series: Size }

// A folder on a memory card can only hold some 20,000 files, and is slow long before that.
pub table Area | series_per_folder: Int {
  front        | 1
  shelves      | 100
  contents     | 100
  books        | 1
  find         | 100
  words        | 100
}

pub const front = Address { area: :front, series: 0 }

// The path of one of the series' pages, which are counted from 1.
pub fn Address.path(self, page: Int) -> Text {
  if @area is :front {
    return if page == 1 { "index.html" } else { "index-{page}.html" }
  }

  "{@area.name}/{@series / @area.series_per_folder}/{@series}-{page}.html"
}

// Links are relative, so that the folder works wherever it's copied.
pub fn Address.link_from(self, source: Area, page: Int = 1) -> Text {
  if source is :front { @path(page) } else { "../../{@path(page)}" }
}

expect front.link_from(:words) == "../../index.html"
expect front.link_from(:front, page: 2) == "index-2.html"
expect Address { area: :words, series: 1234 }.link_from(:front) == "words/12/1234-1.html"
