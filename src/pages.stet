// Lays rows of HTML out on pages that keep within the byte limit.
import markup
import ./address { Address }
import ./audience { Audience }
import ./labels

const head: Html = embed "head.html"

pub data Layout { readers: Audience, max_bytes: Size }

// If a series has `contents`, each of its pages links to them.
pub data Series { address: Address, title: Text, contents: Address? = none }

// Only `paginate` makes one, so every page that's saved has been measured.
pub type Page { pub readonly path: Text, pub readonly html: Html, pub readonly row_count: Size }

// Something that can't be divided, such as a title, doesn't fit on a page.
pub data TooLarge { title: Text, bytes: Int }

pub fn size_of(html: Html) -> Size { html.text().size }

// Puts the rows on as many linked pages as they need.
pub fn Layout.paginate(self, series: Series, rows: [Html]) -> List<Page> {
  claim if succeeds {
    every page in result { page.html.text().size <= @max_bytes }
  }

  // No row is dropped to make the pages fit, and the page that links lead to is always made.
  claim if succeeds {
    result.sum(page => page.row_count) == rows.size and not result.is_empty()
  }

  runs = pack(rows, @room(series))
  var pages = List<Page>()
  for index, run in runs {
    invariant pages.sum(page => page.row_count) == runs[..index].flat_map(done => done).size

    html = @render(series, run, pager(series.address, index + 1, runs.size))
    if size_of(html) > @max_bytes { fail TooLarge { title: series.title, bytes: size_of(html) } }
    pages.push(Page { path: series.address.path(index + 1), html, row_count: run.size })
  }

  pages
}

// The bytes that are left for rows on any page of the series. The number of pages depends on this,
// so it allows for the longest page numbers that there could be.
pub fn Layout.room(self, series: Series) -> Int {
  widest_pager = pager(series.address, Size.largest() - 1, Size.largest())
  @max_bytes - size_of(@render(series, [], widest_pager))
}

// Divides the rows into runs of at most `room` bytes. A row that's larger gets a run to itself.
fn pack(rows: [Html], room: Int) -> List<List<Html>> {
  claim identical(result.flat_map(run => run), rows) and not result.is_empty()
  claim every run in result { run.size <= 1 or run.sum(row => row.text().size) <= room }

  var runs = List<List<Html>>(), current = List<Html>(), used = 0
  for row in rows {
    invariant used == current.sum(each => each.text().size)

    if not current.is_empty() and used + size_of(row) > room {
      runs.push(replace(edit current, []))
      used = 0
    }

    current.push(row)
    used += size_of(row)
  }

  runs.push(current)
  runs
}

fn Layout.render(self, series: Series, rows: [Html], footer: Html) -> Html {
  home = address.front.link_from(series.address.area)
  contents_link: Html = if series.contents is some(contents) {
    " · <a href='{contents.link_from(series.address.area)}'>{labels.contents}</a>"
  } else {
    ""
  }

  home_link: Html = if series.address == address.front {
    ""
  } else {
    "<p><a href='{home}'>{labels.library}</a>{contents_link}</p>"
  }

  warning: Html = if @readers is :teachers { "<p><b>{labels.teachers_only}</b></p>" } else { "" }
  """
    <!doctype html><html lang="mn"><head>{head}<title>{series.title}</title></head>
    <body>{warning}{home_link}<h1>{series.title}</h1>
    {rows}{footer}</body></html>
    """
}

fn pager(at: Address, page: Int, page_count: Int) -> Html {
  if page_count == 1 { return "" }

  previous: Html = if page > 1 { key(at.link_from(at.area, page - 1), labels.previous) } else { "" }

  next: Html = if page < page_count {
    key(at.link_from(at.area, page + 1), labels.next)
  } else {
    ""
  }

  "<hr><div>{previous}{page}/{page_count} {next}</div>"
}

// A link with enough space around it for a thumb.
pub fn key(link: Str, label: Str) -> Html { "<a class='key' href='{link}'>{label}</a>\n" }

// The style isn't in head.html, where every page would have to carry it.
pub fn indented_row(content: Html) -> Html { "<p style='margin-left:1.5em'>{content}</p>\n" }
