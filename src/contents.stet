// The pages that list a book's sections.
import markup
import ./address { Address }
import ./labels
import ./pages { Layout, Page, Series }
import ./reading { PageMap, Place }
import ./sections { Section }

pub fn lay_out(
  layout: Layout,
  address: Address,
  title: Str,
  listed: [Section],
  page_map: PageMap,
) -> List<Page> {
  // Each section has one row, after the heading's.
  claim if succeeds { result.sum(page => page.row_count) == 1 + listed.size }

  heading: Html = "<h2>{labels.contents}</h2>\n"
  rows = listed.map(section => row(section, page_map))
  layout.paginate(Series { address, title }, [heading] + rows)
}

fn row(section: Section, page_map: PageMap) -> Html {
  target = page_map.link_from(:contents, Place { paragraph: section.start, offset: 0 })
  link: Html = "<a href='{target}'>{section.name}</a>"
  if section.is_lesson() { pages.indented_row(link) } else { "<p>{link}</p>\n" }
}
