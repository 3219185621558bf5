// Saves an edition's pages in a folder, which appears whole or not at all.
import error
import file_trees
import system
import ./pages { Page }

pub data Totals { pages: Int = 0, bytes: Int = 0, largest: Int = 0 }

// `build` is given a function to call with the pages.
pub fn save<E>(
  folder: Path,
  build: fn(fn([Page]) fails error.Error) fails E | error.Error,
) -> Totals {
  options = system.TreeOptions {
    max_total_bytes: Size.largest(),
    max_entries: Size.largest(),
    mode: 0o666,
  }

  var totals = Totals {}
  file_trees.save_tree_with(folder, options, (edit tree) => {
    build(series => {
      for page in series {
        tree.add_file(page.path, add => add(page.html.text()))
        totals.count(page)
      }
    })
  })

  totals
}

fn Totals.count(edit self, page: Page) {
  size = page.html.text().size
  @pages += 1
  @bytes += size
  @largest = max(@largest, size)
}
