// Saves an edition's pages in a folder, which appears whole or not at all.
import error
import file_trees
import io
import system
import ./address
import ./audience { Audience }
import ./pages { Page }

pub data Totals { pages: Int = 0, bytes: Int = 0, largest: Int = 0 }

// This file says that the folder was built by this program, and for whom.
const stamp_name = "edition.txt"

fn stamp(readers: Audience) -> Text { "finding-pages for {readers}\n" }

// File managers leave these in folders that they've shown.
const clutter: List<Text> = [".DS_Store", "Thumbs.db", "desktop.ini"]

pub data Refusal { message: Text }

// Fails unless the folder is missing, is empty, or has only an earlier build for the same readers.
pub fn check_replaceable(path: Path, readers: Audience) {
  if not io.exists(path) { return }

  folder = io.Folder.open_to_read(path)
  files = folder
    .walk("", _ => true)
    .filter(entry => entry.stat.kind is not :folder and not is_clutter(entry.name))
  if files.is_empty() { return }

  for file in files {
    if file.name != stamp_name and not address.is_page_path(file.name) {
      fail Refusal { message: "building here would delete {folder.name_of(file.name)}" }
    }
  }

  if not folder.exists(stamp_name) or folder.read(stamp_name) != stamp(readers).bytes {
    fail Refusal { message: "{folder.name} isn't empty, and wasn't built for {readers}" }
  }
}

fn is_clutter(path: Str) -> Bool { clutter.any(name => path.split('/').last() == name) }

// `build` is given a function to call with the pages.
pub fn save<E>(
  folder: Path,
  readers: Audience,
  build: fn(fn([Page]) fails error.Error) fails E | error.Error,
) -> Totals {
  // A save only succeeds if the old folder passed the check.
  claim if succeeds { check_replaceable(folder, readers) returned _ }

  options = system.TreeOptions {
    max_total_bytes: Size.largest(),
    max_entries: Size.largest(),
    mode: 0o666,
    replace_target: true,
  }

  var totals = Totals {}
  file_trees.save_tree_with(folder, options, (edit tree) => {
    tree.add_file(stamp_name, add => add(stamp(readers)))
    build(series => {
      for page in series {
        tree.add_file(page.path, add => add(page.html.text()))
        totals.count(page)
      }
    })

    // This comes last, to notice anything that was put in the folder during the build.
    check_replaceable(folder, readers)
  })

  totals
}

fn Totals.count(edit self, page: Page) {
  size = page.html.text().size
  @pages += 1
  @bytes += size
  @largest = max(@largest, size)
}
