// Saves an edition's pages in a folder, which appears whole or not at all.
import error
import file_trees
import io
import system
import ./audience { Audience }
import ./pages { Page }

pub data Totals { pages: Int = 0, bytes: Int = 0, largest: Int = 0 }

// This file says who the folder was built for, and then lists the pages. A name alone doesn't tell
// a page from someone's own file.
const stamp_name = "edition.txt"

fn stamp_heading(readers: Audience) -> Text { "finding-pages for {readers}\n" }

// File managers leave these in folders that they've shown.
const clutter: List<Text> = [".DS_Store", "Thumbs.db", "desktop.ini"]

pub data Refusal { message: Text }

// Fails unless the folder is missing, is empty, or has only an earlier build for the same readers.
pub fn check_replaceable(path: Path, readers: Audience) {
  if not io.exists(path) { return }

  folder = io.Folder.open_to_read(path)
  built = built_files(folder, readers)
  for entry in folder.walk("", _ => true) {
    if entry.stat.kind is :folder or is_clutter(entry.name) or built.has(entry.name) { continue }
    fail Refusal { message: "building here would delete {folder.name_of(entry.name)}" }
  }
}

// The files that the last build wrote in the folder. Fails if it wasn't for these readers.
fn built_files(folder: io.Folder, readers: Audience) -> Set<Text> {
  if not folder.exists(stamp_name) { return Set() }

  stamp = folder.read(stamp_name).utf8_lossy()
  listed = stamp.strip_prefix(stamp_heading(readers))
    else fail Refusal { message: "{folder.name} isn't empty, and wasn't built for {readers}" }
  if listed.is_empty() {
    fail Refusal {
      message: "{folder.name} has no list of its pages: move it away, and build again",
    }
  }

  var paths = Set<Text>()
  _ = paths.add(stamp_name)
  for path in listed.lines() { _ = paths.add(path) }
  paths
}

fn is_clutter(path: Str) -> Bool { clutter.any(name => path.split('/').last() == name) }

// `build` is given a function to call with the pages.
pub fn save<E>(
  folder: Path,
  readers: Audience,
  build: fn(fn([Page]) fails error.Error) fails E | error.Error,
) -> Totals {
  // A save only succeeds if the old folder passed the check.
  claim if succeeds { check_replaceable(folder, readers) returned _ }

  options = system.TreeOptions {
    max_total_bytes: Size.largest(),
    max_entries: Size.largest(),
    mode: 0o666,
    replace_target: true,
  }

  var totals = Totals {}
  file_trees.save_tree_with(folder, options, (edit tree) => {
    var stamp = stamp_heading(readers)
    build(series => {
      for page in series {
        tree.add_file(page.path, add => add(page.html.text()))
        stamp.add("{page.path}\n")
        totals.count(page)
      }
    })

    tree.add_file(stamp_name, add => add(stamp))

    // This comes last, to notice anything that was put in the folder during the build.
    check_replaceable(folder, readers)
  })

  totals
}

fn Totals.count(edit self, page: Page) {
  size = page.html.text().size
  @pages += 1
  @bytes += size
  @largest = max(@largest, size)
}
