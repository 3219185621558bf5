import cli
import error
import file_trees
import io
import system
import ./audience { Audience }
import ./edition { Edition }
import ./library { BadFile, Library }
import ./outline
import ./output { Refusal }
import ./pages { Layout, TooLarge }
import ./site

type ByteLimit = Int where 1 <= it <= Size.largest()

// Builds small linked pages for browsing a school's books and looking up words. LIBRARY is a folder
// with books.csv, alphabet.txt, forms.csv and the texts. The students' pages go in the folder OUT.
data Options {
  library: cli.File,
  out: cli.File?,
  max_bytes: ByteLimit = 16_000,  // the size that no page may exceed
  teachers: cli.File?,  // also build the teachers' pages, which have everything, in this folder
  outline: Audience?,  // build nothing, and print this edition's books, chapters and lessons
}
  where out is not none or outline is not none, "give either OUT or --outline",
    outline is none or (out is none and teachers is none),
    "--outline can't go with OUT or --teachers"

Options is cli.Cli {
  library as "LIBRARY", out as "OUT", teachers as "--teachers FOLDER", outline as "--outline"
}

fn run(options: Options) {
  // Every page, in either edition, is measured against the limit that was asked for.
  claim before Layout.paginate(layout, _, _) { layout.max_bytes == options.max_bytes }

  // The teachers' edition only goes to the folder that was named for it.
  claim before publish(_, readers, folder, _) {
    match readers {
      :students => options.out is some(named) and folder == named.path()
      :teachers => options.teachers is some(named) and folder == named.path()
    }
  }

  claim never uses files except [files.read, publish]

  // An outline writes no files.
  claim if options.outline is not none { publish never called }

  if options.outline is some(readers) { return print_outline(options.library.path(), readers) }

  out = options.out else panic("Options has OUT unless it has --outline")
  output.check_replaceable(out.path(), :students)
  if options.teachers is some(folder) {
    check_apart(out.path(), folder.path())
    output.check_replaceable(folder.path(), :teachers)
  }

  source = library.read(options.library.path())
  publish(source, :students, out.path(), options.max_bytes)
  if options.teachers is some(folder) {
    // Until the students' folder exists, a link to it or its name in another case looks separate.
    check_apart(out.path(), folder.path())
    publish(source, :teachers, folder.path(), options.max_bytes)
  }
}

fn print_outline(folder: Path, readers: Audience) {
  for line in outline.lines(Edition(library.read(folder).books, readers)) { Console.print(line) }
}

// Copying the students' folder to a card mustn't bring the teachers' pages along.
fn check_apart(students: Path, teachers: Path) {
  if io.is_within(teachers, students) or io.is_within(students, teachers) {
    fail Refusal { message: "the students' and teachers' folders can't overlap" }
  }
}

fn publish(source: Library, readers: Audience, folder: Path, max_bytes: Size) {
  claim before output.save(target, stamped, _) { target == folder and stamped == readers }
  claim before site.build(shown, _, _, _, _) { shown.readers == readers }
  claim never uses files except [output.save]

  // The old folder is checked after the last page is written.
  claim before file_trees.TreeWriter.add_file(_, _, _, _) { output.check_replaceable never called }

  visible = Edition(source.books, readers)
  totals = output.save(
    folder,
    readers,
    save => site.build(visible, source.alphabet, source.forms, max_bytes, save),
  ) catch error.Error(e) {
    fail Refusal { message: "can't save the pages in {folder}: {e}" }
  }

  books = visible.books.size.with_noun("book", "books")
  page_count = totals.pages.with_noun("page", "pages")
  sizes = "{totals.bytes.with_commas()} bytes, largest {totals.largest.with_commas()}"
  Console.print("{folder}: {books} for {readers} on {page_count} ({sizes})")
}

pub fn main() -> u8 {
  options = cli.read<Options>("finding-pages") catch e { return cli.report(e) }
  run(options) catch failure {
    message: Text = match failure {
      BadFile(bad) => "{bad.path}, line {bad.mistake.line}: {bad.mistake.message}"
      TooLarge(page) => too_large_message(page, options.max_bytes)
      Refusal(refusal) => refusal.message
      io.Error(e) => "{e}"
    }

    return io.report(1, "finding-pages: {system.unquoted_line(message)}")
  }

  0
}

fn too_large_message(page: TooLarge, max_bytes: Size) -> Text {
  "the page \"{page.title.first_chars(60)}\" needs {page.bytes} bytes, but --max-bytes is {max_bytes}"
}
