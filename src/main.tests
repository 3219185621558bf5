// The command line and the summary. The other tests that run main are in scenes/, by subject.
import server/scenarios { CommandResult, main_host, read_file, run_command }
import ./scenes/machine { tale_and_key, with_library }

test "a wrong command line exits with 2" with scenarios {
  with_library(tale_and_key(), () => {
    expect run_command(each("in", "in out --max-bytes 0", "in out --max-bytes big")).exit_code == 2
  })
}

test "a command line asks for pages or for an outline, and not both" with scenarios {
  with_library(tale_and_key(), () => {
    result = run_command(
      each(
        "in",
        "in --teachers staff",
        "in out --outline students",
        "in --outline teachers --teachers staff",
        "in --outline parents",
      )
    )
    expect result.exit_code == 2 and result.stdout == "" and result.stderr.contains("--outline")
  })
}

fn page_sizes(folder: Str) -> List<Int> {
  files = main_host().edit_disk((edit disk) => disk.files.entry_list())
  saved = files.filter(file => file.key.starts_with("{folder}/") and file.key.ends_with(".html"))
  saved.map(file => file.value.size)
}

fn largest_page(folder: Str) -> Int { page_sizes(folder).max() else panic("there's a front page") }

test "the summary gives the sizes of the pages that were saved" with scenarios {
  with_library(tale_and_key("ном ".repeat(40)), () => {
    result = run_command("in out")
    sizes = "{page_sizes("out").sum().with_commas()} bytes, largest {largest_page("out")}"
    expect result == CommandResult { stdout: "out: 1 book for students on 6 pages ({sizes})\n" }
  })
}

test "both editions keep to the limit that's given, or else to 16,000 bytes" with scenarios {
  (option, limit) = each(("", 16_000), (" --max-bytes 2000", 2000))
  with_library(tale_and_key("ном ".repeat(3000)), () => {
    expect run_command("in out --teachers staff{option}").exit_code == 0
    for folder in ["out", "staff"] { expect limit - 400 < largest_page(folder) <= limit }
  })
}

test "a limit that's too small is reported, and nothing is built" with scenarios {
  with_library(tale_and_key(), () => {
    result = run_command("in out --max-bytes 100")
    expect result.exit_code == 1
    expect result.stderr.starts_with("finding-pages: the page \"Үлгэр\" needs ")
    expect read_file("out/index.html") is none
  })
}
