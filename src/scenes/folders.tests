// Which folders a build may replace, and what's left in them if it fails.
import file_details
import sim
import server/scenarios {
  CommandResult, check_all_or_nothing, check_concurrent, main_host, read_file, remove_file,
  run_command, write_file,
}
import ../address { Address }
import ./machine { file_has, refusal, tale_and_key, with_library }

test "a folder that can't be saved is named" with scenarios {
  with_library(tale_and_key(), () => {
    expect run_command("in card/out")
      == refusal("can't save the pages in card/out: no such file or folder")
  })
}

test "the teachers' pages can't be put in the students' folder" with scenarios {
  with_library(tale_and_key(), () => {
    for folders in ["out --teachers ./out", "out --teachers out/staff", "out/a --teachers out"] {
      expect run_command("in {folders}")
        == refusal("the students' and teachers' folders can't overlap")
    }

    expect run_command("in out").exit_code == 0
    expect run_command("in staff --teachers out")
      == refusal("out isn't empty, and wasn't built for teachers")
    expect read_file("staff/index.html") is none
  })
}

test "a link can't put the teachers' pages in a students' folder that isn't there yet"
    with scenarios {
  with_library(tale_and_key(), () => {
    main_host().run_function(() => file_details.make_symlink("out", "card"))
    result = run_command("in out --teachers card/staff")
    expect CommandResult { ..result, stdout: "" }
      == refusal("the students' and teachers' folders can't overlap")
    expect read_file("out/staff/index.html") is none
  })
}

test "a name in another case can't put the teachers' pages in the students' folder" with scenarios {
  with_library(tale_and_key(), () => {
    main_host().edit_disk((edit disk) => disk.ignores_case = true)
    result = run_command("in out --teachers OUT/staff")
    expect CommandResult { ..result, stdout: "" }
      == refusal("the students' and teachers' folders can't overlap")
    expect read_file("out/staff/index.html") is none
  })
}

test "the two editions' folders can't be swapped" with scenarios {
  with_library(tale_and_key(), () => {
    expect run_command("in out --teachers staff").exit_code == 0
    expect run_command("in staff --teachers out")
      == refusal("staff isn't empty, and wasn't built for students")
  })
}

test "a book that's marked for teachers later leaves no page behind" with scenarios {
  with_library(tale_and_key(), () => {
    expect run_command("in out").exit_code == 0
    write_file("out/books/.DS_Store", "")
    write_file("in/books.csv", tale_and_key().catalog().replace("students", "teachers"))
    expect run_command("in out").stdout.starts_with("out: 0 books for students on 1 page ")
    for area in ["books", "words", "find", "shelves"] {
      expect read_file("out/{area}/0/0-1.html") is none
    }
  })
}

test "a folder with nothing but a file manager's clutter can be built in" with scenarios {
  with_library(tale_and_key(), () => {
    write_file("out/{each(".DS_Store", "Thumbs.db", "desktop.ini")}", "")
    expect run_command("in out").exit_code == 0
  })
}

test "a folder with someone's own files is left alone" with scenarios {
  with_library(tale_and_key(), () => {
    expect run_command("in in") == refusal("building here would delete in/a.txt")

    write_file("site/index.html", "mine")
    expect run_command("in site") == refusal("building here would delete site/index.html")
    expect read_file("site/index.html") == "mine"

    expect run_command("in out").exit_code == 0
    write_file("out/books/0/notes.html", "mine")
    expect run_command("in out") == refusal("building here would delete out/books/0/notes.html")
    expect read_file("out/books/0/notes.html") == "mine"
  })
}

// Puts a file in the old pages' folder, unless the new front page, which is made last, is written.
fn add_notes_while_building() -> Bool {
  paths = main_host().edit_disk((edit disk) => disk.files.keys())
  if paths.any(path => path.ends_with("/index.html") and file_has(path, ">У</a>")) { return false }
  write_file("out/notes.txt", "mine")
  true
}

test "a file that's put in the folder while the pages are made is left alone" with scenarios {
  with_library(tale_and_key(), () => {
    expect run_command("in out").exit_code == 0
    write_file("in/a.txt", "ус")
    var operation = 1
    loop {
      (result, was_added) = sim.pause_at_file_operation(
        operation,
        1m,
        () => run_command("in out"),
        _ => add_notes_while_building(),
      )

      if was_added == false { break }
      expect result == refusal("building here would delete out/notes.txt")
      expect read_file("out/notes.txt") == "mine"
      expect file_has("out/books/0/0-1.html", "Номын ном")
      remove_file("out/notes.txt")
      operation += 1
    }

    expect file_has("out/books/0/0-1.html", "ус")
  })
}

test "a file whose name is nearly a page's is left alone" with scenarios {
  with_library(tale_and_key(), () => {
    expect run_command("in out").exit_code == 0
    name = each(
      "index.htm",
      "index-1.html",
      "index-02.html",
      "old/index.html",
      "books/0/0-1.html.bak",
      "books/0/0-1 2.html",
      "books/1/0-1.html",
      "notes/0/0-1.html",
      "books/edition.txt",
      "my Thumbs.db",
      "Thumbs.db/notes.txt",
    )

    write_file("out/{name}", "mine")
    expect run_command("in out") == refusal("building here would delete out/{name}")
    expect read_file("out/{name}") == "mine"
  })
}

test "an edited copy of the front page is left alone" with scenarios {
  with_library(tale_and_key(), () => {
    expect run_command("in out").exit_code == 0
    front = read_file("out/index.html") else panic("it was built")
    edited = front.replace("Номын сан", "Шинэ номууд")
    write_file("out/index-2027.html", edited)
    expect run_command("in out") == refusal("building here would delete out/index-2027.html")
    expect read_file("out/index-2027.html") == edited
  })
}

test "a file that the last build didn't write is left alone, even with a page's name" (
  at: Address,
  page: u8,
) with scenarios {
  with_library(tale_and_key(), () => {
    expect run_command("in out --teachers staff").exit_code == 0
    path = "{each("out", "staff")}/{at.path(page)}"
    was_built = read_file(path) is not none
    write_file(path, "mine")
    result = run_command("in out --teachers staff")
    if was_built {
      expect result.exit_code == 0
    } else {
      expect result == refusal("building here would delete {path}")
      expect read_file(path) == "mine"
    }
  })
}

test "a folder whose list of pages is missing or cut short is left alone" with scenarios {
  with_library(tale_and_key(), () => {
    expect run_command("in out").exit_code == 0
    (stamp, message) = each(
      ("", "out isn't empty, and wasn't built for students"),
      (
        "finding-pages for students\n",
        "out has no list of its pages: move it away, and build again",
      ),
      ("finding-pages for students\nbooks/0", "building here would delete out/books/0/0-1.html"),
    )

    write_file("out/edition.txt", stamp)
    expect run_command("in out") == refusal(message)
    expect file_has("out/books/0/0-1.html", "Номын ном")
  })
}

test "a build that can't keep to the limit leaves the last pages" with scenarios {
  with_library(tale_and_key(), () => {
    expect run_command("in out").exit_code == 0
    write_file("in/a.txt", "н".repeat(2000))
    expect run_command("in out --max-bytes 2000").exit_code == 1
    expect file_has("out/books/0/0-1.html", "Номын ном")
  })
}

test "whatever fails, the pages are the old ones or the new ones" with scenarios {
  with_library(tale_and_key(), () => {
    expect run_command("in out").exit_code == 0
    write_file("in/a.txt", "ус")
    check_all_or_nothing("in out")
  })
}

test "two builds at once act as if one ran after the other" with scenarios {
  with_library(tale_and_key("ном ".repeat(200)), () => {
    check_concurrent("in out", "in out --max-bytes 2000", busy: ["busy"])
  })
}
