import tasks

fn built(entries: [Entry], max_bytes: Size) -> Lookup {
  links = List.filled_by(entries.size, at => "w{at}")
  build(Layout { readers: :students, max_bytes }, entries, links, Alphabet.parse("м н о ө у"))
}

test "every form is listed under its own first letter, in the alphabet's order" {
  found = built(
    [Entry { headword: "ус", forms: ["ус"] }, Entry { headword: "өвөл", forms: ["өвөл", "овол"] }],
    2000,
  )
  expect found.front_rows == [
    pages.key("find/0/0-1.html", "О"),
    pages.key("find/0/1-1.html", "Ө"),
    pages.key("find/0/2-1.html", "У"),
  ]
  expect found.pages[0].html.text().contains("<p><a href='w1'>овол</a> (өвөл)</p>")
  expect found.pages[1].html.text().contains("<p><a href='w1'>өвөл</a></p>")
}

test "a crowded letter leads straight to the prefix where its words differ" {
  forms = "абвгдежзиклмнопрстуфхцчшэюя".char_list().map(letter => "ном{letter}")
  found = built([Entry { headword: "ном", forms: forms + ["ном"] }], 1500)
  first = found.pages.first_where(page => page.path == "find/0/0-1.html") else panic("it's made")
  expect found.front_rows == [pages.key(first.path, "Н")]
  expect first.html.text().contains("<h1>Ном</h1>\n<p><a href='w0'>ном</a></p>")
  expect first.html.text().contains("href='../../find/0/1-1.html'>Номм</a>")
}

test "two letters that share a capital have different keys" {
  found = built(
    [Entry { headword: "ilk", forms: ["ilk"] }, Entry { headword: "ılık", forms: ["ılık"] }],
    2000,
  )
  expect found.front_rows == [pages.key("find/0/0-1.html", "I"), pages.key("find/0/1-1.html", "ı")]
}

test "words that share thousands of letters take little memory" {
  forms = "мноөу".char_list().map(letter => "{"м".repeat(3000)}{letter}")
  entries = [Entry { headword: "м", forms }]
  limits = tasks.Limits { memory: 16 << 20 }
  expect tasks.isolated(limits: limits, () => built(entries, 20_000).front_rows.size) == 1
}
