import ./fixtures

fn divided(text: Str) -> Text {
  book = fixtures.book("Ном", text)
  paragraphs = book.paragraphs
  divide(paragraphs)
    .map(section => "{section.chapter else ""}/{section.name} {section.start}..{section.end}")
    .join(", ")
}

expect divided("") == ""
expect divided("ус\n#5") == ""
expect divided("ус\nгал\n# А\nус") == "/Эхлэл 0..2, /А 2..4"
expect divided(" \n\n# А") == "/А 0..1"

test "a lesson belongs to the last chapter before it, if there is one" {
  expect divided("## а\n# Б\n## в\nус\n## г\n# Д\n## е")
    == "/а 0..1, /Б 1..2, Б/в 2..4, Б/г 4..5, /Д 5..6, Д/е 6..7"
}
