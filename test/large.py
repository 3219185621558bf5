#!/usr/bin/env python3
"""Builds a made-up library with $PROGRAM, and follows every link on the real disk.

The optional argument is the number of books, each of about 200 KB. Every other one has headings,
and every third has an answer in each paragraph.
"""
import itertools
import os
import random
import re
import subprocess
import sys
from pathlib import Path

ALPHABET = "абвгдеёжзийклмноөпрстуүфхцчшщъыьэюя"
ENDINGS = ["ын", "ийн", "ууд", "аас", "тай", "д"]
MAX_BYTES = 16000


def write_library(book_count):
    """Returns the words that students should be able to find."""
    rng = random.Random(1)
    stems = ["".join(rng.choices(ALPHABET, k=rng.randint(3, 8))) for _ in range(30000)]
    forms = [stem + ending for stem in stems for ending in [""] + ENDINGS]
    weights = list(itertools.accumulate(1 / rank for rank in range(1, len(forms) + 1)))

    files = {
        "alphabet.txt": " ".join(ALPHABET),
        "forms.csv": "kind,form,base\n" + "".join(f"ending,{e},\n" for e in ENDINGS),
        "books.csv": "file,title,author,subjects,grades,audience\n"
        "key.txt,secret,secret,secret,1,teachers\n",
        "key.txt": "secret",
    }
    used = set()
    for book in range(book_count):
        words = rng.choices(forms, cum_weights=weights, k=13000)
        used.update(words)
        paragraphs = [" ".join(words[at : at + 50]) for at in range(0, len(words), 50)]
        if book % 3 == 2:
            paragraphs = [paragraph.replace(" ", " [[=secret]] ", 1) for paragraph in paragraphs]
        if book % 2 == 1:
            for at in range(1, len(paragraphs), 4):
                heading = ("# " if at % 20 == 1 else "## ") + " ".join(words[at : at + 3])
                paragraphs[at] = f"{heading}\n[[# secret]]\n{paragraphs[at]}"
        files[f"{book}.txt"] = ". [[secret]]\n".join(paragraphs)
        files["books.csv"] += f"{book}.txt,Ном {book},,Хичээл {book % 9},{book % 12 + 1},students\n"

    os.mkdir("library")
    for name, text in files.items():
        Path("library", name).write_text(text, encoding="utf-8")
    return used


def crawl(folder):
    """Returns the pages that links lead to, and the words that the prefix pages list."""
    reached, waiting, listed = {"index.html"}, ["index.html"], []
    while waiting:
        path = waiting.pop()
        data = Path(folder, path).read_bytes()
        assert len(data) <= MAX_BYTES, f"{folder}/{path} is too large"
        assert folder == "staff" or b"secret" not in data, f"{path} has teachers' material"
        assert not re.search(rb"<q>[^\n]*[][_]", data), f"{path} quotes a blank or a bracket"
        for target, label in re.findall(r"href='(?:\.\./\.\./)?([^'#]*)[^>]*>([^<]*)", data.decode()):
            if path.startswith("find/") and target.startswith("words/"):
                listed.append(label)
            if target not in reached:
                reached.add(target)
                waiting.append(target)
    return reached, listed


def count_in_books(folder, text):
    return sum(page.read_bytes().count(text) for page in Path(folder, "books").rglob("*.html"))


used = write_library(int(sys.argv[1]) if len(sys.argv) > 1 else 40)
subprocess.run([os.environ["PROGRAM"], "library", "out", "--teachers", "staff"], check=True)
for folder, words in [("out", used), ("staff", used | {"secret"})]:
    reached, listed = crawl(folder)
    assert sorted(listed) == sorted(words), "each word should be listed exactly once"
    assert reached == {page.relative_to(folder).as_posix() for page in Path(folder).rglob("*.html")}
assert "secret" in Path("staff/index.html").read_text(encoding="utf-8")
answers = sum(text.read_bytes().count(b"[[=") for text in Path("library").iterdir())
assert count_in_books("out", b" _____ ") == count_in_books("staff", b" [secret] ") == answers
