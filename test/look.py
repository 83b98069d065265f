#!/usr/bin/env python3
"""Opens the built program's picture in Chromium, and checks where a guest's characters are drawn.

The other tests can only read the markup. This is skipped on a machine that has no Chromium.
"""
import html
import json
import os
import re
import shutil
import subprocess
import sys

# Gives the left and right of each character of each row of each text, in all frames at once.
MEASURE = """
document.querySelectorAll("animate[attributeName=display]").forEach(each => each.remove());
document.querySelectorAll("[display]").forEach(each => each.removeAttribute("display"));
const texts = [...document.querySelectorAll("text")].map(text => ({
  words: text.textContent,
  kind: text.getAttribute("class")
    ?? (text.closest(".standing") ? "standing" : text.closest("#landscape") ? "dock" : "heading"),
  rows: (text.children.length ? [...text.children] : [text]).map(row =>
    Array.from({ length: row.getNumberOfChars() }, (_, at) => {
      const box = row.getExtentOfChar(at);
      return [row.textContent[at], box.x, box.x + box.width];
    })),
}));
document.body.textContent = JSON.stringify(texts);
"""

# No two words that run the same way are side by side, so every row's words go the way of the whole.
FROM_THE_RIGHT = [
    "طار Accra أمس.",
    "«אחד» one שתים two שלוש three!",
    "(אחד) WWWWWWWW שתים MMMMMMMM שלוש!",
]
FROM_THE_LEFT = ["Accra أمس then.", "«one» אחד two שתים three שלוש!", "12 + 34 = 46?"]

# Each is a name, a habit, and a gist or a part.
KEYCAP = "7\ufe0f\u20e3"
EMOJI = [
    (KEYCAP * 6, KEYCAP * 20, f"Call {KEYCAP * 9} now"),
    ("☀️" * 5, "☀️" * 17, "☀️" * 10),
    ("🐐" * 12, "🐐" * 15, "🐐" * 26),
    ("©️" * 5, "🇬🇭👍🏽" * 8, f"שמש {'☀️' * 30}"),
]

# The left and right of the room for each kind of text.
ROOM = {
    "speech": (84, 380),
    "talk": (5, 1143),
    "news": (5, 1143),
    "heading": (200, 950),
    "name": (51, 174),
    "dock": (-58, 58),
    "standing": (91, 363),
}


def texts_about(name, habit, said):
    """The texts of a guest's replay, with `said` for her gist and parts on each topic."""
    with open("guests.txt", "w", encoding="utf-8") as file:
        print(f"guest {name}, who {habit}\nrest when jaw < 6", file=file)
        for topic, parts in [("weather", 3), ("roof", 4), ("mother", 5)]:
            print(f"answer {topic}:", " | ".join([said] * parts), file=file)

    command = [os.environ["PROGRAM"], "--guests=guests.txt", f"--follow={name}"]
    subprocess.run(command, check=True, stdout=subprocess.DEVNULL)
    with open("ferry.svg", encoding="utf-8") as picture, open("page.html", "w", encoding="utf-8") as page:
        page.write(f"<meta charset='utf-8'><body>{picture.read()}<script>{MEASURE}</script>")

    options = ["--headless", "--no-sandbox", "--user-data-dir=profile", "--window-size=1600,920"]
    command = ["chromium", *options, "--dump-dom", "page.html"]
    dump = subprocess.run(command, check=True, capture_output=True, encoding="utf-8", timeout=120)
    return json.loads(html.unescape(re.search("<body>(.*)</body>", dump.stdout, re.DOTALL)[1]))


def check_order(text, is_from_the_right):
    """On each row, the words and then any closing mark follow each other in this direction."""
    for row in text["rows"]:
        line = "".join(character for character, _, _ in row)
        places = [row[word.start()][1] for word in re.finditer(r"\w+|[.!?]$", line)]
        assert places == sorted(places, reverse=is_from_the_right), line


def check_directions(said):
    texts = texts_about("أمل", said, said)
    hers = [text for text in texts if text["words"] == said]
    assert {text["kind"] for text in hers} == {"speech", "talk", "standing"}
    for text in hers:
        check_order(text, said in FROM_THE_RIGHT)

    # Her habit begins where the others do, right after her portrait.
    [habit] = [text for text in hers if text["kind"] == "standing"]
    assert abs(min(left for _, left, _ in habit["rows"][0]) - 91) < 1

    sentences = [text for text in texts if "أمل" in text["words"] and " " in text["words"]]
    assert any(text["words"].startswith("أمل") for text in sentences)
    for text in sentences:
        check_order(text, False)


def check_widths(name, habit, said):
    texts = texts_about(name, habit, said)
    hers = [text for text in texts if text["words"] in (habit, said) or name in text["words"]]
    assert {text["kind"] for text in hers} == set(ROOM)
    for text in hers:
        least, most = ROOM[text["kind"]]
        for row in text["rows"]:
            assert all(least - 0.5 < left and right < most for _, left, right in row), text["words"]


if not shutil.which("chromium"):
    with open(os.environ["SKIP_FILE"], "w") as reason:
        reason.write("there's no Chromium")
    sys.exit()

for said in FROM_THE_LEFT + FROM_THE_RIGHT:
    check_directions(said)
for name, habit, said in EMOJI:
    check_widths(name, habit, said)
