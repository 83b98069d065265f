#!/usr/bin/env python3
"""Runs the built program, and referees the SVG that it saves, from only what the picture shows.

The ferry's course is worked out again from the drawn currents and the drawn poses, and has to be
the drawn course. A guest has to be seen to follow her lines and to give her own answers. Seeds can
be given as arguments, in place of the usual ones.
"""
import math
import operator
import os
import re
import subprocess
import sys
from xml.etree import ElementTree

OPENING_FRAMES = 2
BANKS = {"north": -1, "south": 1}
ANSWER_BEATS = {
    "Will it rain, do you think?": 2,
    "Did you get your roof seen to?": 3,
    "And how is your mother?": 4,
}
TOPICS = dict(zip(["weather", "roof", "mother"], ANSWER_BEATS))
RELATIONS = {"<": operator.lt, "=": operator.eq, ">": operator.gt}
GUESTS = {
    "Adjoa": [
        "ask mother when to-go < 1600 and rival-jaw > 5",
        "pull when owed > 0",
        "rest when jaw < 8",
    ],
    "<Adébísí>&'": ["ask roof when beat > 9", "rest when owed = 1", "ask weather when lead > 200"],
    "Oluwafunmike": [
        "ask mother when current > 100 and lead < -50",
        "ask weather when current < -299",
        "rest when jaw = 0",
    ],
    "Nkechi": ["pull when to-go > 12300 and beat < 20", "rest"],
}
# Each is a gist and then the parts that she says.
ANSWERS = {
    "Adjoa": {
        "roof": ["The roof has left.", "It was a good roof.", "W" * 34, "We have the sky now."],
        "mother": ["She is <mayor> &  well.", "One.", "Two:  #2.", "</text>", "力" * 34],
    },
    "<Adébísí>&'": {
        "weather": ["Ọ̀" * 34, "MY MOTHER WOULD MOW WHOLE MEADOWS!", "It's \"fine\" &amp; dry."],
        "roof": ["She has two roofs.", "I have two.", "One is for best.", "It stays indoors."],
    },
    "Nkechi": {"weather": ["Nkechi blames the moon.", "It is the moon.", "I have written to it."]},
}


def by_id(root, name):
    return root.find(f".//*[@id='{name}']")


def text_of(element):
    return "".join(element.itertext())


def shown_in(element, frame):
    """Yields the elements below this one that can be seen during a frame."""
    for child in element:
        switch = child.find("{*}animate[@attributeName='display']")
        if switch is None or switch.get("values").split(";")[frame] == "inline":
            yield child
            yield from shown_in(child, frame)


def texts(elements, name):
    return [text_of(each) for each in elements if each.get("class") == name]


def track(root, name, axis):
    """A group's offset in centimeters, at the start of each frame and at the end of the last."""
    values = by_id(root, name).find(".//{*}animateTransform").get("values").split(";")
    return [round(5 * float(value.split()[axis])) for value in values[::4]]


def cross_current(root, reach):
    degrees = float(re.findall(r"[-\d.]+", by_id(root, f"reach-{reach}").get("patternTransform"))[0])
    return round(-60 * math.tan(math.radians(degrees)))


def watch_woman(root, bank, frames):
    """Her pose and her words in each frame."""
    seen = []
    for frame in range(frames):
        shown = list(shown_in(by_id(root, bank), frame))
        classes = {each.get("class") for each in shown}
        [pose] = classes & {"pulling", "resting", "asking", "answering", "flexing"}
        [grip] = classes & {"taut", "slack", "dropped"}
        words = texts(shown, "speech")
        assert (grip == "taut") == (pose == "pulling")
        assert len(words) == (pose in ("asking", "answering"))
        assert not words or grip == "dropped", "she talks with the rope in her teeth"
        seen.append((pose, words))
    return seen


def check_manners(asker, rival):
    questions = [(at, words[0]) for at, (pose, words) in enumerate(asker) if pose == "asking"]
    assert len({question for _, question in questions}) == len(questions), "a question is repeated"
    owed = [at + 1 + part for at, question in questions for part in range(ANSWER_BEATS[question])]
    assert owed == [at for at, (pose, _) in enumerate(rival) if pose == "answering"]


def check_answers(root, name, seen, rival_seen):
    """She says all of her own answer when she's asked for it, and no part of one at other times."""
    own = {TOPICS[topic]: parts for topic, parts in ANSWERS.get(name, {}).items()}
    due = {}
    for at, (pose, words) in enumerate(rival_seen):
        if pose == "asking" and words[0] in own:
            gist, *parts = own[words[0]]
            due.update(enumerate(parts, at + 1))
            for frame in range(at + 1, at + 1 + len(parts)):
                talk = texts(shown_in(by_id(root, "captions"), frame), "talk")
                assert (talk == [gist]) == (frame > at + 1 and rival_seen[frame][0] != "answering")

    written = {part for her in ANSWERS.values() for parts in her.values() for part in parts}
    assert due == {at: words[0] for at, (_, words) in enumerate(seen) if written & set(words)}


def check_guest(lines, measures, seen, rival_seen, at):
    """Checks what a guest is seen to do in one frame against her lines."""
    if seen[at][0] == "answering":
        return
    poses = [pose for pose, _ in rival_seen[at:]]
    owed = next(ahead for ahead, pose in enumerate(poses) if pose != "answering")
    asked = [words[0] for pose, words in seen[:at] if pose == "asking"]
    measures = {**measures, "owed": owed}
    expected = ("pulling", [])
    for line in lines:
        act, _, condition = line.partition(" when ")
        tests = [test.split() for test in condition.split(" and ") if test]
        question = TOPICS.get(act.removeprefix("ask "))
        if question and (owed or question in asked):
            continue
        if all(RELATIONS[sign](measures[name], int(number)) for name, sign, number in tests):
            expected = ("asking", [question]) if question else (act + "ing", [])
            break
    assert seen[at] == expected, (lines, measures)


def tow(currents, women, names):
    """The ferry's position after each beat, until it reaches the dock."""
    x = y = speed_x = speed_y = 0
    jaws = dict.fromkeys(BANKS, 12)
    course = []
    while x < 12000 and len(course) < 72:
        current = currents[max(x, 0) // 1500] if abs(y) <= 600 else -math.copysign(300, y)
        next_x = speed_x + int((-60 - speed_x) / 5)
        next_y = speed_y + int((current - speed_y) / 5)
        for bank, rival in [("north", "south"), ("south", "north")]:
            if names[bank] in GUESTS:
                measures = {
                    "beat": len(course),
                    "jaw": jaws[bank],
                    "rival-jaw": jaws[rival],
                    "to-go": 12000 - x,
                    "lead": BANKS[bank] * y,
                    "current": BANKS[bank] * current,
                }
                at = OPENING_FRAMES + len(course)
                check_guest(GUESTS[names[bank]], measures, women[bank], women[rival], at)
        for bank, sign in BANKS.items():
            pose, _ = women[bank][OPENING_FRAMES + len(course)]
            if pose == "pulling":
                next_x += 5 * (4 + jaws[bank])
                next_y += int(6 * (4 + jaws[bank]) * (600 * sign - y) / 600)
                jaws[bank] = max(jaws[bank] - 1, 0)
            elif pose == "resting":
                jaws[bank] = min(jaws[bank] + 3, 12)
        x, y = x + int((speed_x + next_x) / 2), y + int((speed_y + next_y) / 2)
        speed_x, speed_y = next_x, next_y
        course.append((x, y))
    return course


def check_followed(root, names, course, printed, followed):
    """The replay is one of her matches, and ends as her results say that it did."""
    [bank] = [bank for bank in BANKS if names[bank] == followed]
    [rival] = set(names.values()) - {followed}
    x, y = course[-1]
    is_draw = x < 12000 or not 0 < abs(y) <= 600
    verb = "drew" if is_draw else "won" if y * BANKS[bank] > 0 else "lost"
    [line] = [line for line in printed.splitlines() if line.startswith(f"{followed} against {rival}:")]
    assert f"{bank} {verb}" in line
    assert f"{followed}'s match with the most changes of lead" in text_of(by_id(root, "captions"))


def check_result(root, frames, names, course, printed):
    sides = [y > 0 for _, y in course if y != 0]
    changes = sum(a != b for a, b in zip(sides, sides[1:]))
    assert "{north} (north bank) against {south} (south bank), ".format(**names) in printed
    assert f"with {changes} change" in printed

    last = list(shown_in(by_id(root, "captions"), frames - 1))
    [verdict] = texts(last, "news")
    x, y = course[-1]
    if x >= 12000 and 0 < abs(y) <= 600:
        assert f"docked on {names['north' if y < 0 else 'south']}'s side" in verdict
    else:
        assert verdict.endswith("It is a draw.")
    assert verdict in printed
    assert texts(last, "changes") == [f"Changes of lead: {changes}"]
    assert texts(last, "beats") == [f"Beats: {len(course)} of {len(course)}"]


def check_standings(root, printed, entrants):
    rows = [row.findall("{*}text") for row in root.findall(".//*[@class='standing']")]
    drawn = [(text_of(name), int(text_of(points))) for name, _, points in rows]
    table = re.findall(r"^ ?(\d+)  (\S+), who .* (\d+)$", printed, re.MULTILINE)
    assert drawn == [(f"{place}. {name}", int(points)) for place, name, points in table]
    assert len(drawn) == entrants
    assert sum(points for _, points in drawn) == 2 * entrants * (entrants - 1)


def referee(seed, followed=None):
    options = ["--guests=guests.txt", f"--follow={followed}"] if followed else []
    command = [os.environ["PROGRAM"], f"--seed={seed}", *options]
    printed = subprocess.check_output(command, encoding="utf-8")
    root = ElementTree.parse("ferry.svg").getroot()
    drawn = list(zip([-x for x in track(root, "landscape", 0)], track(root, "ferry", 1)))
    frames = len(drawn) - 1

    # Everything that moves keeps the same time, apart from ripples and spectators.
    moving = [by_id(root, name) for name in ("ferry", "north", "south", "north-card", "south-card")]
    timed = [each for part in moving for each in part.iterfind(".//*[@dur]")]
    timed += root.findall(".//*[@keyTimes]") + [by_id(root, "landscape").find(".//*[@dur]")]
    timed += by_id(root, "captions").findall(".//*[@dur]")
    assert len({each.get("dur") for each in timed}) == 1

    women = {bank: watch_woman(root, bank, frames) for bank in BANKS}
    check_manners(women["north"], women["south"])
    check_manners(women["south"], women["north"])

    names = {bank: texts(by_id(root, f"{bank}-card").iter(), "name")[0] for bank in BANKS}
    check_answers(root, names["north"], women["north"], women["south"])
    check_answers(root, names["south"], women["south"], women["north"])

    course = tow([cross_current(root, reach) for reach in range(8)], women, names)
    still = frames - OPENING_FRAMES - len(course)
    assert drawn == [(0, 0)] * (OPENING_FRAMES + 1) + course + course[-1:] * still

    check_result(root, frames, names, course, printed)
    check_standings(root, printed, 12 if followed else 8)
    if followed:
        check_followed(root, names, course, printed, followed)


with open("guests.txt", "w", encoding="utf-8") as file:
    for name, lines in GUESTS.items():
        print(f"guest {name}, who has a plan", *lines, sep="\n", file=file)
        for topic, parts in ANSWERS.get(name, {}).items():
            print(f"answer {topic}:", " | ".join(parts), file=file)

for seed in sys.argv[1:] or [388, 2**63 - 1, -(2**63), *range(40)]:
    print("seed", seed)
    referee(seed)
    for name in GUESTS:
        referee(seed, name)
