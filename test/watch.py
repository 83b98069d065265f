#!/usr/bin/env python3
"""Runs the built program, and referees the SVG that it saves, from only what the picture shows.

The ferry's course is worked out again from the drawn currents and the drawn poses, and has to be
the drawn course. Seeds can be given as arguments, in place of the usual ones.
"""
import math
import os
import re
import subprocess
import sys
from xml.etree import ElementTree

OPENING_FRAMES = 2
BANKS = {"north": -1, "south": 1}
ANSWER_BEATS = {
    "Will it rain, do you think?": 2,
    "Did you get your roof seen to?": 3,
    "And how is your mother?": 4,
}


def by_id(root, name):
    return root.find(f".//*[@id='{name}']")


def text_of(element):
    return "".join(element.itertext())


def shown_in(element, frame):
    """Yields the elements below this one that can be seen during a frame."""
    for child in element:
        switch = child.find("{*}animate[@attributeName='display']")
        if switch is None or switch.get("values").split(";")[frame] == "inline":
            yield child
            yield from shown_in(child, frame)


def texts(elements, name):
    return [text_of(each) for each in elements if each.get("class") == name]


def track(root, name, axis):
    """A group's offset in centimeters, at the start of each frame and at the end of the last."""
    values = by_id(root, name).find(".//{*}animateTransform").get("values").split(";")
    return [round(5 * float(value.split()[axis])) for value in values[::4]]


def cross_current(root, reach):
    degrees = float(re.findall(r"[-\d.]+", by_id(root, f"reach-{reach}").get("patternTransform"))[0])
    return round(-60 * math.tan(math.radians(degrees)))


def watch_woman(root, bank, frames):
    """Her pose and her words in each frame."""
    seen = []
    for frame in range(frames):
        shown = list(shown_in(by_id(root, bank), frame))
        classes = {each.get("class") for each in shown}
        [pose] = classes & {"pulling", "resting", "asking", "answering", "flexing"}
        [grip] = classes & {"taut", "slack", "dropped"}
        words = texts(shown, "speech")
        assert (grip == "taut") == (pose == "pulling")
        assert len(words) == (pose in ("asking", "answering"))
        assert not words or grip == "dropped", "she talks with the rope in her teeth"
        seen.append((pose, words))
    return seen


def check_manners(asker, rival):
    questions = [(at, words[0]) for at, (pose, words) in enumerate(asker) if pose == "asking"]
    assert len({question for _, question in questions}) == len(questions), "a question is repeated"
    owed = [at + 1 + line for at, question in questions for line in range(ANSWER_BEATS[question])]
    assert owed == [at for at, (pose, _) in enumerate(rival) if pose == "answering"]


def tow(currents, women):
    """The ferry's position after each beat, until it reaches the dock."""
    x = y = speed_x = speed_y = 0
    jaws = dict.fromkeys(BANKS, 12)
    course = []
    while x < 12000 and len(course) < 72:
        current = currents[max(x, 0) // 1500] if abs(y) <= 600 else -math.copysign(300, y)
        next_x = speed_x + int((-60 - speed_x) / 5)
        next_y = speed_y + int((current - speed_y) / 5)
        for bank, sign in BANKS.items():
            pose, _ = women[bank][OPENING_FRAMES + len(course)]
            if pose == "pulling":
                next_x += 5 * (4 + jaws[bank])
                next_y += int(6 * (4 + jaws[bank]) * (600 * sign - y) / 600)
                jaws[bank] = max(jaws[bank] - 1, 0)
            elif pose == "resting":
                jaws[bank] = min(jaws[bank] + 3, 12)
        x, y = x + int((speed_x + next_x) / 2), y + int((speed_y + next_y) / 2)
        speed_x, speed_y = next_x, next_y
        course.append((x, y))
    return course


def check_result(root, frames, course, printed):
    names = {bank: texts(by_id(root, f"{bank}-card").iter(), "name")[0] for bank in BANKS}
    sides = [y > 0 for _, y in course if y != 0]
    changes = sum(a != b for a, b in zip(sides, sides[1:]))
    assert "{north} (north bank) against {south} (south bank), ".format(**names) in printed
    assert f"with {changes} change" in printed

    last = list(shown_in(by_id(root, "captions"), frames - 1))
    [verdict] = texts(last, "news")
    x, y = course[-1]
    if x >= 12000 and 0 < abs(y) <= 600:
        assert f"docked on {names['north' if y < 0 else 'south']}'s side" in verdict
    else:
        assert verdict.endswith("It is a draw.")
    assert verdict in printed
    assert texts(last, "changes") == [f"Changes of lead: {changes}"]
    assert texts(last, "beats") == [f"Beats: {len(course)} of {len(course)}"]


def check_standings(root, printed):
    rows = [row.findall("{*}text") for row in root.findall(".//*[@class='standing']")]
    drawn = [(text_of(name), int(text_of(points))) for name, _, points in rows]
    table = re.findall(r"^(\d)  (\w+), who .* (\d+)$", printed, re.MULTILINE)
    assert drawn == [(f"{place}. {name}", int(points)) for place, name, points in table]
    assert len(drawn) == 8 and sum(points for _, points in drawn) == 2 * 8 * 7


def referee(seed):
    printed = subprocess.check_output([os.environ["PROGRAM"], f"--seed={seed}"], text=True)
    root = ElementTree.parse("ferry.svg").getroot()
    drawn = list(zip([-x for x in track(root, "landscape", 0)], track(root, "ferry", 1)))
    frames = len(drawn) - 1

    # Everything that moves keeps the same time, apart from ripples and spectators.
    moving = [by_id(root, name) for name in ("ferry", "north", "south", "north-card", "south-card")]
    timed = [each for part in moving for each in part.iterfind(".//*[@dur]")]
    timed += root.findall(".//*[@keyTimes]") + [by_id(root, "landscape").find(".//*[@dur]")]
    timed += by_id(root, "captions").findall(".//*[@dur]")
    assert len({each.get("dur") for each in timed}) == 1

    women = {bank: watch_woman(root, bank, frames) for bank in BANKS}
    check_manners(women["north"], women["south"])
    check_manners(women["south"], women["north"])

    course = tow([cross_current(root, reach) for reach in range(8)], women)
    still = frames - OPENING_FRAMES - len(course)
    assert drawn == [(0, 0)] * (OPENING_FRAMES + 1) + course + course[-1:] * still

    check_result(root, frames, course, printed)
    check_standings(root, printed)


for seed in sys.argv[1:] or [388, 2**63 - 1, -(2**63), *range(40)]:
    print("seed", seed)
    referee(seed)
