#!/usr/bin/env python3
"""Reads the files that $PROGRAM writes, and checks that each loops and needs nothing else."""
import os
import re
import subprocess
import xml.etree.ElementTree as tree
from fractions import Fraction

SEEDS = [*range(12), 2**32, 2**64 - 1]
# The most that can be wished for.
WISHES = [
    "--for", "Å-WWWWWWWWWWWWWWWWWÇ", "--in", "St. John's-upon-Tyné", "--with", "ribbon,hat,bear",
    "--cast", "chef:hat,child:bear,nun:ribbon,pilot,guard,bride,tailor,nurse,grandmother",
]
RUNS = [["--seed", str(seed)] for seed in SEEDS] + [["--seed", str(2**64 - 1), *WISHES]]
# The first run and the last are fitted to all of these, and the others to one each.
SLOTS = [60, 61, 90, 149, 256, 299, 300]
ELEMENTS = {
    "svg", "title", "desc", "defs", "style", "pattern", "linearGradient", "stop", "clipPath",
    "g", "use", "rect", "circle", "path", "polyline", "animate", "animateTransform",
}


def check_stands_alone(source, elements):
    """There's no script, text or image, and everything that's referred to is in the file once."""
    assert {element.tag.split("}")[1] for element in elements} <= ELEMENTS
    assert not any(name.startswith("on") for element in elements for name in element.attrib)
    ids = [element.get("id") for element in elements if element.get("id")]
    assert len(ids) == len(set(ids))
    targets = re.findall(r"url\((.*?)\)", source) + re.findall(r"href='(.*?)'", source)
    assert set(targets) <= {"#" + name for name in ids}
    assert not re.search(r"NaN|[ ;'-]inf\b", source)


def check_loops(parents):
    """Every animation starts by itself, never ends, and is back at its start when the others are.

    Returns the loop's seconds, and how many dashes each dashed line slides by in that time.
    """
    loops, slides = set(), []
    for animation, parent in parents.items():
        if "}animate" not in animation.tag:
            continue
        assert animation.get("repeatCount") == "indefinite" and animation.get("begin") is None
        seconds = Fraction(animation.get("dur").removesuffix("s"))
        assert (1000 * seconds).denominator == 1
        if animation.get("attributeName") == "stroke-dashoffset":
            period = sum(map(Fraction, parent.get("stroke-dasharray").split()))
            dashes = (Fraction(animation.get("from")) - Fraction(animation.get("to"))) / period
            assert dashes.denominator == 1
            slides.append((dashes, seconds))
        else:
            values = animation.get("values").split(";")
            times = [float(time) for time in animation.get("keyTimes").split(";")]
            assert values[0] == values[-1] and len(values) == len(times)
            assert times[0] == 0 and times[-1] == 1 and times == sorted(set(times))
            loops.add(seconds)
    [loop] = loops
    assert slides and all(loop % seconds == 0 for _, seconds in slides)
    return loop, [dashes * loop / seconds for dashes, seconds in slides]


def check_run(arguments):
    print(ascii(arguments))
    source = subprocess.check_output([os.environ["PROGRAM"], *arguments], encoding="utf-8")
    root = tree.fromstring(source)
    elements = list(root.iter())
    check_stands_alone(source, elements)
    assert "aria-label='Subject seems cold.'" in source
    return check_loops({child: parent for parent in elements for child in parent})


for index, arguments in enumerate(RUNS):
    loop, dashes = check_run(arguments)
    # The belt and the draught each move on by a dash in a fifth of a second.
    assert dashes == [5 * loop] * 2
    for slot in SLOTS if index in (0, len(RUNS) - 1) else [SLOTS[index % len(SLOTS)]]:
        assert check_run([*arguments, "--seconds", str(slot)]) == (slot, dashes)
