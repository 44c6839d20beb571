#!/usr/bin/env python3
"""Reads the files that $PROGRAM writes, and checks that each loops and needs nothing else."""
import os
import re
import subprocess
import xml.etree.ElementTree as tree

SEEDS = [*range(12), 2**32, 2**64 - 1]
# The most that can be wished for.
WISHES = [
    "--for", "Å-WWWWWWWWWWWWWWWWWÇ", "--in", "St. John's-upon-Tyné", "--with", "ribbon,hat,bear",
    "--cast", "chef:hat,child:bear,nun:ribbon,pilot,guard,bride,tailor,nurse,grandmother",
]
RUNS = [["--seed", str(seed)] for seed in SEEDS] + [["--seed", str(2**64 - 1), *WISHES]]
ELEMENTS = {
    "svg", "title", "desc", "defs", "style", "pattern", "linearGradient", "stop", "clipPath",
    "g", "use", "rect", "circle", "path", "polyline", "animate", "animateTransform",
}


def check_stands_alone(source, elements):
    """There's no script, text or image, and everything that's referred to is in the file once."""
    assert {element.tag.split("}")[1] for element in elements} <= ELEMENTS
    assert not any(name.startswith("on") for element in elements for name in element.attrib)
    ids = [element.get("id") for element in elements if element.get("id")]
    assert len(ids) == len(set(ids))
    targets = re.findall(r"url\((.*?)\)", source) + re.findall(r"href='(.*?)'", source)
    assert set(targets) <= {"#" + name for name in ids}
    assert not re.search(r"NaN|[ ;'-]inf\b", source)


def check_loops(parents):
    """Every animation starts by itself, never ends, and is back at its start when the others are."""
    loops, periods = set(), set()
    for animation, parent in parents.items():
        if "}animate" not in animation.tag:
            continue
        assert animation.get("repeatCount") == "indefinite" and animation.get("begin") is None
        milliseconds = round(1000 * float(animation.get("dur").removesuffix("s")))
        if animation.get("attributeName") == "stroke-dashoffset":
            dashes = sum(map(float, parent.get("stroke-dasharray").split()))
            assert abs(float(animation.get("from")) - float(animation.get("to")) - dashes) < 0.002
            periods.add(milliseconds)
        else:
            values = animation.get("values").split(";")
            times = [float(time) for time in animation.get("keyTimes").split(";")]
            assert values[0] == values[-1] and len(values) == len(times)
            assert times[0] == 0 and times[-1] == 1 and times == sorted(set(times))
            loops.add(milliseconds)
    [loop] = loops
    assert periods and all(loop % period == 0 for period in periods)


for arguments in RUNS:
    print(ascii(arguments))
    source = subprocess.check_output([os.environ["PROGRAM"], *arguments], encoding="utf-8")
    root = tree.fromstring(source)
    elements = list(root.iter())
    check_stands_alone(source, elements)
    check_loops({child: parent for parent in elements for child in parent})
    assert "aria-label='Subject seems cold.'" in source
