#!/usr/bin/env python3
"""Pastes several files into one page, and checks in Chromium that each looks as it does alone."""
import os
import subprocess

import chromium

RUNS = [
    "--seed 0",
    "--seed 25",
    "--seed 25 --seconds 70",
    "--seed 25 --for Paris --with bear",
]


def screenshot(files, watched, others="", seconds=55):
    """One file's pixels at a moment. The others are out of the window, and have the style given."""
    body = "<body style='margin:0;overflow:hidden'>"
    for index, svg in enumerate(files):
        style = "top:0" if index == watched else f"top:900px;{others}"
        body += f"<div style='position:absolute;width:1280px;{style}'>{svg}</div>"
    pause = f"""
      for (const svg of document.querySelectorAll('svg')) {{
        svg.pauseAnimations();
        svg.setCurrentTime({seconds});
      }}"""
    options = ["--virtual-time-budget=500", "--window-size=1280,800", "--screenshot=page.png"]
    # Without this flag, the edges of what was redrawn depend on which frames came before.
    chromium.play(body, pause, "--disable-partial-raster", *options)
    with open("page.png", "rb") as picture:
        return picture.read()


files = [subprocess.check_output([os.environ["PROGRAM"], *run.split()], text=True) for run in RUNS]
alone = [screenshot([svg], 0) for svg in files]
# This shows that a screenshot does see the picture, and the moment.
assert len({*alone, screenshot(files[:1], 0, seconds=0)}) == len(files) + 1

for index, run in enumerate(RUNS):
    assert screenshot(files, index) == alone[index], run
    assert screenshot(files[::-1], len(files) - 1 - index) == alone[index], f"{run}, in reverse"
assert screenshot(files, 3, others="display:none") == alone[3], "after hidden pictures"
assert screenshot([files[1], files[1]], 1) == alone[1], "after a copy of itself"
