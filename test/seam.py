#!/usr/bin/env python3
"""Plays a file in Chromium, and checks that nothing in view jumps as the loop starts again."""
import json
import os
import re
import subprocess

import chromium

# Measures each mark that's in view just before the end of the loop, and again just after it.
MEASURE = """
const svg = document.querySelector('svg');
const loop = Math.max(...[...svg.querySelectorAll('animate')].map(a => a.getSimpleDuration()));
const marks = [...svg.querySelectorAll('path, polyline, use, circle')];
function opacity(mark) {
  return mark === svg ? 1 : getComputedStyle(mark).opacity * opacity(mark.parentNode);
}
function view(time) {
  svg.setCurrentTime(time);
  return marks.map(mark => {
    const box = mark.getBoundingClientRect();
    const shown = !mark.closest('defs, clipPath') && box.right > 0 && box.left < 1280;
    return [shown ? opacity(mark) : 0, box.left, box.top, box.right, box.bottom];
  });
}
function changes(one, other) {
  return one.filter(([ink, ...box], i) => {
    const [laterInk, ...laterBox] = other[i];
    const moved = box.some((edge, side) => Math.abs(edge - laterBox[side]) > 0.5);
    return Math.abs(ink - laterInk) > 0.02 || (ink > 0 && moved);
  }).length;
}
// How far each dashed line is through its pattern, from 0 to 1.
function dashes(time) {
  svg.setCurrentTime(time);
  return [...svg.querySelectorAll('[attributeName=stroke-dashoffset]')].map(animation => {
    const style = getComputedStyle(animation.parentNode);
    const [dash, gap] = style.strokeDasharray.split(',').map(parseFloat);
    return parseFloat(style.strokeDashoffset) / (dash + gap) % 1;
  });
}
svg.pauseAnimations();
const start = view(loop + 0.001);
document.body.textContent = JSON.stringify({
  atSeam: changes(view(loop - 0.001), start),
  sinceFirstTime: changes(view(0.001), start),
  halfway: changes(view(loop / 2), start),
  loop,
  dashes: [dashes(0.25), dashes(100 * loop + 0.25)],
});
"""

for seed, slot in [(0, None), (1, None), (2, None), (0, 60), (1, 299)]:
    arguments = ["--seed", str(seed)] + (["--seconds", str(slot)] if slot else [])
    svg = subprocess.check_output([os.environ["PROGRAM"], *arguments], text=True)
    body = f"<body style='margin:0;width:1280px'>{svg}"
    dom = chromium.play(body, MEASURE, "--virtual-time-budget=100", "--dump-dom")
    changed = json.loads(re.search(r'\{"atSeam".*?\}', dom)[0])
    print(arguments, changed)
    assert changed["atSeam"] == 0 and changed["sinceFirstTime"] == 0
    # This shows that the measure does see things move.
    assert changed["halfway"] > 100
    assert slot is None or changed["loop"] == slot
    # The belt and the draught are still in step after a hundred loops.
    first, later = changed["dashes"]
    assert len(first) == 2 and all(abs(one - other) < 0.01 for one, other in zip(first, later))
