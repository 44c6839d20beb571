# Notes on an Unclaimed Suitcase

Each run writes one animated SVG: a page of squared paper on which a pencilled suitcase rides the
carousel in the wrong city. On each of seven to nine laps a stranger notices what the last one left,
and does it a small kindness, until between them they have put everything back as it began. An
observer keeps notes in the margin, and in an inset the owner reaches toward a gap.

    stet build                                  # writes tmp/main
    tmp/main --seed 0 --out tmp/suitcase.svg    # open this in a browser
    tmp/main > tmp/another.svg                  # a random seed, which is written under the title
    tmp/main --seed 0 --words                   # the same story, in words

Seed 0 begins with the pilot, the child, the cleaner and the nurse. A seed is any number from 0 to
2^64 - 1. A loop lasts two minutes or so, and its file is about 1 MB. The exit code is 2 for a bad
option, and 1 if the file can't be saved.

## What's proved
For any story that the program returns:
- Each stranger finds things just as the last one left them, and the first finds them as the last
  of all left them. So everything ends up back where it began, down to the ribbon.
- Each kindness moves one thing, from where it really is, and nothing else. Nobody simply reverses
  the kindness before, or tips the suitcase while the umbrella or the blanket is on it.
- What each stranger notices is in view, and wasn't until the last one came, and there's a reason
  on file for answering it as they do. "In view" is by the story's own rules (`Scene.shows`).

It's also proved that the keys chosen for an animation span the whole loop, and end with the value
that they began with.

## What's only tested
- That there's a story for a seed, and that seeds have different chains of people.
- That the film follows the story: its last frame is its first, nothing jumps, and nothing moves
  without a hand on it, apart from the belt's carrying and the suitcase's shivering. These tests
  watch one in ten of the 1,697 possible loops.
- That a lap's notes come after it, that its time is true, and that the subject is shivering when
  it's said to seem cold.
- That the file is well formed, refers to nothing outside itself, and has no seam in Chromium. No
  other browser has been tried.

The drawings, and whether the words suit what's done, were only checked by eye.

## Where things are
All of these are in src/.
- The story: `scene` (what can change), `reasons` (why), `chain` (the loops), `cast` and `story`.
- The timing: `film` acts the story out in ticks, and `notes` and `observer` write it up.
- The picture: `page` puts together `hall`, `carousel`, `action`, `margin` and `inset`, which draw
  with `pencil` and `handwriting`, and animate with `track`.
