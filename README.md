# Notes on an Unclaimed Suitcase

Each run writes one animated SVG: a page of squared paper on which a pencilled suitcase rides the
carousel in the wrong city. On each of seven to nine laps a stranger notices what the last one left,
and does it a small kindness, until between them they have put everything back as it began. An
observer keeps notes in the margin, and in an inset the owner reaches toward a gap.

    stet build                                  # writes tmp/main
    tmp/main --seed 0 --out tmp/suitcase.svg    # open this in a browser
    tmp/main > tmp/another.svg                  # a random seed, which is written under the title
    tmp/main --seed 0 --words                   # the same story, in words
    tmp/main --words                            # a random story, after the line "Seed N."

Seed 0 begins with the pilot, the child, the cleaner and the nurse. A seed is any number from 0 to
2^64 - 1. A loop lasts two minutes or so, and its file is about 1 MB. The exit code is 2 for a bad
option, and 1 if the file can't be saved.

## What's proved
For any story that the program returns:
- Each stranger finds things just as the last one left them, and the first finds them as the last
  of all left them. So everything ends up back where it began, down to the ribbon.
- Each kindness moves one thing, from where it really is, and nothing else. Nobody simply reverses
  the kindness before, or tips the suitcase while the umbrella or the blanket is on it.
- What each stranger notices is the mark of the last kindness, which is in view and wasn't before.
  "In view" is by the story's own rules (`Scene.shows`). Their reason is the one that's on file for
  answering that mark as they do.
- It has seven to nine laps, no stranger comes twice, and its two cities differ.
- Another seed's story has a different chain of people, unless the two seeds differ by a multiple
  of 57,657,600.

The keys chosen for an animation are proved to span the whole loop, to go forward in time, to have
the values of their own ticks, and to end with the value that they began with.

The proofs stop there. They say nothing of the film, the picture, the notes, or what the words of a
reason mean.

## What's only tested
- **The story.** There is one for each seed that was tried. In all 1,697 possible loops the lost
  property starts on the rack, the ribbon is used, and no kindness or arrangement comes twice.
- **The film,** in every loop, and with every stranger in every kind of encounter, though not with
  every cast. It follows the story, its last frame is its first, nothing jumps, and nothing moves
  without a hand on it, apart from the belt's carrying and the suitcase's shivering. What's lent is
  fixed to the suitcase.
- **The notes,** in the same films. They come after their lap, name its stranger and its deed, and
  give its true time and tilt. The subject is shivering when it's said to seem cold. No sketch
  runs into the heading, the notes or another sketch.
- **The wording,** by its key words. Each report and remark is about the deed that was done. Each
  reason points to what was seen, and names no other lost property but what's about to be moved.
  In every loop, a posture that it speaks of is one that the stranger finds or leaves, and a thing
  that's said to hold the handle, or be held by it, is drawn there.
- **The written file,** which the tests play back with a small SVG player of their own. They use a
  sample of stories that has every stranger, deed and sign.
  - At every tick the suitcase and each thing are where the film has them. So is the stranger's
    hand, whenever it's at work.
  - The bubble holds the reason until the kindness is done, and then the farewell.
  - The ring is in view, and round what's noticed. More than three quarters of that is in view, or
    half if it's the whole suitcase. This is tried in every arrangement in which it can be noticed,
    and past every stranger.
  - The margin has the notes of just the laps that have happened, each with a sketch of what was
    left, and the pencil writes them. There's no trace of one, however faint, before the pencil
    comes to it or after the rubber has passed.
  - The hall names the wrong city, and the label and the inset the right one. The owner reaches for
    the gap. Nothing jumps at the seam.
- **A picked seed.** Words and pictures both tell it, printed or saved, and it makes the same story
  again.
- **The built program's files,** for a few seeds. They're well formed, refer to nothing outside
  themselves, and have no seam in Chromium. No other browser has been tried.

That a drawing looks like what it's meant to be, and that a reason is a good one for its deed, were
only checked by eye.

## Where things are
All of these are in src/.
- The story: `scene` (what can change), `reasons` (why), `chain` (the loops), `cast` and `story`.
- The timing: `film` acts the story out in ticks, and `notes` and `observer` write it up.
- The picture: `page` puts together `hall`, `carousel`, `action`, `margin` and `inset`, which draw
  with `pencil` and `handwriting`, and animate with `track`.
- Helpers for the tests: `showings.tests` films every loop, `screenings.tests` writes whole files,
  and `player.tests` plays them.
