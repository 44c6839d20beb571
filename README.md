# Notes on an Unclaimed Suitcase

Each run writes one animated SVG: a page of squared paper on which a pencilled suitcase rides the
carousel in the wrong city. On each of seven to nine laps a stranger notices what the last one left,
and does it a small kindness, until between them they have put everything back as it began. An
observer keeps notes in the margin, and in an inset the owner reaches toward a gap.

    stet build                                  # writes tmp/main
    tmp/main --seed 0 --out tmp/suitcase.svg    # open this in a browser
    tmp/main > tmp/another.svg                  # a random seed, which is written under the title
    tmp/main --seed 0 --words                   # the same story, in words
    tmp/main --words                            # a random story, after the line "Seed N."

Seed 0 begins with the pilot, the child, the cleaner and the nurse. A seed is any number from 0 to
2^64 - 1. A loop lasts two minutes or so, unless it's fitted to a slot, and its file is about 1 MB.
The text of several pictures can be pasted into one web page, and each plays as it does alone.

The exit code is 1 if the file can't be saved. It's 2 if the command line is refused, and then nothing
is made, and each fault has a line. A stray word is a fault, and so are two different values of any
option but `--with` and `--cast`. A run with a misspelt option, a missing last value or a bad `--out`
may be refused for that alone.

## Stories to order

    tmp/main --for "São José dos Campos" --in "Newcastle upon Tyne" \
      --cast cellist:bear,child:umbrella --laps 9 --out tmp/gift.svg

Wishes work together, for pictures and words, with or without a seed.
- `--for CITY` is where the suitcase should be, and `--in CITY` where it is. A name has up to 20
  characters, and begins and ends with a letter. It may have spaces, hyphens, apostrophes, full
  stops, a to z and àáâãäåçèéêëìíîïñòóôõöøùúûü, in either case. Names that differ only in capitals
  or accents are the same city. One that isn't given is the seed's own, or the seed's other city if
  both would then be the same.
- `--with bear,hat` has each of those lent at some point.
- `--laps N` is 7, 8 or 9.
- `--cast nurse,cellist:bear` puts those strangers in the story, and makes the cellist the first to
  take the bear from the rack. `--help` lists the strangers and the things.

A story has room for one stranger a lap, and for two things besides the ribbon, or one in seven laps.
Wishes that can't be granted are refused, whatever the seed. If they change the story or a city, the
line under the title reads "no. N, to order". Otherwise the output is the seed's own.

## Fitting a slot

    tmp/main --seed 0 --seconds 90 --out tmp/slot.svg

`--seconds N` makes one loop last exactly N seconds, where N is a whole number from 60 to 300. The
whole page plays faster or slower to fit, and the observer notes the lap times as they're played.
The story, the cities and the luggage are those that the seed and wishes give anyway, so it doesn't
make a picture "to order", and it changes nothing with `--words`.

## What's proved
For any story that the program makes:
- Each stranger finds things just as the last one left them, and the first finds them as the last
  of all left them. So everything ends up back where it began, down to the ribbon.
- Each kindness moves one thing, from where it really is, and nothing else. Nobody simply reverses
  the kindness before, or tips the suitcase while the umbrella or the blanket is on it.
- Each stranger notices something that the last kindness brought into view, going by the story's
  own list of what hides what. They give the reason that was written for that sight and their deed.
- It has seven to nine laps, no stranger comes twice, and its two cities differ. For a seed's own
  two cities, that's checked on every run.
- It has the cities, the length and the strangers that were wished for. Each thing that was wished
  for is lent, and its giver is the first to lend it. Which kindnesses count as lending a thing,
  and which of those comes first, are only tested.
- Without `--cast`, two seeds have different chains of people, unless they differ by a multiple of
  57,657,600.
- `--seconds` doesn't change the story, its cities or whether it's "to order".

For the picture:
- Fitting it to a slot drops no frame and adds none.
- With `--seconds N`, everything that moves is set to a speed at which its loop takes N seconds.
  For the belt and the draught, that's only tested.
- Each movement runs forward in time, and ends where it began. That it gets back there without a
  jump, so that the loop has no seam, is only tested.

The proofs don't cover reading the command line, or writing the words and the SVG file, including the
lengths of time in it. Nor do they cover what the picture shows, whether the notes are true, or what
a reason's words mean.

## What's only tested
- **The story.** There is one for each seed that was tried. In all 1,697 possible loops the lost
  property starts on the rack, the ribbon is used, and no kindness or arrangement comes twice.
- **The wishes.** Every set of things, with every length and with casts of six to ten, is refused
  just when no loop has room for it. Examples test the other refusals, who makes way for the cast,
  that a story which already fits is kept, that the luggage is the seed's, and the words "to order".
- **Refusals.** In every pair from a list of good and faulty options, and in longer random mixes, each
  fault has its line and nothing else is blamed. No option in the help drops one of two values.
- **The slot.** Just 60 to 300 are accepted. In a sample of files the loop lasts that long, with the
  belt and the draught in step, and outside the margin it shows what the usual one does. One that
  lasts that long already is unchanged. Every loop's notes are tried in one slot each, for true times.
- **The film,** in every loop, and with every stranger in every kind of encounter, though not with
  every cast. It follows the story, its last frame is its first, nothing jumps, and nothing moves
  without a hand on it, apart from the belt's carrying and the suitcase's shivering. What's lent is
  fixed to the suitcase.
- **The notes,** in the same films. They come after their lap, name its stranger and its deed, and
  give its true time and tilt. The subject is shivering when it's said to seem cold. No sketch
  runs into the heading, the notes or another sketch.
- **The wording,** by its key words. Each report and remark is about the deed that was done. Each
  reason points to what was seen, and names no other lost property but what's about to be moved.
  In every loop, a posture or a place that it speaks of is one that the stranger finds or leaves,
  and a thing that's said to hold the handle, or be held by it, is drawn there.
- **The written file,** which the tests play back with a small SVG player of their own. They use a
  sample of stories that has every stranger, deed and sign, and the shortest and longest slots.
  - At every tick the suitcase and each thing are where the film has them. So is the stranger's
    hand, whenever it's at work.
  - The bubble holds the reason until the kindness is done, and then the farewell.
  - A bubble's tail is clear of every hat and of the umbrella. This is tried with every stranger and
    deed, in each posture, and with the hat and the umbrella in each of their places.
  - The ring is in view, and round what's noticed. More than three quarters of that is in view, or
    half if it's the whole suitcase. This is tried in every arrangement in which it can be noticed,
    and past every stranger.
  - The margin has the notes of just the laps that have happened, each with a sketch of what was
    left, and the pencil writes them. There's no trace of one, however faint, before the pencil
    comes to it or after the rubber has passed.
  - The hall names the wrong city, and the label and the inset the right one. The owner reaches for
    the gap. Nothing jumps at the seam.
  - A sample of long and accented names is written in full, inside the sign, the label, the inset
    and the margin. With the seeds' own cities, nothing that's lent covers the label's writing but
    the blanket, in any arrangement.
- **The sign.** A name is clear of "Welcome to" and inside the edge, with every letter at every
  length, and in random mixes.
- **Pictures on one page.** In a sample of files that differ in seed, wishes or slot, no two share an
  id. Ids begin with a 64-bit hash of the picture, so a clash is unlikely, but not impossible. In
  Chromium, a frame of each of four files is the same among the others as it is alone.
- **A picked seed.** Words and pictures both tell it, printed or saved, and it makes the same story
  again.
- **The built program's files,** for a few seeds and slots. They're well formed, refer to nothing
  outside themselves, and have no seam in Chromium. No other browser has been tried.

That a drawing looks like what it's meant to be, and that a reason is a good one for its deed, were
only checked by eye.

## Where things are
All of these are in src/.
- The story: `scene` (what can change), `reasons` (why), `chain` (the loops), `cast` and `story`.
- The command line: `arguments` takes each option from typed to accepted, and `main` acts on them.
- The wishes: `wishes` says what may be asked, `city` has the rules for names, and `casting` makes
  room for the cast.
- The timing: `film` acts the story out in ticks, `track` has the tempo that turns those into
  seconds, and `notes` and `observer` write it up.
- The picture: `page` puts together `hall`, `carousel`, `action`, `margin` and `inset`, which draw
  with `pencil` and `handwriting`, and animate with `track`.
- Helpers for the tests: `showings.tests` films every loop, `screenings.tests` writes whole files,
  and `player.tests` plays them.
