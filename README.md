# Notes on an Unclaimed Suitcase

This program draws looping animations of a lost suitcase. Each is one SVG file, which plays by itself
in a browser. On a page of squared paper, a pencilled suitcase rides the carousel in the wrong city.
On each of seven to nine laps a stranger notices what the last one left, and does it a small
kindness, often with something from the lost-property rack. Between them they put everything back as
it began. An observer keeps notes in the margin, and in an inset the owner reaches toward a gap.

## Making and watching a picture
These commands build the program and save a picture. To watch it, open tmp/suitcase.svg in a browser.

    stet build
    tmp/main --seed 0 --out tmp/suitcase.svg

The seed chooses the story, and `--words` tells that story in place of drawing it.

    tmp/main --seed 0 --words

That prints:

    A suitcase for Malmo goes round and round in Malta.
    1. A pilot stood it upright: "Fragile, it says, and this way up."
    2. A child tied a ribbon to its handle: "Standing so nicely! You get a prize ribbon."
    3. A cleaner laid it down to rest: "A bow! Been to a party? You must be worn out."
    4. A nurse mended its strap with the bow: "Collapsed! It's the strap. This bow will mend it."
    5. A nun wrapped it in a scarf: "Anyone in a bandage must be kept warm."
    6. A sailor took the ribbon off its strap: "The scarf will hold you. No need for this knot."
    7. A chef took its scarf off: "One loose end is enough. I'll hang up the scarf."
    Everything is as it began.

A seed is any whole number from 0 to 2^64 - 1. If you leave it out, the program picks one, and writes
it under the picture's title, or before the words as "Seed N." Without `--out`, the picture or the
words are printed. A loop lasts two minutes or so, unless you set its length, and its file is about
1 MB. The text of several pictures can be pasted into one web page, and each plays as it does alone.

The exit code is 1 if the file can't be saved. It's 2 if the command line is refused, and then nothing
is made, and each fault has a line. A stray word is a fault, and so are two different values of any
option but `--with` and `--cast`. A run with a misspelt option, a missing last value or a bad `--out`
may be refused for that alone.

## Stories to order
You can wish for the cities, the things, the length and the strangers. This saves such a picture.

    tmp/main --for "São José dos Campos" --in "Newcastle upon Tyne" \
      --cast cellist:bear,child:umbrella --laps 9 --out tmp/gift.svg

Wishes work together, for pictures and words, with or without a seed.
- `--for CITY` is where the suitcase should be, and `--in CITY` where it is. A name has up to 20
  characters, and begins and ends with a letter. It may have spaces, hyphens, apostrophes, full
  stops, a to z and àáâãäåçèéêëìíîïñòóôõöøùúûü, in either case. Names that differ only in capitals
  or accents are the same city. One that isn't given is the seed's own, or the seed's other city if
  both would then be the same.
- `--with bear,hat` has each of those lent at some point.
- `--laps N` sets the number of laps, which is 7, 8 or 9.
- `--cast nurse,cellist:bear` puts those strangers in the story, and makes the cellist the first to
  take the bear from the rack. `--help` lists the strangers and the things.

A story has room for one stranger a lap, and for two things besides the ribbon, or one in seven laps.
Wishes that can't be granted are refused, whatever the seed. If they change the story or a city, the
line under the title reads "no. N, to order". Otherwise the output is the seed's own.

## Fitting a slot
A slot is a length of time that the loop has to fill, such as its turn on a screen.

    tmp/main --seed 0 --seconds 90 --out tmp/slot.svg

`--seconds N` makes one loop last exactly N seconds, where N is a whole number from 60 to 300. The
whole page plays faster or slower to fit, and the observer notes the lap times as they're played.
The story, the cities and the luggage are those that the seed and wishes give anyway, so it doesn't
make a picture "to order", and it changes nothing with `--words`.

## What's proved
`stet prove` proves these of any story that the program makes.
- Each stranger finds things just as the last one left them, and the first finds them as the last
  of all left them. So everything ends up back where it began, down to the ribbon.
- Each kindness moves one thing, from where it really is, and nothing else. Nobody simply reverses
  the kindness before, or tips the suitcase while the umbrella or the blanket is on it.
- Each stranger notices something that the last kindness brought into view, going by the story's
  own list of what hides what. They give the reason that was written for that sight and for what
  they do about it.
- It has seven to nine laps, no stranger comes twice, and its two cities differ. For a seed's own
  two cities, that's checked on every run.
- It has the cities, the length and the strangers that were wished for. Each thing that was wished
  for is lent, and its giver is the first to lend it. Which kindnesses count as lending a thing,
  and which of those comes first, are only tested.
- Without `--cast`, two seeds have different chains of people, unless they differ by a multiple of
  57,657,600.
- `--seconds` doesn't change the story, its cities or whether it's "to order".

It proves these of the picture.
- Fitting it to a slot drops no frame and adds none.
- With `--seconds N`, everything that moves is set to a speed at which its loop takes N seconds.
  For the carousel's belt and the draught from the air vent, that's only tested.
- Each movement runs forward in time, and ends where it began. That it gets back there without a
  jump, so that the loop has no seam, is only tested.

The proofs don't cover reading the command line, or writing the words and the SVG file, including the
lengths of time in it. Nor do they cover what the picture shows, whether the notes are true, or what
a reason's words mean.

## What's only tested
`stet test --scripts` runs the tests.

- **The stories.** Each seed that was tried has one. All 1,697 possible chains of kindnesses are acted
  out, though not with every cast, and between them every stranger does every kindness. Nothing jumps,
  the notes are true, and nothing moves without a hand on it, apart from the belt's carrying and the
  suitcase's shivering. Each chain's lap times are tried in just one slot.
- **The wording.** Reasons and notes are checked against what happens, but only by their key words.
- **The command line.** Every set of things, with every length and with casts of six to ten, is
  refused just when no story has room for it. Other wishes and faults are tried by example, in pairs
  and in random mixes.
- **The picture.** The tests play a sample of files with a small SVG player of their own. The sample
  has every stranger and kindness, and the shortest and longest slots. Things are where the story
  puts them, and speech and notes appear when they should. More than three quarters of what a
  stranger notices is in view, or half if it's the whole suitcase.
- **The cities' names.** A sample of long and accented names fits wherever it's written. With the
  seeds' own cities, nothing that's lent covers the label's writing but the scarf, as a blanket.
- **A real browser.** A few files have no seam in Chromium, and one frame of each of four looks the
  same among the others as alone. No other browser has been tried. The ids in a file begin with a
  64-bit hash of its picture, so a clash on one page is unlikely, but not impossible.

That a drawing looks like what it's meant to be, and that a reason is a good one for its kindness,
were only checked by eye.

## Where things are
The program is in src/, and test/ has scripts that try the built program. NOTES.md has the rules.
- `arguments` takes each option from typed to accepted, and `main` acts on them.
- `story` makes a story from `scene` (what can change), `reasons` (why), `chain` (the possible chains)
  and `cast`. `wishes` says what it may be asked for, `city` has the rules for names, and `casting`
  makes room for strangers who are wished for.
- `film` acts the story out as frames, one for each tick of its clock, and `track` turns those into
  animations. `notes` and `observer` write it up.
- `page` puts together `hall`, `carousel`, `action`, `margin` and `inset`, which draw with `pencil`
  and `handwriting`.
- Each .tests file is named for its module or its subject. Four hold shared helpers: `tool` runs the
  program, `showings` films every chain, `screenings` writes whole files, and `player` plays them.
