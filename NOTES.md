# Notes

## What must always hold
These hold for every seed, with any wishes and any `--seconds`.

1. The loop has no seam. The last moment is the first, down to the last ribbon.
2. On every lap one stranger does one kindness, which answers something that the last one left and
   that you can see. The first stranger answers the last, and nobody comes twice.
3. Nothing about the suitcase or its things changes unless somebody's hand is on them, and nothing
   appears from nowhere. What's lent comes from the lost-property rack, and goes back there.
4. The notes describe only what really happens. Nothing of a lap's notes or sketch can be seen,
   however faintly, before that lap's kindness is done.
5. A reason never puts the suitcase, or anything else, where the picture doesn't show it. Calling
   its rest "bed" is fine, and so is "under all these bright lights", though no lamps are drawn.
6. Every seed from 0 to 2^64 - 1 is accepted, so that a timestamp will do as one. Without `--cast`,
   two seeds may share their people only if they differ by a multiple of 57,657,600, and README.md
   gives that limit.
7. Any story that's shown, in words or as a picture, comes from a seed that the user gave or is told.
   The same seed, wishes and `--seconds` always make the same file.
8. The file plays by itself, with no script, no font and no other file. It plays the same whatever
   other pictures from this program share its web page.
9. `--seconds N` makes the whole page play faster or slower, so that the loop lasts exactly N seconds,
   with nothing cut and no pause added. It never changes the story, the cities, the luggage, the
   words or the line under the title, or the file of a loop that lasts that long anyway.
10. Every wish is granted, and nothing that's typed is silently dropped, or else the run is refused.
    Whether it's refused never depends on the seed.
11. A refusal has a line for every fault, in whatever order they come, which names its options and
    says what would be accepted. Each value of a repeated option is judged, by itself and against the
    other options, and so is a gift whose giver is unknown or named twice. Only a misspelt option, a
    missing last value or a bad `--out` may be refused by itself.

## Other rules

### The story
- The pilot, the child, the cleaner and the nurse are one possible chain, and needn't be in the
  others.
- Every story uses the ribbon, and both stands the suitcase up and lays it down. No kindness or
  arrangement of the suitcase and its things comes twice, and all the lost property starts on the rack.
- Anyone may do any kindness, but a seed prefers a story that's in character for its people.
- If the seed's own story has the things, the length and enough laps for the cast, its kindnesses and
  reasons stay. Otherwise the seed takes the loop that it likes best of those that do, judged for its
  usual strangers. The luggage is always the seed's.
- The seed's strangers come in their usual order. Then each giver takes the lap of their gift, by a
  swap if they're already in the story, and otherwise in place of its stranger. Then each named
  stranger who's still missing, in the list's order, replaces the earliest who isn't named.
- With `--words` and no `--seed`, the line `Seed N.` comes first whether the text is printed or saved,
  and the rest is exactly what `--seed N --words` prints. No other output has that line.

### The picture
- A stranger says their reason aloud, and the thing that they've noticed is ringed in red. A bubble's
  tail stops short of any hat and of the umbrella, and the bubble sits higher if that leaves too
  little tail.
- The suitcase shivers under the air vent whenever it hasn't got the scarf. The last note is always
  "Subject seems cold."
- A lap is timed from when one stranger lets the suitcase go until the next one does. Tilt is
  measured from upright.
- The observer rubs the notes out at the end of the loop, but not the margin's heading. Each line and
  sketch is plain squared paper from when the rubber has passed over it until the pencil writes it
  again, and also when the file is first opened.
- A city's name is never cut short, and is written smaller if need be to stay inside the welcome
  board, the label, the inset and the margin.
  - On the board it's clear of "Welcome to". One with an accent above a letter is written smaller
    for that too, on the same baseline.
  - The label may break it after a hyphen or at a space. The ribbon on the strap doesn't cover it.
  - The margin's heading gives each city a line if they don't fit on one. Letters may touch between
    the heading's lines.
- Two copies of the very same file have the same ids. Pasted into one page they play as one does
  alone, so long as the page doesn't hide the first, or start or pause one without the other.

### The command line
- A seed is written in digits alone, with no + or -.
- A city is written as it's typed, so `--for Malmö` is "to order" when the seed's own city is Malmo.
- A curly apostrophe (’) counts as an apostrophe, and ø as an o with an accent. An accented letter
  has to be one character, and not a letter followed by a combining mark.
- The names of things and strangers are in small letters, with no spaces around them. An unknown one
  takes up no room in a story.
- Repeated `--with` or `--cast` lists are joined. The values of any other option are compared as
  typed, so 90 and 090 differ, and so do a.svg and ./a.svg.
- An option that's followed by another option, or by nothing, is judged as if its value were empty.
- A stray word's line quotes it, and says that a name with a space needs quotation marks.
- `--help` prints the help, and doesn't judge the values beside it.
