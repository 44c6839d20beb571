# Notes

## Open questions
- In the margin's heading, an accented capital can touch the line above, as with `--for "Évora Monte"
  --in "Île de France"`. So can plain letters, under the tail of a g or a y. Parting them needs
  smaller writing or a taller heading for every name, and only the sign was asked for. Should it change?
- One reason says "under all these bright lights" (seed 108), and no lamps are drawn. It's taken to
  mean that the hall is lit, since no other wording was to change. Should it be reworded?

## What must always hold
1. The loop has no seam. The last moment is the first, down to the last ribbon.
2. On every lap one stranger does one kindness, which answers something that the last one left and
   that you can see. The first stranger answers the last.
3. Nothing about the suitcase or its things changes unless somebody's hand is on them, and nothing
   appears from nowhere. What's lent comes from the lost-property rack, and goes back there.
4. The notes describe only what really happens, and aren't written until it has happened. Nothing of
   a lap's notes or sketch can be seen, however faintly, before that lap's kindness is done.
5. Every seed from 0 to 2^64 - 1 is accepted, so that a timestamp will do as one. Without `--cast`,
   two seeds may share their people only if they differ by a multiple of 57,657,600, and README.md
   gives that limit. The same seed, wishes and `--seconds` always make the same file.
6. The file plays by itself, with no script, no font and no other file.
7. Any story that's shown, in words or as a picture, comes from a seed that the user gave or is told.
8. Every wish is granted, or the run is refused. Whether it's refused never depends on the seed.
9. A story made to order keeps every rule of the others: no seam, a reason that you can see for each
   kindness, nobody twice, and true notes.
10. With `--seconds N`, the loop lasts exactly N seconds, whatever the seed and wishes. The whole page
    plays faster or slower, with nothing cut and no pause added, and every rule above still holds.
11. `--seconds` never changes the story, the cities, the luggage, the words or the line under the
    title. Without it, or if the loop lasts that long anyway, the file is the seed's and wishes' own.
12. A reason never puts the suitcase, or anything else, where the picture doesn't show it. Calling
    its rest "bed" is fine.
13. Nothing that's typed is silently dropped, and a refusal names every fault, in whatever order they
    come. Only a misspelt option, a missing last value or a bad `--out` may be refused by itself.
14. A picture plays the same, whatever other pictures from this program share its web page.

## Other rules
- The pilot, the child, the cleaner and the nurse are one possible chain, and needn't be in the
  others.
- Every story uses the ribbon, and both stands the suitcase up and lays it down. No stranger,
  kindness or arrangement comes twice, and all the lost property is on the rack at the start.
- Anyone may do any kindness, but a seed prefers a story that's in character for its people.
- A stranger says their reason aloud, and the thing that they've noticed is ringed in red.
- The suitcase shivers under the air vent whenever it hasn't got the scarf. The last note is always
  "Subject seems cold."
- A lap is timed from when one stranger lets the suitcase go until the next one does. Tilt is
  measured from upright. With `--seconds`, the notes give the time that the lap takes as it's played.
- The observer rubs the notes out at the end of the loop. Each line and sketch is plain squared
  paper from when the rubber has passed over it until the pencil writes it again, and also when the
  file is first opened. The heading and the lines under it stay.
- With `--words` and no `--seed`, the text begins with the line `Seed N.`, whether it's printed or
  saved. The rest is exactly what `--seed N --words` prints. There's no such line when a seed is
  given, or in an SVG.
- A city's name is never cut short, and stays inside the sign, the label, the inset and the margin.
  It's written smaller if need be. The label may break it after a hyphen or at a space, and the
  margin gives each city a line if they don't fit on one.
- On the sign, a name is clear of "Welcome to". One with an accent above a letter is written smaller
  if need be, on the same baseline.
- A curly apostrophe (’) counts as an apostrophe, and ø as an o with an accent. An accented letter
  has to be one character, and not a letter followed by a combining mark.
- The names of things and strangers are in small letters, with no spaces around them.
- If the seed's own story has the things, the length and enough laps for the cast, its kindnesses and
  reasons stay. Otherwise the seed takes the loop that it likes best of those that do, judged for its
  usual strangers. The luggage is always the seed's.
- The seed's strangers come in their usual order. Then each giver takes the lap of their gift, by a
  swap if they're already in the story, and otherwise in place of its stranger. Then each named
  stranger who's still missing, in the list's order, replaces the earliest who isn't named.
- A city is written as it's typed, so `--for Malmö` is "to order" when the seed's own city is Malmo.
- Repeated `--with` or `--cast` lists are joined. Two different values of any other option are
  refused. They're compared as typed, so 90 and 090 differ, and so do a.svg and ./a.svg.
- A refusal has a line for each fault, which names its options and says what would be accepted. A
  stray word's line quotes it, and says that a name with a space needs quotation marks.
- Each value of a repeated option is judged, by itself and against the other options. So is a gift
  whose giver is unknown or named twice. An unknown thing or stranger takes up no room in a story.
- An option that's followed by another option, or by nothing, is judged as if its value were empty.
- A seed is written in digits alone, with no sign.
- `--help` prints the help, and doesn't judge the values beside it.
- The ribbon on the strap doesn't cover the city on the label.
- A bubble's tail stops short of any hat and of the umbrella, and the bubble sits higher if that
  leaves too little tail.
- Two copies of the very same file have the same ids. Pasted into one page they play as one does
  alone, so long as the page doesn't hide the first, or start or pause one without the other.
