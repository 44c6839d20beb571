# Notes

## What must always hold
1. The loop has no seam. The last moment is the first, down to the last ribbon.
2. On every lap one stranger does one kindness, which answers something that the last one left and
   that you can see. The first stranger answers the last.
3. Nothing about the suitcase or its things changes unless somebody's hand is on them, and nothing
   appears from nowhere. What's lent comes from the lost-property rack, and goes back there.
4. The notes describe only what really happens, and aren't written until it has happened. Nothing of
   a lap's notes or sketch can be seen, however faintly, before that lap's kindness is done.
5. Every seed from 0 to 2^64 - 1 is accepted, so that a timestamp will do as one. Two seeds may share
   their people only if they differ by a multiple of 57,657,600, and README.md gives that limit. The
   same seed always makes the same file.
6. The file plays by itself, with no script, no font and no other file.
7. Any story that's shown, in words or as a picture, comes from a seed that the user gave or is told.

## Other rules
- The pilot, the child, the cleaner and the nurse are one possible chain, and needn't be in the
  others.
- Every story uses the ribbon, and both stands the suitcase up and lays it down. No stranger,
  kindness or arrangement comes twice, and all the lost property is on the rack at the start.
- Anyone may do any kindness, but a seed prefers a story that's in character for its people.
- A stranger says their reason aloud, and the thing that they've noticed is ringed in red. A reason
  doesn't put a thing where the picture doesn't show it.
- The suitcase shivers under the air vent whenever it hasn't got the scarf. The last note is always
  "Subject seems cold."
- A lap is timed from when one stranger lets the suitcase go until the next one does. Tilt is
  measured from upright.
- The observer rubs the notes out at the end of the loop. Each line and sketch is plain squared
  paper from when the rubber has passed over it until the pencil writes it again, and also when the
  file is first opened. The heading and the three lines under it stay.
- With `--words` and no `--seed`, the text begins with the line `Seed N.`, whether it's printed or
  saved. The rest is exactly what `--seed N --words` prints. There's no such line when a seed is
  given, or in an SVG.
