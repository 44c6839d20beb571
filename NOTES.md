# Notes

## Open questions
- The spec names a pilot, a child, a cleaner and a nurse. They're taken as one chain that could
  happen, and not as a part of every chain.
- The spec doesn't say where the ribbon comes from, or where it ends up. Here everything that's lent
  to the suitcase comes from a lost-property rack in the picture, and has to go back there.
- "Every seed finds a different chain of people" can't hold for ever with sixteen people. Two seeds
  have different chains unless they differ by a multiple of 57,657,600. Different people may happen
  to do the same kindnesses. Seeds 0 and 115315200 have the same people and the same kindnesses.
  Should seeds from 57,657,600 up be refused? That would make the sentence true, but would rule out
  a timestamp or a hash as a seed.

## What must always hold
1. The loop has no seam. The last moment is the first, down to the last ribbon.
2. On every lap one stranger does one kindness, which answers something that the last one left and
   that you can see. The first stranger answers the last.
3. Nothing about the suitcase or its things changes unless somebody's hand is on them, and nothing
   appears from nowhere.
4. The notes describe only what really happens, and aren't written until it has happened. Nothing of
   a lap's notes or sketch can be seen, however faintly, before that lap's kindness is done.
5. Each seed has its own chain of people, and the same seed always makes the same file.
6. The file plays by itself, with no script, no font and no other file.
7. Any story that's shown, in words or as a picture, comes from a seed that the user gave or is told.

## Other rules
- Every story uses the ribbon, and both stands the suitcase up and lays it down. No stranger,
  kindness or arrangement comes twice, and all the lost property is on the rack at the start.
- Anyone may do any kindness, but a seed prefers a story that's in character for its people.
- A stranger says their reason aloud, and the thing that they've noticed is ringed in red.
- The suitcase shivers under the air vent whenever it hasn't got the scarf. The last note is always
  "Subject seems cold."
- A lap is timed from when one stranger lets the suitcase go until the next one does. Tilt is
  measured from upright.
- The observer rubs the notes out at the end of the loop.
