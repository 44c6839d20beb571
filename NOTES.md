# Notes

## Open questions
- The spec names a pilot, a child, a cleaner and a nurse. They're taken as one chain that could
  happen, and not as a part of every chain.
- The spec doesn't say where the ribbon comes from, or where it ends up. Here everything that's lent
  to the suitcase comes from a lost-property rack in the picture, and has to go back there.

## What must always hold
1. The loop has no seam. The last moment is the first, down to the last ribbon.
2. On every lap one stranger does one kindness, which answers something that the last one left and
   that you can see. The first stranger answers the last.
3. Nothing happens to the suitcase or its things unless somebody's hand is on them, and nothing
   appears from nowhere.
4. The notes describe only what really happens, and never before it has happened.
5. Each seed has its own chain of people, and the same seed always makes the same file.
6. The file plays by itself, with no script, no font and no other file.
