# Reviews

## 2027-01-07, after `--seconds` was added
One small bug, in how a refusal is reported. None was found in a story, a picture or a loop's length.

### Bugs
1. **A bad `--seconds` or wish isn't reported if the seed is bad too.**
   - Input: `--seed x --seconds 20 --laps 6`.
   - Right answer: exit 2, with a line for each of the three faults, and "60 to 300" in the one for
     `--seconds`. NOTES.md says "A refusal has a line for each fault, which names its options and
     says what would be accepted", and the ticket has a bad `--seconds` refused "along with any
     other faults", with a line that gives the range.
   - What it did: exit 2, and only `--seed has to be an integer (see --help)`.
   - These break the same rule. Each is still refused, and nothing is made.
     - `--seed 18446744073709551616 --seconds 20` says only `--seed is out of range (see --help)`,
       and the help doesn't give the seed's range.
     - `--seed 0 --laps 6 --seconds` says only that `--seconds` needs a value.
     - `--seed 0 --seconds --out slot.svg`, as from an empty shell variable, says only `it doesn't
       take any operands`, and doesn't name `--seconds`.
     - `--seed 0 --laps 7 --laps 6` doesn't say that 6 is wrong, though `--laps 6 --laps 7` does.
       `--for Oslo --for 123` is the same.

### For the owner to decide
- **Short slots are hard to read.** With `--seed 38 --seconds 60`, a reason is up for 2.4 to 3.1 s,
  and a farewell for 0.5 s. Without the option it's 6 to 7.8 s, and 1.2 s.
- **The first lap's time includes the end of the loop.** With `--seed 0 --seconds 60`, "Lap 1:
  7.95 s" is on the page 4 s after the file is opened. A screen that plays it once never shows that
  lap whole.
- **A long name without a space is too small to read on the label** at 1280 by 800, as with `--for
  Thiruvananthapuram`. It's also written in the inset and the margin.
- **A second `--seed` or `--out` silently replaces the first,** though two different values of a wish
  are refused. `--out a --out b` exits 0 and saves only b.

### What was tried
- 2,410 random mixes of seed, things, length, cast, givers and accented cities, with every slot from
  60 to 300. Each wish was granted, and nobody came twice. Every animation lasted as long as the
  slot, or went into it evenly, and the lap times scaled with it. The words and the title didn't
  change, and the 500 files whose own length is a whole number were the same with that slot.
- About 80 odd command lines: signs, fractions, huge numbers, empty and repeated values, bad UTF-8,
  and several faults at once. Saving through a link, to a folder, after a refusal and from four runs
  at once, and printing to a full disk.
- Each reason in those stories, read against the arrangements in which it's said.
- In Chromium: frames at 60 s and 300 s, the largest seed, long names, and the reasons that put a
  thing under the umbrella or the scarf. All sixteen strangers are wholly off the page when they
  come and go. No other browser was tried.
- In 3,000 more files, no speech bubble runs under the inset.

## 2027-01-07, a second look, mostly at the picture
One small bug, in the wording of two reasons. The refusal bug above is still there.

### Bugs
1. **Two reasons say that the suitcase is on the floor, where it never is.**
   - Input: `--seed 2` at 16.6 s (lap 2), and `--seed 14` at 32.4 s (lap 3). `--words` has the same
     lines. One or the other is in 507 of the first 4,000 seeds.
   - Right answer: a reason that fits a suitcase lying on the carousel. NOTES.md says "A reason
     doesn't put a thing where the picture doesn't show it", and two others were reworded for that.
   - What it did: the gardener says "Sunglasses! A film star, and on the floor.", and the climber
     "A hat! A gentleman, and left on the floor." Each time the suitcase is up on the carousel's
     ledge, at about the height of the speaker's knees. It may have been meant loosely, for "lying
     down", but the picture has a floor, and the speaker is standing on it.

### For the owner to decide
- **Two pictures pasted into one HTML page spoil the second,** without warning. With the text of
  seed 0 and then seed 25, at 55 s, the guard has the nurse's arms as well as his own, and a note is
  cut off at "ribbon fixed to har". Nothing promises that this works, but a page for a screen might
  be made that way. In `<img>` elements, the same two files' opening frames were right.
- **A tall accent on a short name touches "Welcome to" on the sign,** as with `--in Ñuñoa`,
  `--in Évora` or `--in Århus`. The name can still be read. Zürich and Malmö are clear.

### What was tried
- In Chromium, four frames of each kindness being done, in each posture that the first 4,000 seeds
  have for it (39 in all). Also a whole lap at every half second, the rubbing out, the umbrella
  passing the inset, and 22 odd or accented names between the sign, label, inset and margin.
- The seam, by comparing pixels, in four files with and without a slot. At most 4 pixels of a million
  differ clearly across it, and at most 1 after 200 loops. Seed 0 played at 54 frames a second at
  1920 by 1080. No other browser was tried.
- 600 random mixes of seed, cast, givers and things, against a separate model of NOTES.md's rules for
  who takes which lap, when the seed's own story stays, and when it's "to order". All agreed. Each
  file, and its seed's own, is byte for byte what the program made before `--seconds` was added.
- Every pair of things with 8 and 9 laps, for 30 seeds each. The story varies with the seed.
- Saving to a pipe, a device, a private file, a hard link, a dangling or looping link, and long or
  odd names. A save that's cut short by a limit on file size exits 1, and keeps the old file.
