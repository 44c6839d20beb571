# Reviews

## 2027-01-07, after `--seconds` was added
One small bug, in how a refusal is reported. None was found in a story, a picture or a loop's length.

### Bugs
1. **A bad `--seconds` or wish isn't reported if the seed is bad too.**
   - Input: `--seed x --seconds 20 --laps 6`.
   - Right answer: exit 2, with a line for each of the three faults, and "60 to 300" in the one for
     `--seconds`. NOTES.md says "A refusal has a line for each fault, which names its options and
     says what would be accepted", and the ticket has a bad `--seconds` refused "along with any
     other faults", with a line that gives the range.
   - What it did: exit 2, and only `--seed has to be an integer (see --help)`.
   - These break the same rule. Each is still refused, and nothing is made.
     - `--seed 18446744073709551616 --seconds 20` says only `--seed is out of range (see --help)`,
       and the help doesn't give the seed's range.
     - `--seed 0 --laps 6 --seconds` says only that `--seconds` needs a value.
     - `--seed 0 --seconds --out slot.svg`, as from an empty shell variable, says only `it doesn't
       take any operands`, and doesn't name `--seconds`.
     - `--seed 0 --laps 7 --laps 6` doesn't say that 6 is wrong, though `--laps 6 --laps 7` does.
       `--for Oslo --for 123` is the same.

### For the owner to decide
- **Short slots are hard to read.** With `--seed 38 --seconds 60`, a reason is up for 2.4 to 3.1 s,
  and a farewell for 0.5 s. Without the option it's 6 to 7.8 s, and 1.2 s.
- **The first lap's time includes the end of the loop.** With `--seed 0 --seconds 60`, "Lap 1:
  7.95 s" is on the page 4 s after the file is opened. A screen that plays it once never shows that
  lap whole.
- **A long name without a space is too small to read on the label** at 1280 by 800, as with `--for
  Thiruvananthapuram`. It's also written in the inset and the margin.
- **A second `--seed` or `--out` silently replaces the first,** though two different values of a wish
  are refused. `--out a --out b` exits 0 and saves only b.

### What was tried
- 2,410 random mixes of seed, things, length, cast, givers and accented cities, with every slot from
  60 to 300. Each wish was granted, and nobody came twice. Every animation lasted as long as the
  slot, or went into it evenly, and the lap times scaled with it. The words and the title didn't
  change, and the 500 files whose own length is a whole number were the same with that slot.
- About 80 odd command lines: signs, fractions, huge numbers, empty and repeated values, bad UTF-8,
  and several faults at once. Saving through a link, to a folder, after a refusal and from four runs
  at once, and printing to a full disk.
- Each reason in those stories, read against the arrangements in which it's said.
- In Chromium: frames at 60 s and 300 s, the largest seed, long names, and the reasons that put a
  thing under the umbrella or the scarf. All sixteen strangers are wholly off the page when they
  come and go. No other browser was tried.
- In 3,000 more files, no speech bubble runs under the inset.
