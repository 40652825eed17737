# Reviews

## 2027-01-07, at 61b2c08
**No bug was found.**

### What was tried
- **Seeds 0 to 9,999, season by season,** against a model written for this review. Only the vowel
  that is traveling ever crosses a border, and none leaves the mouth. Every crowding is settled, and
  a home is empty when the news says so. Under each warning that can be told, a reader of the news
  learns every spelling, in order.
- **Seeds 0 to 1,499 with all eight warnings, piped.** The news of the words, the deed and the
  trails match that model, and the news of the vowels is the same under each. A warning is refused
  exactly when it would arrive unchanged.
- **Command lines and pipes:** empty, repeated and non-UTF-8 names, seeds at and past both limits,
  CR LF, a byte-order mark, a line of 50 MB, closed input, a full disk, and the program piped into
  itself.
- **On a terminal,** read at 80 by 24 and 30 by 24: `w`, `a`, `y`, `b`, `s`, the largest seed, a
  stray line that wraps, resizing, Ctrl-Z and Ctrl-C.
- **240 runs of random commands and resizes,** from 0 by 0 to 250 by 70, with every kind of color
  and with `--scroll`. None panicked, hung or left the cursor hidden. Their pictures weren't read.
- **The pace.** A calm season takes about its 50 ms up to 480 by 135, and 63 ms at 640 by 180 (one
  run each, not counting a terminal's own drawing).

### For the owner to decide
Both are deliberate, and NOTES.md gives them.
1. **`w` passes over a warning without a word.** In `4 --warning flaw`, `w` goes from SEE THE FLAW
   to FOOL THE TALL, though the ticket's order has BAIT THE LINE next. `4 --warning line` is
   refused, and says that it would arrive unchanged. A viewer who only types `w` is never told why
   one of the eight is missing. This is the open question in NOTES.md.
2. **A narrow screen drops both trails, and doesn't say so.** At 30 by 24, `0 --warning pool` and
   then `s` shows an ending with neither. README.md's "Running it" says that all the text is whole
   at that size, and only its list of tests mentions the exception. `--scroll` or a wider window
   shows them.

The other named gap, that Ctrl-Z may leave the cursor hidden, didn't show in one Ctrl-Z and 100
stops by a signal.

## 2027-01-07, again, at 6e64660
**No bug was found.** This review looked where the first one didn't.

### What was tried
- **The screen after random use,** in tmux. Each of 278 runs had ten random commands, resizes, stray
  lines (arrow keys, tabs, wide characters) or erased typing, from 30 by 24 to 170 by 55, with every
  kind of color. After a last `y` or `s`, and often more resizes, its text, colors and cursor matched
  those of a fresh run that was sent straight there.
- **Commands at awkward moments.** Of 1,500 typed just as a season or a check of the window's size
  ended, none was lost. Lines that were piped in a byte at a time told the same story as when they
  came at once.
- **Terminals that misbehave:** Ctrl-S for 100 seconds, Ctrl-C during Ctrl-S, a hang-up (also with
  its signal ignored), a non-blocking terminal, and nine settings of TERM. A pipe stays plain under
  FORCE_COLOR and its like. Seed 0 in full color prints 20 MB, and reaches its deed in 119 seconds
  over a link of 10 Mbit/s, and in 174 over 1 Mbit/s.
- **Seeds 10,000 to 259,999, and 100,000 around the wrap from 2^64 - 1 to 0.** None panicked, pushed
  a bystander over a border, called a taken home empty, or ended partway through a chase. Each can
  tell at least two warnings, and 1 in 43 of the other warnings is refused, much as README.md says.
  Around the wrap, no pair of trails is longer than the pair that the tests fit on the screen.
- **The clusters' names** in every near collision of seeds 0 to 3,999. None is lost at 40, 60 or 80
  columns by 24 rows. For narrower screens, see below.

### For the owner to decide
The first review's two still stand. NOTES.md allows both of these, or nearly.
1. **A cluster can lose its name at 30 by 24,** where README.md says that all the text is whole. In
   seed 40, `y 95` shows no OH+OO, which is the vowel of BITE. The name is there in years 94 and 96,
   and at 80 by 24. Without color, nothing else says which cluster that is. It happens in 13 of those
   4,000 seeds, for at most 12 seasons, and in one of them at 37 columns too. NOTES.md says that a
   name may be left out "in a tiny picture", but not that this size is one.
2. **After Ctrl-Z and `fg`, a pause or the last question isn't drawn again.** In seed 0, type `y 20`
   or `s`, and then Ctrl-Z, `clear` and `fg`. The screen has no picture, hint or question, so the
   program looks hung. A stray line brings them back, but Enter, the likelier try, ends the pause or
   starts the next seed. NOTES.md gives this for year 0 and a pause, and not for the last question.
