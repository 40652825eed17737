# Reviews

## 2027-01-07, at 61b2c08
**No bug was found.**

### What was tried
- **Seeds 0 to 9,999, season by season,** against a model written for this review. Only the vowel
  that is traveling ever crosses a border, and none leaves the mouth. Every crowding is settled, and
  a home is empty when the news says so. Under each warning that can be told, a reader of the news
  learns every spelling, in order.
- **Seeds 0 to 1,499 with all eight warnings, piped.** The news of the words, the deed and the
  trails match that model, and the news of the vowels is the same under each. A warning is refused
  exactly when it would arrive unchanged.
- **Command lines and pipes:** empty, repeated and non-UTF-8 names, seeds at and past both limits,
  CR LF, a byte-order mark, a line of 50 MB, closed input, a full disk, and the program piped into
  itself.
- **On a terminal,** read at 80 by 24 and 30 by 24: `w`, `a`, `y`, `b`, `s`, the largest seed, a
  stray line that wraps, resizing, Ctrl-Z and Ctrl-C.
- **240 runs of random commands and resizes,** from 0 by 0 to 250 by 70, with every kind of color
  and with `--scroll`. None panicked, hung or left the cursor hidden. Their pictures weren't read.
- **The pace.** A calm season takes about its 50 ms up to 480 by 135, and 63 ms at 640 by 180 (one
  run each, not counting a terminal's own drawing).

### For the owner to decide
Both are deliberate, and NOTES.md gives them.
1. **`w` passes over a warning without a word.** In `4 --warning flaw`, `w` goes from SEE THE FLAW
   to FOOL THE TALL, though the ticket's order has BAIT THE LINE next. `4 --warning line` is
   refused, and says that it would arrive unchanged. A viewer who only types `w` is never told why
   one of the eight is missing. This is the open question in NOTES.md.
2. **A narrow screen drops both trails, and doesn't say so.** At 30 by 24, `0 --warning pool` and
   then `s` shows an ending with neither. README.md's "Running it" says that all the text is whole
   at that size, and only its list of tests mentions the exception. `--scroll` or a wider window
   shows them.

The other named gap, that Ctrl-Z may leave the cursor hidden, didn't show in one Ctrl-Z and 100
stops by a signal.
