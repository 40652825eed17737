# Notes

## Open questions about the spec
There are none.

## Rules that must always hold
1. A word changes exactly when its vowel crosses from one old home into another, and it is spelled
   for the home that the vowel is in.
2. A word always wears its own vowel's color, or after a merger that of the vowel that swallowed it.
3. Vowels that merge never part again.
4. Time slows at each near collision, and only then.
5. The descendant never receives the warning that was sent, and acts on the words that did arrive.
6. A seed always tells the same history, and every history is labeled as invented.
7. The picture shows why a word changes. Each cluster and its name are where its vowel is, in that
   vowel's color, and a seam marks every border between two homes.
8. After Ctrl-C, the terminal has its cursor and its usual colors.
9. A reader of the news alone learns every spelling that the warning ever had, in order.
10. On a screen of 30 by 24 or larger, no sentence is cut off.
11. However the viewer reaches a season, it shows the same mouth, words, colors and news as when it
    is watched straight through. Moving never changes what happens next.
12. A word's trail runs from the word that was sent to the word that arrived, and each of its steps
    is in the news of that year.
13. The choice of warning never changes what the vowels do.
14. Naming a seed's own warning is the same as naming none.
15. After `fg` of a stopped program, the viewer sees where they are without typing anything,
    wherever the screen is redrawn.
16. On a screen of 30 by 24 or larger, every cluster is named, with or without `--scroll`.
17. `w` never leaves out a warning without naming it.

## Other rules that a user would notice
### Histories
- A seed is any whole number from 0 to 2^64 - 1, and the one after the last is 0. A random one is
  below 10,000. Seeds take the eight warnings in turn.
- Every history has at least four flights and one or two mergers. Each word of the seed's own
  warning has at least three spellings, though one of them may end as it began. One word of another
  warning may never change. THE never changes, and wears no vowel's color.
- Under another warning, the ancestor and the Keeper keep their names, and all that is about the
  words follows the warning that is being told.
- A `--warning` that is unknown or would arrive unchanged is refused with one line on standard error
  and status 2. With no seed, the random one is a seed that changes it.

### News and trails
- Every change of a word's spelling is news in its season, the verb's before the noun's. The
  exception is a waver: when the word's next two changes take it back and then forward again, both
  within four years of the first, only the first is news. The large warning shows them all.
- News stays on the screen for twelve years, unless a later season has more on the same subject. At
  a given size of window, the news about words always starts on the same row, under that about the
  vowels or a blank.
- The trails come just before the ending's closing line, the verb's first, each in its word's last
  color. A trail gives each spelling in the word's news that lasted: the next news is at least ten
  years later, by the printed years, or there is none. One that repeats the spelling before it is
  left out, and if none remains, the word "held on".

### Commands
- A line that isn't a command, such as `y`, `y 301` or `y -1`, is ignored, and doesn't end a pause.
  While the ending is being told, Enter brings its next line.
- For a move, the ending and the last question count as year 300. After one, Enter plays on at the
  usual pace, even after an `s`, and the ending is told again.
- `w` works wherever `a` does, and tells the present warning again if every other would arrive
  unchanged. It names those that it passes over in order and in their first colors, and no later `a`
  or move repeats that. Where lines are only added, the sentence comes just before the next heading,
  with no wait. Elsewhere it is up alone under the heading for two and a half seconds, before year
  0. Meanwhile Enter brings year 0 at once, playing, and other commands work as they would there.
- Piped input never interrupts a history: its lines are read as each one ends, and at once after a
  move. The program quits when it has no more. At a terminal, the end of the input ends a pause.
- If only the output is redirected, the program tells one history and asks nothing.

### The screen
- Year 0 stays up for six seconds, so that the opening can be read.
- Within a second of a new size of window, or of `fg`, whatever was on a redrawn screen is whole
  again, with none of the shell's text. A pause or the last question goes on waiting. Anything that
  is up for a set time gets no longer, even for the time that the program was stopped. A half-typed
  command outlasts a new size or the start of the ending, though it is no longer shown.
- If anything else moves the screen, the picture is whole again within two of its years. While time
  stands still, nothing is printed but for a typed line, a new size or `fg`.
- Both hints and the last question name the commands that move through time, and only the question
  names `w`. Below 66 columns the hint has a row of its own, under the years, and below 45 it only
  gives their letters. The mouth gives up the rows that the text needs, and keeps one size and place
  for as long as the window does.
- On a narrow screen the heading loses the title, and then the seed, and only says "invented".
- A name that would touch another in its row steps a row up or down. A cluster's name that still has
  no room takes the nearest place that the other clusters' names leave free, and below 30 by 24
  there may be none. The old homes' names give way, and may be left out.
- With 256 colors, the ground of every home is gray. In a picture made of characters, a spark is `*`
  or `x`, and `+` only joins names.
- Where the screen is redrawn, the ending has one of its own: the heading, the warning as large as
  it was, a line every two and a half seconds, and then the question. The deed stands out most.
  Lines keep their places, and no word is broken, even at a hyphen. Typing is on the last row but
  one, so nothing scrolls. From 80 by 24 up it all fits. Trails that are left out still take their
  five seconds, and a screen that is too short for the rest loses the last lines, but keeps the
  question. The mouth of year 300 is there whole if the text leaves 13 rows for it, and otherwise
  there are bands of tiles.
- Where lines are only added, the mouth is drawn at the start, at the end, and whenever the vowel of
  one of the words crowds another. A move prints that season's own news and its mouth, once. A new
  size or `fg` prints nothing.
