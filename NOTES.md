# Notes

## Open questions about the spec
- Does rule 15 cover Ctrl-Z, `bg` and then `fg`? A shell may send no signal when it brings back a
  job that is running, and asking who has the terminal would need new access. So the screen is
  redrawn at `bg`, and a pause may stay blank after that `fg`. Ctrl-Z and `fg` bring it back.

## Rules that must always hold
1. A word changes exactly when its vowel crosses from one old home into another, and it is spelled
   for the home that the vowel is in.
2. A word always wears its own vowel's color, or after a merger that of the vowel that swallowed it.
3. Vowels that merge never part again.
4. Time slows at each near collision, and only then.
5. The descendant never receives the warning that was sent, and acts on the words that did arrive.
6. A seed always tells the same history, and every history is labeled as invented.
7. The picture shows why a word changes. Each cluster and its name are where its vowel is, in that
   vowel's color, and a seam marks every border between two homes.
8. After Ctrl-C, the terminal has its cursor and its usual colors.
9. A reader of the news alone learns every spelling that the warning ever had, in order.
10. On a screen of 30 by 24 or larger, no sentence is cut off.
11. However the viewer reaches a season, it shows the same mouth, words, colors and news as when it
    is watched straight through. Moving never changes what happens next.
12. A word's trail runs from the word that was sent to the word that arrived, and each of its steps
    is in the news of that year.
13. The choice of warning never changes what the vowels do.
14. Naming a seed's own warning is the same as naming none.
15. After `fg`, the viewer sees where they are without typing anything, wherever the screen is
    redrawn.
16. On a screen of 30 by 24 or larger, every cluster is named, with or without `--scroll`.
17. `w` never leaves out a warning without naming it.

## Other rules that a user would notice
- On a terminal it prints whole lines over the last ones, and a command is a line. With `--scroll`
  or in a pipe, it only ever adds lines.
- Ctrl-Z may leave the cursor hidden until `fg`, since the program has no right to send signals.
- There are six vowels, all long. THE never changes, and wears no vowel's color.
- A vowel that comes back to its own old home gets its word's first spelling back.
- A vowel that only passes through a home changes its word for as long as it is there.
- With 256 colors, the ground of every home is gray, since there are no tints that dark.
- A name that would touch another in its row steps a row up or down. A cluster's name that still has
  no room takes the nearest place in the mouth, in any direction, that the other clusters' names
  leave free. Below 30 by 24 there may be none. The old homes' names give way, and may be left out.
- Every change of a word's spelling is news in its season, except in a waver: when the word's next
  two changes take it back and then forward again, both within four years of the first, only the
  first is news. The large warning shows them all.
- When both words change in one season, the verb's news comes first. The screen shows the two
  together, one sentence after the other.
- A piece of news stays on the screen for twelve years, unless there is more on the same subject.
  At a given size of window, the news about words always starts on the same row. When there is none
  about the vowels, its place is blank.
- Each seed has its own warning, one of eight in turn. A seed is any whole number from 0 to
  2^64 - 1, and the one after the last is 0. A random one is below 10,000.
- Under another warning, the ancestor and the Keeper keep their names, and all that is about the
  words follows the warning that is being told. `a` keeps that warning. A typed seed, even the
  present one, or Enter at the last question, starts a seed with its own.
- A `--warning` that is unknown, or that would arrive unchanged in the given seed, is refused with
  one line on standard error and status 2. With no seed, the random one is a seed that changes it.
- `w` works wherever `a` does. It passes over any warning that would arrive unchanged, and if all
  the others would, it tells the present one again. The last question names it, and the hints don't.
- When `w` passes over any, it first names them in the order in which it passed them, in the colors
  in which they are first spoken: "Passed over for arriving unchanged: FLEE THE POOL, SEE THE FLAW."
  Where lines are only added, that comes just before the next heading, with no wait. No later `a` or
  move shows it again.
- Where the screen is redrawn, the heading and that sentence are up by themselves for two and a half
  seconds, and then year 0 has its six. Meanwhile Enter brings year 0 at once, playing, and any
  other command works as it would in that year 0. A resized window is drawn again within a second.
- Both hints and the last question name the commands that move through time. Below 66 columns the
  hint has a row of its own, under the years, and below 45 it only gives their letters. The mouth
  gives up the rows that the text needs, and keeps one size and place for as long as the window does.
- If the screen is too narrow for the label with its seed, the heading only says "invented".
- Every history has at least four flights and one or two mergers. Each word of the seed's own
  warning goes through at least three spellings, though one of them may end as it began. One word of
  another warning may never change at all.
- Year 0 stays up for six seconds, so that the opening can be read.
- Within a second of `fg`, a screen that is redrawn is whole again, with none of the shell's text.
  A pause goes on at the same season, and the last question still waits. Anything that is up for a
  set time, as year 0 is, counts the time for which the program was stopped. `--scroll` prints
  nothing for `fg`.
- If anything else moves the screen, the picture is whole again within two of its years. That waits
  while time stands still, in year 0 or a pause.
- In a pause or in year 0, a resized window is drawn again within a second, showing the same season.
  The pause goes on, and year 0 gets no longer. A half-typed command still works, though it is no
  longer shown. Except for a new size or `fg`, a paused screen prints nothing.
- A line that isn't a command is ignored, and doesn't end a pause. `y`, `y 301` and `y -1` aren't
  commands. While the ending is being told, Enter brings its next line.
- A move works at any time, and the ending and the last question count as year 300. It leaves the
  history paused. Enter plays on at the usual pace, even after an `s`, and the ending is told again.
- Where lines are only added, a move prints that season's own news and its mouth, once.
- Piped input never interrupts a history: its lines are read as each one ends, and at once after a
  move. The program quits when it has no more. At a terminal, the end of the input ends a pause.
- Before its closing line, the ending has each word's trail, the verb's first. It gives each
  spelling in the word's news that lasted: the word's next news is at least ten years later, by the
  printed years, or there is none. One that repeats the spelling before it in the sentence is left
  out, and if none remains, the word "held on". All of them wear the word's last color.
- Where the screen is redrawn, the ending has a screen of its own: the heading, the warning as large
  as it was, a line every two and a half seconds, and then the question. The deed stands out most.
  Lines keep their places, nothing scrolls, and no word is broken, even at a hyphen. The mouth is
  whole or absent. A resized window is drawn again within a second, also at the question.
- From 80 by 24 up, that screen has all of the ending at once. From 30 by 24 up it does too, except
  that both trails are left out if they don't fit. They still take their five seconds. A screen that
  is too short for the rest loses the last lines, and keeps the question.
- The ending's screen has the mouth of year 300 if the text leaves 13 rows for it, and otherwise
  bands of tiles. Typing there is on the last row but one, so that Enter scrolls nothing. A command
  that is half typed as the ending starts still works, though it is no longer shown.
- In a picture made of characters, a spark is `*` or `x`, and `+` only joins names.
- If only the output is redirected, the program tells one history and asks nothing.
- Where lines are only added, the mouth is drawn at the start, at the end, and whenever the vowel of
  one of the words crowds another.
