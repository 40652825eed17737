# Notes

## Open questions about the spec
- **How does a program that "reads and prints whole lines" flicker and tick?** On a terminal it prints
  whole lines over the last ones. It never takes over the keyboard, so a command is a line. Anywhere
  else, it only ever adds lines.
- **Whose color is "that vowel's color"?** It could be the word's own vowel, or the one whose old home
  it has entered. A word wears its own vowel's color, so that the eye can follow one cluster. The
  spelling already tells whose home it is in.

## Rules that must always hold
1. A word changes exactly when its vowel crosses from one old home into another, and it is spelled
   for the home that the vowel is in.
2. A word always wears its vowel's color.
3. Vowels that merge never part again.
4. Time slows at each near collision, and only then.
5. The descendant never receives the warning that was sent, and acts on the words that did arrive.
6. A seed always tells the same history, and every history is labeled as invented.
