# Notes

## Open questions
None.

## Rules that must always hold
1. Nobody loses for a phrase that they didn't play twice running, or for a repeat of nothing but rests.
2. No stutter gets past the referee, whether it's one beat long or a thousand, and however many rests are in it or around it. The ranges expand to exactly the stutters that a slow comparison of every phrase finds, each counted once.
3. The loser is whoever's stutter finished first, and that's the stutter shown. The order in which players are listed never decides it.
4. Neighbouring repeats of one length come as one range, so hammering a single drum is cheap to judge.
5. The solo is a million beats on three drums, with no stutter. It gets the same audit as anyone's playing, and a repeat planted anywhere in it is caught.
6. The audit takes seconds at most, and reuses its scratch space. With `--all`, only the list and the notebook that it's copied from take more memory. Nothing left there by one player changes another's verdict.
7. The answer is the same on any number of cores, whether it's a verdict or a mistake, and the mistake that's reported is the earliest.
8. No verdict lists two players whose names differ only in capitals or spaces, however far apart their lines are.
9. A tab's layout never changes its verdict, so long as no row is left ending in a count. The same playing may be cut into bars and staves anywhere, and its rows may stop short or be filled out with dashes and bar lines. Reordering a staff's rows never changes the verdict, or whether there is one.
10. In a tab that's accepted, every stroke is judged in the column where it stands, no row ends in a count, and no player has a `|` in their name.

## Other rules

### Verdicts
- Players play side by side, so "finished first" compares beat numbers, each counted from the start of that player's own performance.
- Stopping early doesn't lose a duel, so a player who plays three clean beats, or none, can't lose. A plain score needs no end mark, so one that was cut short among its beats is judged as if the players had stopped there.
- Stutters that overlap, or lie inside others, all count: `KKKK` has four.
- `--all` orders a player's ranges by the beat on which each one's first stutter finishes, and then by length.
- A phrase of more than 48 beats is shown by its first and last 24, with `...` between them. In a tab, the dots have a space on each side.

### Names, comments and lines
- Any kind of space is ignored around a name or before a comment's `#`. That includes a no-break space, a zero-width one and a byte-order mark, so files that start with one can be joined.
- An accented letter is the same whether it's typed as one character or two, and is printed as one. A name can't hold a colon or a control character, or start with `#`.
- Capitals include Turkish ones, where I goes with ı, and İ with i. So "Yılmaz" clashes with "YILMAZ", and "Ali" with both "ALI" and "ALİ". "Sıla" and "Sila" are two players. A name's capitals are read all the Turkish way or all the usual way, so "Işık Ali" and "IŞIK ALI" are two as well.
- Lines end with LF or CR LF. A comment that goes on after any other line break, such as a lone CR, is refused, since it could hide a player.
- Only a tab has rests. In a plain score, a `-` among the beats refuses the whole score, with its line and column. So does anything else there but an ASCII letter or digit, a space, a tab or a `|`.
- In a tab, a line of any kind of space is blank, and so ends a staff.
- A drum counts toward a player's 32 as soon as a row names it, even if it's never struck.

### Which mistake is reported
- A clash of names is reported on the first line that has the later spelling. The message quotes both, as a verdict would print them.
- Within a line, a clash of names comes before a bad beat, or anything after the colon in a tab. But a line that isn't UTF-8 is refused for that first, and so is a numbered comment with a line break in it.
- Within a row, a character that isn't a cell comes first, and then a count, ahead of any other mistake. So `HH|:x-x-:|x2` is refused for its colon, and `SD|o--| x2` for its space.
- A staff that passes 200 sets is reported ahead of a bad comment or name below its last row. But a line of no known kind straight after it is reported in its place, since that may be a mistyped row of it.

### The command line
- `--plant` refuses a phrase whose repeat would run past the end of the solo.
- `--all` and `--tab` may be repeated.
- `solo --tab` prints five bars of 13 beats to a staff.
