# Reviews

## 2027-01-07, at cf3da23

**No bug found.**

### For the owner to decide
Each of these follows README.md or NOTES.md, but can send the wrong player home, or let one off, with no warning. The likeliest come first. A ` / ` stands for a line break, and all but the last two use `--tab`.

1. **A repeat count is played as strokes.** `Ann: / SD|o--|x2` loses on beat 5, for the "strokes" `x` and `2`. Should letters and digits after a first row's last bar line be refused when they look like a count?
2. **A heading starts a player.** In `Ann: / SD|o- / (blank) / Chorus: / SD|o-`, Ann's repeat goes to "Chorus", and nobody loses. In a plain score, `Round: 11` is a player who loses on beat 2. The only sign is an extra name in the verdict.
3. **A repeat sign still starts a player, if the row's label isn't a drum's name.** `Ann: / Hi-Hat|xxxx|: / SD|oo--|` calls Ann clean, and "Hi-Hat|xxxx|" loses. Without the colon, the line is refused. `Hi Hat|xxxx|:` and `|xxxx|:` also name players, as does the row indented by a no-break space that NOTES.md asks about. Should a tab refuse every name with a `|` in it?
4. **A tab that's cut short can make a clean player lose.** `Ann: / HH|x-x-| / SD|---o|` is clean. Cut off after `SD|--`, it loses on beat 4, since the stump passes for a short row. So what NOTES.md says of a score, that it's judged as if the players had stopped there, isn't true of a tab.
5. **Commenting out a name gives its rows to the player above.** In `Ann: / SD|o- / (blank) / #Bo: / SD|o-`, Ann loses on beat 4 for Bo's playing. In a plain score, the same `#` drops Bo's beats.
6. **Drums' names may differ only in capitals,** though players' may not. `Ann: / HH|x- / (blank) / hh|x-` is clean.
7. **Some spellings of one name are two players,** which hides a stutter that spans their lines. With `KS` on each line, nobody loses for `Strauß` and `STRAUSS`, `Νίκος` and `ΝΙΚΟΣ`, `Işık Ali` and `IŞIK ALI`, or `Ann` with and without a soft hyphen (U+00AD).
8. **Stopping early can't lose.** A player with no beats at all is "clean", so a name whose beats were left out isn't noticed.

### What was tried
- 24,000 generated tabs and scores, against a separate reader and slow referee, comparing the whole `--all` verdict or the line refused. They had short rows, comments, CR LF, byte-order marks, odd spaces, and stray or missing characters.
- 1,455 duels with sizes around the edges of words, pages and levels, with rests and up to 32 rows, against the search in test/reference.py.
- 32 and 33 drums, 200 and 201 sets, and which mistake is reported when another follows them.
- Four million beats of 13 hard kinds (silence, growing gaps, grooves in grooves, Fibonacci, Thue-Morse), in both notations. Also 100 million beats, a million tied players, and a megabyte name. A file on one or four cores and a pipe on three gave the same answers, and the slowest took 2.5 s.
- A tab that's appended to, cut, overwritten or replaced while it's read. A link, a folder, partly read input, a full disk, the edges of `--plant`, and `solo` piped into `judge` in each notation.
