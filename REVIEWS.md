# Reviews

## 2027-01-07, at cf3da23

**No bug found.**

### For the owner to decide
Each of these follows README.md or NOTES.md, but can send the wrong player home, or let one off, with no warning. The likeliest come first. A ` / ` stands for a line break, and all but the last two use `--tab`.

1. **A repeat count is played as strokes.** `Ann: / SD|o--|x2` loses on beat 5, for the "strokes" `x` and `2`. Should letters and digits after a first row's last bar line be refused when they look like a count?
2. **A heading starts a player.** In `Ann: / SD|o- / (blank) / Chorus: / SD|o-`, Ann's repeat goes to "Chorus", and nobody loses. In a plain score, `Round: 11` is a player who loses on beat 2. The only sign is an extra name in the verdict.
3. **A repeat sign still starts a player, if the row's label isn't a drum's name.** `Ann: / Hi-Hat|xxxx|: / SD|oo--|` calls Ann clean, and "Hi-Hat|xxxx|" loses. Without the colon, the line is refused. `Hi Hat|xxxx|:` and `|xxxx|:` also name players, as does the row indented by a no-break space that NOTES.md asks about. Should a tab refuse every name with a `|` in it?
4. **A tab that's cut short can make a clean player lose.** `Ann: / HH|x-x-| / SD|---o|` is clean. Cut off after `SD|--`, it loses on beat 4, since the stump passes for a short row. So what NOTES.md says of a score, that it's judged as if the players had stopped there, isn't true of a tab.
5. **Commenting out a name gives its rows to the player above.** In `Ann: / SD|o- / (blank) / #Bo: / SD|o-`, Ann loses on beat 4 for Bo's playing. In a plain score, the same `#` drops Bo's beats.
6. **Drums' names may differ only in capitals,** though players' may not. `Ann: / HH|x- / (blank) / hh|x-` is clean.
7. **Some spellings of one name are two players,** which hides a stutter that spans their lines. With `KS` on each line, nobody loses for `Strauß` and `STRAUSS`, `Νίκος` and `ΝΙΚΟΣ`, `Işık Ali` and `IŞIK ALI`, or `Ann` with and without a soft hyphen (U+00AD).
8. **Stopping early can't lose.** A player with no beats at all is "clean", so a name whose beats were left out isn't noticed.

### What was tried
- 24,000 generated tabs and scores, against a separate reader and slow referee, comparing the whole `--all` verdict or the line refused. They had short rows, comments, CR LF, byte-order marks, odd spaces, and stray or missing characters.
- 1,455 duels with sizes around the edges of words, pages and levels, with rests and up to 32 rows, against the search in test/reference.py.
- 32 and 33 drums, 200 and 201 sets, and which mistake is reported when another follows them.
- Four million beats of 13 hard kinds (silence, growing gaps, grooves in grooves, Fibonacci, Thue-Morse), in both notations. Also 100 million beats, a million tied players, and a megabyte name. A file on one or four cores and a pipe on three gave the same answers, and the slowest took 2.5 s.
- A tab that's appended to, cut, overwritten or replaced while it's read. A link, a folder, partly read input, a full disk, the edges of `--plant`, and `solo` piped into `judge` in each notation.

## 2027-01-07, second review, at 5d1bc86

**One bug found.** It's a narrow one, since it needs both an unusual redirection and a save during the read.

### Bug: a file on standard input can change while it's read, and still get a verdict
It happens if a script has read some of the file first, such as its title, or if the file is open for writing too. The padding here only makes the read last long enough to hit:

    version() { echo '# Final'; echo "Ann: $1"; yes '#' | head -n 20000000; echo "Ann: $2"; }
    version KS HK > final
    version HS KS > new
    (sleep 0.05; dd if=new of=final bs=1M conv=notrunc status=none) &
    { read -r title; ./referee judge; } < final

- **The right answer** is no verdict, and exit code 2. NOTES.md says "A file whose size or modification time changes while it's being read gets no verdict", and makes no exception. Ann is also clean in both versions, `KSHK` and `HSKS`, so rule 1 says that she can't lose.
- **The program** says that Ann loses on beat 4 for playing `KS` twice, and exits with 1, with no warning. It did so in five runs out of five. So did `./referee judge <> final`, and both forms with `--tab`, on the same beats written as tabs.
- With `cp new final` in place of `dd`, it dropped Ann's last line, and said "Ann: 2 beats, clean".
- `./referee judge final` and `./referee judge < final` refuse the same change, as they should.

### For the owner to decide
These are besides the first review's eight. Each follows README.md or NOTES.md, but can give a wrong verdict with no warning. The likeliest come first, and a ` / ` stands for a line break.

1. **A stray blank line in a tab plays a staff's rows one after another.** `Ann: / HH|x-x-| / SD|--o-|` is clean, but double-spaced, as pasted text can be, it loses on beat 4. It works the other way too. `Ann: / SD|o-o-| / # fill / T1|o---|` is one staff, and clean, though it loses if the comment was meant to start another.
2. **Joining files can hide a line.** If one round ends with a comment and no line ending, `cat` makes the next round's first line part of that comment. `Ann: KS / # end of round 1` and then `Ann: KS / Bo: KSH` has no loser. In a tab, the hidden name's rows go to the player above. Should the last line need an ending, or README.md warn of this?
3. **A tab's drum names are several beats in a plain score.** `Ann: HH SD BD` loses on beat 2, for `H` and `H`.
4. **In a tab, `0` is a stroke, and a row that counts the beats is a drum.** `Ann: / SD|1000|` loses on beat 2.
5. **More names that look the same are two players.** With `KS` on each line, nobody loses for `O'Neil` and `O’Neil`, which a phone or a word processor may swap unasked. The same goes for `Bo ❤` with and without U+FE0F, and for a Persian name typed with a space and with a half-space (U+200C). README.md says that spaces with no width count as spaces, and a line of only U+200C is blank, but in a name it's a letter.

### What was tried
- 2,874 scores of 1 MB or more, with mistakes, clashes, new players, CR LF and byte-order marks placed where the file is cut into pieces. On 1 to 64 cores, each matched a separate reader, and the same bytes through a pipe.
- 587 duels in both notations, with repeats and silences placed where a performance is shared between cores, on 1 to 256 cores, built with and without AVX-512. The whole verdict and the exit code matched those worked out from test/reference.py's search.
- 144,664 Unicode characters in names, composed and decomposed, and 3,797 pairs of cases. Every letter-for-letter pair was refused, and no two different letters were.
- Input from a terminal, a socket and a non-blocking pipe, and a byte at a time. 60 MB of `--all` sent to slow readers, with the program stopped and continued. Closed streams, interrupts, and about 50 odd command lines and values of `STET_CORES`.
- 36 shapes of input that might take quadratic time, such as a row of 100 million beats through a pipe, one huge player among 500,000 small ones, and a million Turkish names. The slowest took 2 s.
