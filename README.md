# Drum Duel Referee

In a drum duel, you lose the moment you play any phrase twice in a row, whether it's one beat long or a thousand. We call that a stutter. This command is for contest organisers. You give it each player's beats, and it finds every stutter, names the loser, and shows the stutter that finished first. To boast, it composes a million-beat solo that has none, and audits it like anyone's playing.

## Judging a duel

Build the referee with `stet build -o referee`, and give it a score:

    $ printf 'Ann: KSHK | SKHS | KH\nBo: SKHS | HKSH | KS\n' | ./referee judge
    Ann: 10 beats, 1 stutter, the first ending on beat 10
    Bo: 10 beats, 2 stutters, the first ending on beat 9

    Bo loses on beat 9, for playing 3 beats twice running:
      SHK  (beats 4 to 6)
      SHK  (beats 7 to 9)

The loser is whoever completes a stutter on the earliest beat. Players who do so on the same beat lose together. The exit code is 0 if nobody loses, 1 if somebody does, and 2 if there's no verdict.

`judge` reads a file, or else standard input. Each line of a plain score is a name, a colon and beats. Each ASCII letter or digit is a beat on its own drum, so `K` isn't `k`. Spaces, tabs, `|` and lines that start with `#` are ignored. A name that comes up again carries on with the same performance.

`--all` lists every stutter, with neighbours of one length as a range:

    $ echo 'Animal: KKKKKK' | ./referee judge --all
    Animal: 6 beats, 9 stutters, the first ending on beat 2
      1 beat twice, starting on beats 1 to 5
      2 beats twice, starting on beats 1 to 3
      3 beats twice, starting on beat 1

    Animal loses on beat 2, for playing 1 beat twice running:
      K  (beat 1)
      K  (beat 2)

## Judging drum tabs

`judge --tab` reads tabs, which can have rests, and drums that are struck together:

    $ ./referee judge --tab <<'END'
    Ann:
    HH|x-x-|x-x-|
    SD|--o-|--o
    BD|o---|o

    Bo:
    HH|xx--|---x|
    BD|o---|o--o|
    END
    Ann: 8 beats, 1 stutter, the first ending on beat 8
    Bo: 8 beats, clean

    Ann loses on beat 8, for playing 4 beats twice running:
      BD+HH - HH+SD -  (beats 1 to 4)
      BD+HH - HH+SD -  (beats 5 to 8)

Comments, names, ties, exit codes and `--all` work as above. Any other line with a colon names the player of the rows below it, unless a `|` comes before its first colon. So a name in a tab can't hold a `|`, though one in a plain score can. A row is a drum's name in ASCII letters and digits, a `|`, and then cells and bar lines. Spaces and tabs may stand around the drum's name and at the row's end. A cell is `-` for no stroke, or any ASCII letter or digit for a stroke. Which one makes no difference, so an open hi-hat needs its own row.

Rows that follow one another make a staff, which a blank line or a name ends, and a comment doesn't. Each column of cells is one beat: the set of drums struck in it. A drum with no row in a staff is silent there.

A staff is as long as its longest row. Any row may stop short, as Ann's last two do, after any cell or bar line, even its opening `|`. Its drum is silent until that staff ends.

A beat with no stroke is a rest, which is numbered and compared like any other. But a repeat of nothing but rests is no stutter, so `SD|o----` is clean, and `SD|o-o-` loses on beat 4.

## The solo

    $ ./referee boast
    Referee: 1,000,000 beats, clean

    Nobody loses: no phrase was played twice running.

The solo grows from one kick by Leech's substitution, on kick, snare and hi-hat. `./referee solo` prints it, so you can edit it and hand it to `judge`, and `solo --tab` prints it as a tab. Or have `--plant START LENGTH` repeat a phrase over the beats that follow it. A second `--plant` is refused. The joins often make short stutters of their own, which may finish first:

    $ ./referee boast --plant 500000 1000 --all
    Referee: 1,000,000 beats, 3 stutters, the first ending on beat 501,000
      1 beat twice, starting on beat 500,999
      1,000 beats twice, starting on beat 500,000
      3 beats twice, starting on beat 501,997

    Referee loses on beat 501,000, for playing 1 beat twice running:
      S  (beat 500,999)
      S  (beat 501,000)

## Slips that can give a wrong verdict

The referee judges what's typed. Each of these can change the verdict with no warning, so check that the verdict lists the players and the numbers of beats that you expect.

- **A heading starts a player.** The rows below `Chorus:` go to a player called Chorus, and in a plain score, `Round: 11` is a player who loses.
- **Commenting out a name gives its rows to the player above.** In a tab, `#Bo:` hides Bo's name, but not Bo's rows.
- **Don't double-space a tab.** A blank line between two rows ends the staff, so they're played one after the other. `HH|x-x-|` straight above `SD|--o-|` is 4 beats, clean. With a blank line between them, it's 8 beats, and loses on beat 4.
- **A tab that's cut off in mid-row passes for one with a short row.** The missing strokes become silence, which can make a clean player lose.
- **Letters and digits are taken literally.** In a tab, `0` is a stroke, and `HH` and `hh` are two drums. In a plain score, `HH` is two beats.
- **Only some repeat counts are refused.** Anything else in a row is played as strokes, such as `SD|x2`, `SD|o--|x2|`, `SD|o--|2` and `SD|o--|twice`.
- **Names that differ by more than capitals or spaces are two players.** That goes for `Zoe` and `Zoë`, for `Strauß` and `STRAUSS`, and for two that differ by look-alike letters or by an invisible character that isn't a space.
- **Joining files can hide a line.** If one file ends in a comment with no line ending, the next file's first line becomes part of that comment.
- **A file that isn't watched can be saved while it's read.** The verdict may then be on parts of two versions. So if a file may be saved during judging, name it, as in `referee judge final`.

## What's proved, and what's only tested

The proofs are about the beats as they were read. Most of the way from your text to those beats, and from the findings to the printed verdict, is only tested. That the referee never panics or hangs is only tested too. A stutter is any repeat with a stroke in it, as src/repeats.stet defines it, and the lemmas are in src/proofs.

**Proved of judging**
- An audit misses no stutter and invents none. Its count is what a slow comparison of every phrase gives, and the stutter that it names finished first. Nothing left over from an earlier player's audit changes that.
- Silence never loses, and never hides a stutter.
- Both hold on any number of cores, assuming that the library's `cores.map` gives what a plain loop would.
- A player is picked as a loser exactly when they played a stutter and nobody finished one sooner, and that's the stutter picked to be shown. Once the verdict is printed, the exit code is 1 if anybody stuttered, and 0 if not.
- The ranges found for `--all` expand to exactly the stutters that were played, each once, and each range is as wide as it can be.
- The search allocates no memory, once it has its scratch space. For `--all`, making room for the ranges and copying them out do, and the search is run again if they need more room.
- The solo that `boast` composes is a million beats on three drums. Without `--plant`, it's the one that `solo` composes. With it, the phrase really is played twice, and no beat outside the repeat changes.

**Proved of reading**
- In a plain score, each beat after a line's colon is added in order, and only spaces, tabs and bar lines are passed over. Packing a player's beats, or joining two stretches of them, changes none.
- No row joins a staff unless it lines up with every row that's already there, as far as the shorter goes. The staff is as long as the longest of them.
- In a tab, a row adds its drum to just the columns where it has a stroke, whichever rows came before. So a short row adds just what it would if it were filled out. No stroke is added on a bar line, or past the end of its staff.
- Two different sets of a player's drums are never taken for the same beat, nor one set for two. Only a beat with no drum is a rest.
- No score or tab is accepted with two names that are alike.

**Checked on every run**
- Each player's first stutter is also compared with their beats again, one at a time.

**Only tested**
- Every beat or stroke that's typed reaches the audit, under the right player. That covers which characters are beats or strokes, telling names from rows and comments, putting a large file's pieces back in order, and turning a staff's columns into beats.
- Reordering a staff's rows never changes the verdict, or whether there is one. The same playing gets the same verdict, whether or not its rows stop short, and wherever it's cut into bars and staves, so long as no row ends in a count.
- The right input is refused, and the earliest mistake is the one reported. That covers which names count as alike, a row that ends in a count, a `|` in a tab's name, the other mistakes, and a watched file that changes while it's read.
- The command refuses a second `--plant`, hands the players or the solo to the audit, and passes on the exit code.
- What's printed is right. That covers the solo in either notation, the wording, the drums in a phrase, the numbers, the order of the ranges, and that each loser and each range is printed once.
- The solo has no stutter. The tests run the proved audit on it, and the substitution passes Crochemore's test, which doesn't use the search.
- The referee is fast.

The whole search is tested too. It's compared with the slow comparison on every performance of up to 13 beats on two drums or 8 on three, where one may be the rest, and with a plain Main-Lorentz search on generated ones of up to about 9,000 (src/plain.tests). test/reference.py compares the built program's counts and ranges with a search of another kind, on scores of up to a million beats and tabs of half that, and on one to four cores.

To check all of this, run `stet prove --thorough`, and then `stet test --thorough --scripts`. Each module's tests are beside it, those of the whole command are in src/main.tests and src/scenes, and the scripts in test/ run the built program.

## When there's no verdict

The referee refuses input that has a mistake, and says what's wrong. If there are several, it reports the one on the earliest line. It refuses a score or a tab that has no players. It also refuses two likely slips, since either could send the wrong player home:

- **Two names differ only in capitals or spaces,** such as `Ann` and `ann`, or `Jo Ann` and `Joann`. That goes for any alphabet, letter for letter, and any kind of space, including those with no width.
- **A comment could be a numbered player,** such as `#7 Ann: KK`, which has a digit right after its `#`, and a colon. Drop the `#` for a player, or put a space after it for a comment.

A tab is also refused for any of these:

- Something other than spaces and tabs follows a name's colon, a row comes before any name, or a line is of no known kind, such as `Hi-Hat|xxxx|:`.
- A row has a character that's neither a cell nor a bar line, such as a space, or the colon of a repeat sign in `HH|x-x-|:`.
- A row ends in a repeat count, such as `SD|o--|x2`. Repeats must be written out.
- Two rows of a staff don't line up as far as the shorter goes. So neither `SD|--o|` nor `SD|--o-o` can share a staff with `HH|x-x-|x-x-|`. The line given is that of the first row that fails to line up with one above it.
- A drum has a second row in one staff, however short either is.
- A player has a 33rd drum, or a 201st different set of drums, not counting the rest. For a set, the line given is its staff's last row.

A count is `x` or `X` and then digits, or digits and then `x` or `X`, as in `x2`, `X16` and `4x`. It's only recognised when it's all that follows a row's last bar line, and the opening `|` isn't one. If you do mean two strokes after the last bar line, type `xx`.

A file that changes while it's read gets no verdict, even if it has only grown, but only if it's watched. With or without `--tab`, the referee watches the size and modification time of just two kinds of input:

- It watches a regular file that's named, as in `referee judge final`.
- It watches a regular file on standard input that's still at its start and is open only for reading, as in `referee judge < final`.

All other input is judged as it arrives. That covers a pipe, a terminal, a file that's open for writing too (`referee judge <> final`), and one that a script has read part of (`{ read -r title; referee judge; } < final`), which is judged from where the script left off.

NOTES.md has the finer rules, such as which of two mistakes on one line is reported.

## How it works, and how fast

src/reading.stet feeds the input to src/score.stet or src/tab.stet, and each of those keeps its players in a roster (src/roster.stet). A tab is read on one core, and each set of drums becomes one byte (src/kit.stet), so both notations get the same search. src/panel.stet audits the players, and src/verdict.stet puts the result in words.

The search (src/stutters.stet) is Main-Lorentz: it halves the performance, and uses Z-arrays to find the repeats that cross each split, in O(n log n) time. Four things make it quick:

- Beats are packed into bits, two for each beat on three drums, and compared up to 512 at a time (src/performance.stet).
- The halving stops at stutters that fit in a 64-bit word. Those, with phrases of up to 31 beats, are found by comparing words (src/excerpt.stet).
- Nearly every longer phrase is ruled out before the Z-arrays are asked about it, by the same comparisons or by fingerprints (src/prints.stet). The Z-arrays are filled only as far as they're needed.
- Reading a large score, auditing and listing use all cores. Each core has its own scratch space. Set `STET_CORES` to use fewer.

We measured these with `bench/load.py FOLDER ./referee`, on four AMD EPYC cores with AVX-512, with the output thrown away. Each time is the median of 21 runs. The contest is 32 players with a million beats each, in a 38 MB file.

| Work | Time | Peak memory |
|-|-|-|
| `boast` | 1.7 ms | 3.7 MB |
| `solo` | 1.9 ms | 4.8 MB |
| `judge` on the contest | 19 ms | 14 MB |
| `judge --all` on the contest, which prints about 60 MB | 24 ms | 20 MB |
| A million beats on one drum, which hold 250 billion stutters | 5.4 ms | 4.9 MB |
| The same, with a slip every few thousand beats | 27 ms | 5.2 MB |
| A million beats on 62 drums, with a space after each | 240 ms | 5.9 MB |
| 200,000 players with four beats each | 65 ms | 75 MB |
| The solo as a tab | 7.4 ms | 5.1 MB |
| A tab of a million beats on nine rows | 50 ms | 5.9 MB |
| The same, cut into a million staves of one beat each | 320 ms | 5.6 MB |

Playing on many drums is slower, and so is playing that's chosen to defeat the fingerprints. src/main.counts is a profile for the compiler, and `bench/profile.sh FOLDER` takes a new one.
