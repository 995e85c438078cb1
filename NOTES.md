# Notes

## Open questions
- Should stopping early lose? The brief only punishes repeats, so a player who plays three clean beats, or none, can't lose.
- Do players take turns? We take them to play side by side, so "finished first" compares beat numbers, each counted from the start of that player's own performance.

## Rules that must always hold
1. Nobody loses for a phrase that they didn't play twice running.
2. No stutter gets past the referee, whether it's one beat long or a thousand. The ranges expand to exactly the stutters that a slow comparison of every phrase finds, each counted once.
3. The loser is whoever's stutter finished first, and that's the stutter shown. The order in which players are listed never decides it.
4. Neighbouring repeats of one length come as one range, so hammering a single drum is cheap to judge.
5. The solo is a million beats on three drums, with no stutter.
6. The solo gets the same audit as anyone's playing, and a repeat planted anywhere in it is caught.
7. The audit takes seconds at most, and reuses its scratch space. Nothing left there by one player changes another's verdict.
