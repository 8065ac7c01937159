# Notes

## Open questions about the spec
- "Whole-file, process-owned and open-file locks" are taken to be `flock`, `fcntl(F_SETLK)` and
  `fcntl(F_OFD_SETLK)`. The last two can also lock a range of bytes. The spec doesn't mention
  ranges, so every lock here covers the whole file.
- The spec doesn't say whether the tutor remembers a student. It doesn't: each game starts afresh.
- The spec doesn't say what a belief predicts where its words fit a scene in two ways, as "the
  process that took it" does once two processes have. It's taken to predict nothing there.
- The spec doesn't say what follows a puzzle that can't be graded. Its belief still counts as
  untested, so on a machine where `flock` never agrees with the model, a long game ends up asking
  only about the refused upgrade, and grades none of it. The tutor could drop such a topic instead.
- The spec doesn't say whether a scene's folder has to go if the tutor is ended by SIGKILL or SIGQUIT
  (Ctrl-\). It's left, with at most an empty file in it. A later game could sweep such folders up.

## Rules that must always hold
1. I'm only graded on a puzzle if the tutor's model and the real processes agree about it.
2. The tutor only suggests a mistaken belief if it predicts the answer that I gave.
3. No lock or helper from one scene survives into the next.
4. The puzzle that's acted out and graded is the one that I was shown.
5. After a wrong answer, my next puzzle tests a belief that would explain it.

## Other rules
- Agreement covers every step: whether a lock was refused, who holds what, and whether a newcomer
  would get in. A puzzle that isn't graded uses up its turn, and changes neither the score nor what
  the tutor suspects.
- A puzzle has at most eight steps. It doesn't say whether a lock in it is granted, since that's
  part of the prediction.
- Every puzzle is one that some mistaken belief gets wrong. The first new topics are the stray close
  and the forgotten child, and later ones are drawn from the beliefs that have been tested least.
- A belief about the process or the descriptor that took a lock predicts nothing about a scene in
  which a second one takes that lock too. Nor does the belief that locks nest, if a lock changes its
  mode. Such a scene neither suggests the belief nor clears it.
- For a belief, a child's inherited descriptor is a copy, and not the one that took its parent's
  lock. An exit is believed to leave behind any lock that the process holds, even an inherited one.
- A belief is suspected until the student is right about a puzzle that it gets wrong. There's no new
  topic while any is suspected, and the summary gives the true rule for each that still is.
- If several beliefs fit an answer, the one with the most wrong answers over right ones comes first,
  and the next puzzle tries to tell the leaders apart.
- Every two right answers in a row allow one more distracting step, up to three, if it fits in the
  eight. A follow-up has none.
- `q`, or the end of the input, ends the game with its summary. The exit code is 0 whatever the score.
- If a scene can't be acted out, or a helper is silent for ten seconds, the program stops with exit
  code 1. `check` also exits with 1 if any scene disagrees.
- If a helper is still alive ten seconds after its scene was killed, as one that a debugger holds
  may be, the program stops with exit code 1 and doesn't grade that puzzle. The helper is left.
- SIGINT, SIGTERM and SIGHUP clear the scene away, and then end the program with no summary. After
  SIGKILL or SIGQUIT the helpers and their locks still end.
