# Notes

## Rules that must always hold
1. I'm only graded on a puzzle if the tutor's model and the real processes agree about it.
2. The tutor only suggests a mistaken belief if its words predict the answer that I gave.
3. No lock or helper from one scene survives into the next.
4. The puzzle that's acted out and graded is the one that I was shown.
5. After a wrong answer, my next puzzle tests a belief that would explain it, whatever topics I
   chose.
6. However a game ends, even killed or on a full disk, my record is still valid, keeps its earlier
   lines, and has every grade that I was shown, once. This comes before keeping a change that
   someone else makes to it.
7. I'm never said to have learned a topic without getting both answers right, in different games,
   after the last game in which I missed it.
8. The same seed, record, topics and answers give the same game in every version, except where a
   fix calls for another.
9. My record's line for a puzzle names every topic that it tested, chosen or not, and counts as it's
   written.

## Other rules

### Puzzles
- A puzzle doesn't say whether a lock in it is granted, since that's part of the prediction.
- The model and the real processes only agree if, at every step, they match on whether a lock was
  refused, who holds what, and whether a newcomer would get in. A puzzle that isn't graded uses up
  its turn, and changes neither the score nor what the tutor suspects. It adds no line to a record,
  and its topic stays in play.
- Among new topics that are equal in standing, and once a game has tested every chosen topic, the
  stray close and the forgotten child come first if they've never been tested. Otherwise the topic
  is drawn from those that have been tested least.
- Every two right answers in a row, on any topics, allow one more distracting step, up to three, if
  it fits in a puzzle's eight. A follow-up has none.
- A game's screens fit 80 columns. In a replay, a lock whose holders are too long for one row goes
  on in indented rows.

### Beliefs
- Where several beliefs fit an answer, or are suspected, the one with the most wrong answers over
  right ones comes first, and the next puzzle tries to tell the leaders apart.
- A belief predicts nothing about a scene that its words don't settle, and such a scene neither
  suggests it nor clears it. That's so in three cases:
  - A belief about the process or the descriptor that took a lock, if a second one takes it too.
  - Nesting, if a lock changes its mode.
  - Flock-apart, if it would have a lock refused because of one that was taken through the same open
    file or, if either is process-owned, by the same process. That holds even if the refusal is
    real, or another's lock is in the way too. Each call that took the lock counts.
- For a belief, a child's inherited descriptor is a copy, and not the one that took its parent's
  lock. An exit is believed to leave behind any lock that the process holds, even an inherited one.

### Options and records
- The names in `--topics` are matched exactly, a repeat makes no difference, and the choice lasts
  for one game. If the option is given twice, the last one counts, as for `--seed`. The error for
  unknown or empty names gives each of them and lists the topics, under any command. `report` and
  `check` ignore a valid choice.
- A game's number is one above that of its record's last line, or 1. So a game with no grade uses
  up no number. It may have leading zeros. One above 9223372036854775807 makes a bad line, and a
  game is refused if its own number would be.
- A blank line or a CR makes a bad line, and a report refuses a record that's missing. Nothing goes
  to standard output when a record is refused.
- A killed game never blocks the next, which waits half a second before it calls a record in use.

### How a game ends
- `q`, or the end of the input, ends the game with its summary. The exit code is 0 whatever the
  score.
- If a line can't be saved, the game stops with exit code 1 and doesn't show that grade.
- If a scene can't be acted out, or a helper is silent for ten seconds, the program stops with exit
  code 1. `check` also exits with 1 if any scene disagrees.
- If a helper is still alive ten seconds after its scene was killed, as one that a debugger holds
  may be, the program stops with exit code 1 and doesn't grade that puzzle. The helper is left.
- SIGINT, SIGTERM and SIGHUP clear the scene away, and then end the program with no summary. After
  SIGKILL or SIGQUIT the helpers and their locks still end, but the scene's folder may remain.
