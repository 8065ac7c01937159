# Notes

## Open questions about the spec
- Does flock-apart predict anything if the refusal that it expects is a real one, as when a child
  tries a process-owned lock through the descriptor that its parent locked? It doesn't, since the
  owner's rule covers any refusal because of a lock from the same open file.

## Rules that must always hold
1. I'm only graded on a puzzle if the tutor's model and the real processes agree about it.
2. The tutor only suggests a mistaken belief if its words predict the answer that I gave.
3. No lock or helper from one scene survives into the next.
4. The puzzle that's acted out and graded is the one that I was shown.
5. After a wrong answer, my next puzzle tests a belief that would explain it, whatever topics I
   chose.
6. However a game ends, even killed or on a full disk, my record is still valid, keeps its earlier
   lines, and has every grade that I was shown, once.
7. I'm never said to have learned a topic without getting both answers right, in different games,
   after the last game in which I missed it.
8. The same seed, record, topics and answers give the same game as in earlier versions, except
   where a fix calls for another.
9. My record's line for a puzzle names every topic that it tested, chosen or not. An old line counts
   as it's written.

## Other rules
- Every lock covers the whole file. There are no byte ranges.
- Agreement covers every step: whether a lock was refused, who holds what through which descriptors,
  and whether a newcomer would get in. A puzzle that isn't graded uses up its turn, and changes
  neither the score nor what the tutor suspects. It adds no line to a record, and its topic stays in
  play.
- A game's screens fit 80 columns. In a replay, a lock whose holders are too long for one row goes
  on in indented rows.
- A puzzle has at most eight steps. It doesn't say whether a lock in it is granted, since that's
  part of the prediction.
- Every puzzle is one that some mistaken belief gets wrong. The first new topics are the stray close
  and the forgotten child, and later ones are drawn from the beliefs that have been tested least.
- With a record, suspicion, follow-ups, the ranking of beliefs, distractions and the summary's rules
  go by the recorded games and this one together. The score counts this game alone.
- When no chosen topic is suspected, the puzzle is on one that this game hasn't tested, while there
  is one: shaky first, then unseen, passed and learned. Among equals, and once all have been tested,
  it's picked as any new topic is. Without `--topics`, all fourteen are chosen.
- Where just one of the two true answers could make a new topic learned, the puzzle has it.
- With `--topics`, every puzzle tests a chosen topic, and the rules here for picking a puzzle apply
  to the chosen topics alone. Suggestions, the run of right answers, the summary and the report
  still go by all fourteen. The choice isn't saved.
- The exception is after a wrong answer that no chosen topic explains, in this game or on the
  record's last line. The next puzzle is then picked exactly as it would be without `--topics`.
- With fewer than fourteen different topics, each puzzle's true answer is drawn from the seed, `y`
  or `n` with equal chance, even for a follow-up. It isn't drawn for a puzzle that's picked as it
  would be without `--topics`, or for a new topic that just one answer could make learned.
- The order of the names in `--topics` makes no difference, and nor does a repeat. If the option is
  given twice, the last one counts, as for `--seed`.
- An unknown or empty name in `--topics` exits with 2 under any command, before a record is opened.
  The error gives each unknown name, and lists the topics. Names are matched exactly. A valid choice
  makes no difference to `report` or `check`.
- A game's number is one above that of its record's last line, or 1. So a game with no grade uses
  up no number. It may have leading zeros. One above 9223372036854775807 makes a bad line, and a
  game is refused if its own number would be.
- A record that can't be read, is missing from a report, has a bad line or is in use by another game
  is refused with exit code 1, and nothing on standard output. A blank line or a CR is bad. A killed
  game never blocks the next, which waits half a second before it calls a record in use.
- If a line can't be saved, the game stops with exit code 1 and doesn't show that grade. If its
  record is edited, moved or removed, even during a save, the change stays, and the game stops so at
  that grade or the next. Rule 6 comes first, and README.md lists the changes that can be lost.
- A belief about the process or the descriptor that took a lock predicts nothing about a scene in
  which a second one takes that lock too. Nor does the belief that locks nest, if a lock changes its
  mode. Such a scene neither suggests the belief nor clears it.
- Nor does flock-apart, if it would have a lock refused because of one that was taken through the
  same open file or, if either is process-owned, by the same process. That holds even if the refusal
  is real, or another's lock is in the way too. Each call that took the lock counts.
- For a belief, a child's inherited descriptor is a copy, and not the one that took its parent's
  lock. An exit is believed to leave behind any lock that the process holds, even an inherited one.
- A belief is suspected until the student is right about a puzzle that it gets wrong. There's no new
  topic while a chosen one is suspected, and the summary gives the true rule for each that still is.
- If several beliefs fit an answer, the one with the most wrong answers over right ones comes first,
  and the next puzzle tries to tell the leaders apart.
- Every two right answers in a row allow one more distracting step, up to three, if it fits in the
  eight. A follow-up has none.
- `q`, or the end of the input, ends the game with its summary. The exit code is 0 whatever the
  score.
- If a scene can't be acted out, or a helper is silent for ten seconds, the program stops with exit
  code 1. `check` also exits with 1 if any scene disagrees.
- If a helper is still alive ten seconds after its scene was killed, as one that a debugger holds
  may be, the program stops with exit code 1 and doesn't grade that puzzle. The helper is left.
- SIGINT, SIGTERM and SIGHUP clear the scene away, and then end the program with no summary. After
  SIGKILL or SIGQUIT the helpers and their locks still end, but the scene's folder may remain.
