# Reviews

## 2027-01-09, at 9d91e8d
One small bug. I saw no lost grade, wrong grade, panic or leftover helper.

### Bug: flock-apart is suggested for an answer that its words don't predict
    echo '1 right y flock-apart' > mia.txt
    echo y | whoholds --record mia.txt --topics flock-apart --seed 0 --puzzles 1

Ann opens fd1, takes a shared open-file lock on fd1, and tries an exclusive whole-file lock on that
same fd1. A newcomer then tries a shared whole-file lock, and is kept out.

- **What it did.** It answers the wrong `y` with "You may believe that locks of different kinds get
  in each other's way, just as locks of one kind do", and saves `2 wrong n flock-apart`.
- **The right answer.** That belief shouldn't be suggested, and the puzzle shouldn't count as testing
  it (SPEC.md, and rule 2 in NOTES.md). Locks of one kind never get in each other's way on one
  descriptor, and here one open file owns both. So someone with that belief expects Ann to get her
  exclusive lock, and answers `n`, which is right. The words could be stretched to mean that Ann
  blocks herself, but the owner has settled that a belief that fits two ways predicts nothing.
- **How often.** With that record, each of the seeds 0 to 11 gives a puzzle with both locks on fd1.
  So the right `n` that makes this topic learned needn't show that the belief is gone.

### For the owner to decide
- **Practice on one topic can be guessed.** Ten `y`s score 10 of 10 on `--topics shared` and on
  `stray-close`, and ten `n`s do on `first-close`, for each of the seeds 1 to 5. On `unlink`, a
  one-puzzle game answered `y` and another answered `n` made the topic learned.
- **Links out of /tmp are refused more widely than README.md says.** If `$TMPDIR` is itself such a
  link, no scene can be acted out, and the game stops with 1 after the first answer. An ordinary
  record in a folder that's reached by such a link is refused too, even by `report`. The error tells
  the student to edit package.stet.
- **Two hard links to a record split into two histories,** with no warning. After the first save, a
  second game played by the other name at the same time, and both called themselves game 2.
- **A game keeps to the file that its link first led to.** If the link is removed or pointed elsewhere
  in mid-game, it goes on saving there, and doesn't stop as it does when the file is moved.
- **A record that's named twice in a report counts as two students,** as overlapping globs would do.
- **Replacing the program in mid-game ends that game** with 1 at its next answer. The error asks for a
  folder whose name has "(deleted)" in it.

### What I tried
- All 16 given cases, and `check` on 3,000 scenes.
- 6,000 puzzles in 600 games with records and random `--topics`, against a separate model. It checked
  the grades, saved lines, suggestions and their order, choice of topics and closing reports. It
  differed only where a lock is taken twice, which NOTES.md leaves open. It read flock-apart as the
  tutor does, and I found the bug by reading puzzles.
- Each topic with each true answer forced, on 12 seeds. The slowest puzzle took 1.3 s.
- Records that were appended to at 500 random moments, emptied, moved or removed in mid-game. Links,
  pipes, odd and 255-byte names, bad lines, and game numbers at the limit.
- Thirty games at once in one folder, a report on 5,000 records (0.06 s), and ten puzzles on a
  million lines that each miss every topic (8.5 s).
- Five signals at random moments, a 12-second Ctrl-Z, ignored SIGHUP and SIGCHLD, closed or full
  standard streams, odd values of `$TMPDIR` and `--topics`, and the game piped into itself.
- Not tried: file permissions, several users, and network disks. I ran as root, on a local disk.

## 2027-01-09, a second review, at e0489ab
One more small bug, which is rare. The code hasn't changed, so the flock-apart bug is still open.

### Bug: a change to the record that's made during a save is lost, with no warning
    echo '1 right y exit' > mia.txt
    (sleep 1; sed -i s/exit/unlink/ mia.txt) &
    echo y | strace -o /dev/null -e inject=renameat:delay_enter=2s \
      whoholds --record mia.txt --seed 1 --puzzles 1

strace only slows the save, so that the edit falls in it every time.

- **What it did.** It shows the grade and exits with 0. The edit is gone: the first line says `exit`
  again. With `mv mia.txt old.txt` in place of `sed`, it makes a new mia.txt and exits with 0 too.
- **The right answer.** The edit stays, and the game stops with 1. TICKET.md and NOTES.md say that a
  game whose record is edited, moved or removed "saves nothing over the change".
- **How often.** Without strace, I changed a 50-line record at a random moment in a game whose
  answers were piped in. It undid 5 of 3,000 replacements, 9 of 3,000 removals and 7 of 3,000
  appends. On 100,000 lines it undid 8 of 400 replacements. With a person typing it's far rarer.

### For the owner to decide
- **A line is lost if its writer opened the record before a save,** as `cat >> mia.txt` does while a
  teacher types. The write succeeds, the game doesn't stop, and the line is nowhere afterwards.
- **Some records that can never be saved are accepted,** and the game stops with 1 only after the
  first answer and its replay. That's so for a folder that the student can't write in, and for two
  setups that README.md doesn't warn of: the student's own record after `chgrp` to a group that
  they aren't in, and someone else's writable record in a sticky class folder.
- **A save takes over someone else's record.** A file of mode 660 became the player's, so a teacher
  who owned it and isn't in its group could no longer read it.
- **The replay often hides the point of an upgrade puzzle.** In `--topics upgrade --seed 0`, Ann has
  two shared locks, and a refusal drops one. The rows before and after both say "Ann: shared
  whole-file", and then the rule says that "a refusal leaves nothing". The first puzzle's refusal
  changes nothing in the replay for 20 of the seeds 0 to 39.

### What I tried
- About 500 puzzle shapes, read by hand against the words of all fourteen beliefs, with each true
  answer. Nothing new turned up.
- File permissions, as root without the capabilities that override them: read-only, write-only and
  sticky files and folders, other owners and groups, and four umasks.
- A real terminal: 1,800 games ended by one or two Ctrl-Cs, `Ctrl-\`, a hang-up, or a signal to
  the whole process group. None lost a shown grade or left a helper. Also `bg`, `fg` and Ctrl-D.
- Errors injected into a save's writes, reads, syncs, locks and rename. Each left a valid record
  with every grade that was shown.
- Games of 2,000 and 5,000 puzzles, and `check` on 6,000 scenes, each in under two minutes.
- The release build in oddly named folders and behind a link, over 30 record paths, extreme seeds,
  an empty environment, few descriptors, a tmpfs, and odd or non-blocking input.
- Not tried: really running as several users, and network disks.
