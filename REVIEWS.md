# Reviews

## 2027-01-09, at 9d91e8d
One small bug. I saw no lost grade, wrong grade, panic or leftover helper.

### Bug: flock-apart is suggested for an answer that its words don't predict
    echo '1 right y flock-apart' > mia.txt
    echo y | whoholds --record mia.txt --topics flock-apart --seed 0 --puzzles 1

Ann opens fd1, takes a shared open-file lock on fd1, and tries an exclusive whole-file lock on that
same fd1. A newcomer then tries a shared whole-file lock, and is kept out.

- **What it did.** It answers the wrong `y` with "You may believe that locks of different kinds get
  in each other's way, just as locks of one kind do", and saves `2 wrong n flock-apart`.
- **The right answer.** That belief shouldn't be suggested, and the puzzle shouldn't count as testing
  it (SPEC.md, and rule 2 in NOTES.md). Locks of one kind never get in each other's way on one
  descriptor, and here one open file owns both. So someone with that belief expects Ann to get her
  exclusive lock, and answers `n`, which is right. The words could be stretched to mean that Ann
  blocks herself, but the owner has settled that a belief that fits two ways predicts nothing.
- **How often.** With that record, each of the seeds 0 to 11 gives a puzzle with both locks on fd1.
  So the right `n` that makes this topic learned needn't show that the belief is gone.

### For the owner to decide
- **Practice on one topic can be guessed.** Ten `y`s score 10 of 10 on `--topics shared` and on
  `stray-close`, and ten `n`s do on `first-close`, for each of the seeds 1 to 5. On `unlink`, a
  one-puzzle game answered `y` and another answered `n` made the topic learned.
- **Links out of /tmp are refused more widely than README.md says.** If `$TMPDIR` is itself such a
  link, no scene can be acted out, and the game stops with 1 after the first answer. An ordinary
  record in a folder that's reached by such a link is refused too, even by `report`. The error tells
  the student to edit package.stet.
- **Two hard links to a record split into two histories,** with no warning. After the first save, a
  second game played by the other name at the same time, and both called themselves game 2.
- **A game keeps to the file that its link first led to.** If the link is removed or pointed elsewhere
  in mid-game, it goes on saving there, and doesn't stop as it does when the file is moved.
- **A record that's named twice in a report counts as two students,** as overlapping globs would do.
- **Replacing the program in mid-game ends that game** with 1 at its next answer. The error asks for a
  folder whose name has "(deleted)" in it.

### What I tried
- All 16 given cases, and `check` on 3,000 scenes.
- 6,000 puzzles in 600 games with records and random `--topics`, against a separate model. It checked
  the grades, saved lines, suggestions and their order, choice of topics and closing reports. It
  differed only where a lock is taken twice, which NOTES.md leaves open. It read flock-apart as the
  tutor does, and I found the bug by reading puzzles.
- Each topic with each true answer forced, on 12 seeds. The slowest puzzle took 1.3 s.
- Records that were appended to at 500 random moments, emptied, moved or removed in mid-game. Links,
  pipes, odd and 255-byte names, bad lines, and game numbers at the limit.
- Thirty games at once in one folder, a report on 5,000 records (0.06 s), and ten puzzles on a
  million lines that each miss every topic (8.5 s).
- Five signals at random moments, a 12-second Ctrl-Z, ignored SIGHUP and SIGCHLD, closed or full
  standard streams, odd values of `$TMPDIR` and `--topics`, and the game piped into itself.
- Not tried: file permissions, several users, and network disks. I ran as root, on a local disk.
