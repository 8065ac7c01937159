# Who Holds the Lock Now

This is a terminal game for students who are learning how Linux locks files. It invents a short
scene in which processes open, lock and close one file, and asks whether a newcomer then gets its
lock. Real processes act the scene out to show the answer. A wrong answer is matched against
fourteen common mistaken beliefs, and the next puzzle follows up the likeliest. A student can keep a
record from game to game, and a teacher can see from those records where a class needs help.

## Playing
The game needs Linux 5.14 or later with /proc. Building it takes Stet and a C compiler. Run this in
the project's folder, and if you move the program later, keep `whoholds.foreign` beside it.

    stet release -o out/whoholds

Then play one puzzle, and answer `n`:

    out/whoholds --seed 5 --puzzles 1

You'll see this, with other process IDs:

```text
Who Holds the Lock Now (seed 5)

Each puzzle is a short scene about one file, which is locked in three ways:

  whole-file     flock(2)
  process-owned  fcntl(2) with F_SETLK, the classic POSIX lock
  open-file      fcntl(2) with F_OFD_SETLK

Every lock covers the whole file, and no call waits: a lock is granted or
refused at once. Every open is for reading and writing, and creates the file if
it's missing. Ann and Ben are unrelated processes, and so is the newcomer. A
process keeps running unless it's seen to exit.

Answer y if the newcomer gets its lock, or n if it's kept out. Type q to stop.

=== Puzzle 1 of 1 ===

  1. Ann opens app.lock                         fd1 = open("app.lock")
  2. Ann opens app.lock                         fd2 = open("app.lock")
  3. Ann tries an exclusive process-owned lock  fcntl(fd1, F_SETLK, F_WRLCK)
  4. Ann closes fd2                             close(fd2)
  Then a newcomer opens app.lock                fd = open("app.lock")
  and tries a shared process-owned lock         fcntl(fd, F_SETLK, F_RDLCK)

Does the newcomer get in? [y/n/?/q] n

Real processes acted it out (Ann 20919, newcomer 20918):

  After              Who holds a lock now          A newcomer
  1. Ann opens fd1   nobody                        gets in
  2. Ann opens fd2   nobody                        gets in
  3. Ann locks fd1   Ann: exclusive process-owned  is kept out
  4. Ann closes fd2  nobody                        gets in

Not quite. The newcomer gets in.

You may believe that a process-owned lock lasts until the descriptor that took
it is closed.
In fact: A process loses its process-owned lock as soon as it closes any
         descriptor for that file, even one that never locked anything.

=== You got 0 of 1 right ===

Rules that are worth another look:
  - A process loses its process-owned lock as soon as it closes any descriptor
    for that file, even one that never locked anything.
```

Nothing in that replay comes from the tutor's model. The holders are what the kernel lists, and a
real newcomer tries the lock after every step. For a whole-file or open-file lock, the replay also
names each descriptor that a holder has it through, as in `Ann (fd1, fd2): shared whole-file`.

With no options, `out/whoholds` plays ten new puzzles. The same seed and answers give the same
puzzles again. These are the other ways to run it:

    out/whoholds --record me.txt       # Go on from your earlier games, and remember this one.
    out/whoholds report me.txt         # See what you've learned.
    out/whoholds --topics unlink,exit  # Practise just these topics.
    out/whoholds check --scenes 100    # Check that this machine locks files as the tutor expects.

Each scene runs in a new folder under `$TMPDIR` or /tmp. That should be on a local disk, since
network file systems have other locking rules.

## Teaching a class
Have each student play with a record of their own, and then name all of the records in one report.
Here two new students play the puzzle above. Mia gets it wrong, and Raj gets it right.

    echo n | out/whoholds --record mia.txt --seed 5 --puzzles 1
    echo y | out/whoholds --record raj.txt --seed 5 --puzzles 1
    out/whoholds report mia.txt raj.txt

The last command prints this:

```text
Topic            Suspected  Shaky  Unseen  Passed  Learned
stray-close      1          0      0       1       0
forgotten-child  0          0      2       0       0
unlink           0          0      2       0       0
first-close      0          0      2       0       0
any-close        0          0      2       0       0
inheritance      0          0      2       0       0
child-unlock     0          0      2       0       0
other-unlock     0          0      2       0       0
exit             0          0      2       0       0
flock-apart      0          0      2       0       0
fcntl-kinds      0          0      2       0       0
shared           0          0      2       0       0
nesting          0          0      2       0       0
upgrade          0          0      2       0       0

mia.txt: 0 of 14 learned, 1 suspected
raj.txt: 0 of 14 learned, 0 suspected
```

The next two sections explain its topics and its standings.

## Topics
Each mistaken belief is a topic, and a puzzle tests every topic whose belief gets it wrong. Their
order breaks ties.

| Topic | The mistaken belief |
|-|-|
| stray-close | A process-owned lock lasts until the descriptor that took it is closed. |
| forgotten-child | A lock always ends when the process that took it exits. |
| unlink | Locks go by the file's name, so a new file with that name is the same file. |
| first-close | A lock always ends when the descriptor that took it is closed. |
| any-close | Closing any descriptor for a file drops every kind of lock that the process took on it. |
| inheritance | A child inherits its own copy of its parent's process-owned locks. |
| child-unlock | Only the process that took a lock can unlock it. |
| other-unlock | Unlocking any descriptor for a file drops the process's every lock of that kind on it. |
| exit | A process that exits without unlocking leaves its lock behind. |
| flock-apart | Locks of different kinds get in each other's way, just as locks of one kind do. |
| fcntl-kinds | Locks of different kinds never get in each other's way. |
| shared | A shared lock keeps out other shared locks. |
| nesting | A lock that's taken twice has to be unlocked twice. |
| upgrade | A process that's refused an exclusive lock always keeps its shared one. |

`--topics unlink,exit` plays a game on those topics, with or without a record. The names are
separated by commas, with no spaces, in any order. Every puzzle tests at least one of them, and may
test others too. The tutor picks among them as it otherwise picks among all fourteen. But a wrong
answer is always followed up, even on a record's last line, so if no chosen topic explains it, the
next puzzle is picked as it would be without `--topics`. An older suspect that wasn't chosen waits
for another game. The suggestions, the record's lines, the summary and the report still cover every
topic. An unknown or empty name is refused with exit code 2.

So that practice can't be passed without reading, a game on fewer than fourteen topics draws each
puzzle's true answer from the seed, `y` or `n` with equal chance. The exceptions are that follow-up,
and a new topic that just one answer could make learned.

## Records and reports
`--record FILE` creates the record if it's missing, and adds a line for each graded puzzle:

    3 wrong n first-close any-close

That's the game's number, `right` or `wrong`, the true answer (`y` or `n`), and the topics tested,
in the order above, with single spaces between. Numbers are positive and never fall. The tutor goes
on from the record as if it were all one game, apart from the score, and ends with the student's
report. A topic's standing is the first of these that fits:

- **unseen:** no line names it.
- **suspected:** its last line is wrong.
- **learned:** it has a right `y` in one game and a right `n` in another, both later than every game
  in which it was wrong.
- **shaky:** it has been wrong.
- **passed:** otherwise.

`report FILE` gives each topic's standing, and how many of its lines were wrong. With several files,
it counts each topic's students by standing, with the most suspected plus shaky first, and then has
a line for each student. A report changes nothing, and works during a game. Only one game at a time
can use a record. A record that's unreadable, in use or has a bad line is refused with exit code 1.

## Limits
- A record may be a symbolic link, unless that leads out of /tmp or `$TMPDIR`. A link that leads out
  of /tmp is also refused as `$TMPDIR` itself, and as a record's folder.
- A record that can't be saved, because its folder isn't writable or the student isn't in its group,
  is only refused at the first grade.
- A save makes the player the record's owner.
- A game keeps to the file that its record's link first led to, even if the link is then changed.
- A record that's named twice in a report counts twice.
- Replacing the program ends a running game with exit code 1.

## The fine print on saves
Each line is saved by replacing the whole file, so the student has to be able to write in its
folder, and another hard link to it keeps the old version. A game that's killed as it saves may
leave a hidden draft there, which the next save removes.

If a record is edited, moved or removed during a game, even in the middle of a save, the change
stays, and the game stops with exit code 1 at that grade or the next. A save swaps its draft with
the record, and swaps them back if it finds that the record had changed. A change can still be
lost in these five ways:

- It's written through a descriptor that was opened before a save and is used after it, as by
  `cat >> mia.txt`. It goes to the old version, and the game doesn't notice.
- It's made just before the swap, and the game is killed, or the power or the disk fails, before it
  swaps back. The record is still whole. The changed version is in the hidden draft, until the next
  save removes that.
- It's one of two changes, of which the first comes just before the swap, and the second before the
  swap back.
- It's made just before the rename that takes the swap's place on a disk that can't swap two names,
  such as NFS.
- It changes the record's permissions or owner during a save.

An editor that reads the record before a save, and writes it afterward, drops that save's line.

## What's proved
Here, what a belief predicts is what the tutor's model works out for it. That this matches the
belief's words is only tested. Without `--topics`, all fourteen topics count as chosen.

- **Grading.** A puzzle is graded if, and only if, what the tutor saw the real processes do matches
  its model at every step, down to the descriptors that each lock is held through. They're given the
  scene that was printed before the answer was read. The closing score counts this game's right
  answers.
- **The replay.** Before a puzzle is graded, or found not to be gradable, the tutor prints a replay
  of what it saw.
- **Suggestions.** After a wrong answer, the tutor prints all of the beliefs that predict it, and no
  others. The rule under "In fact:" is the one for the belief that's named above it. A right answer
  gets no belief, only the true rule for one that would have got the puzzle wrong.
- **The next puzzle.** After a wrong answer, the next puzzle tests a belief that predicts that
  answer, whatever topics were chosen. If the answer is on a record's last line, it tests one of
  that line's topics. There's no new topic while a chosen one is suspected, going by all of the
  grades so far.
- **Chosen topics.** Every puzzle tests a chosen topic, unless it follows a wrong answer that none
  of them explains. It's then picked from all fourteen. A list of names is accepted if, and only if,
  each is a topic's, and the game then gets just those topics. No command starts if it's refused.
- **The summary.** A belief is suspected from a wrong answer that it predicts until a right answer
  to a puzzle that tests it. The summary prints the true rule for just those beliefs.
- **Standing.** From a record's lines, each topic's standing is worked out as defined above. So none
  is learned without both answers right, in different games, after the last game that missed it.
  That a report prints this standing is only tested.
- **New topics.** When no chosen topic is suspected, and the last answer wasn't wrong, the puzzle is
  on one that this game hasn't tested, while there is one, with the lowest standing first. If just
  one true answer could make that topic learned, the puzzle has that answer. The proof relies on the
  tutor's own code for three things, which are only tested: which topics this game has tested, the
  order of the standings (shaky, unseen, passed, learned), and whether an answer would make a topic
  learned.
- **Practice.** When a puzzle is picked from fewer than fourteen topics, its true answer is fixed
  first, and the puzzle has it. That this is a fair draw is only tested.
- **Saving.** With a record, each grade is saved once before it's shown, with the right verdict,
  the true answer and every topic that it tested, chosen or not. A save adds one line to the game's
  copy of the record, and only succeeds once the new file has been written, synced, locked and put
  in place. That the copy starts as the whole record, and that a save survives a crash, are only
  tested. Without a record, the game opens and saves none. A report only reads files.
- **`check`.** It acts out as many scenes as it was asked to, and finds agreement only if each
  matches the model at every step. The count that it prints and its exit code are only tested.
- **Helpers.** The tutor starts a scene's helpers as one process tree, and starts nothing else.
  Whether the scene succeeds or fails, it then asks the system to kill that tree. The scene only
  counts once the wait for that is over, without timing out, and the pipe that the helpers reply on
  has closed. Neither the game nor `check` starts a scene after one that failed.

The proofs are about runs that don't panic, and the parts about printing assume that output can be
written. They don't cover reading the command line, apart from the names in `--topics`, or the text
of a record's lines.

## What's checked on every call
The tutor finds a puzzle by trying random scenes, and that search isn't proved to end. A scene is
only used after a check that it tests the topic that was picked, has any true answer that's needed,
and has at most eight steps. The rules above for choosing puzzles rest on that check.

## What's only tested
`stet prove --thorough` checks the proofs, and `stet test --thorough --scripts` runs these tests.

- The model is compared with Linux on 900 random scenes (test/agreement.sh), and a helper is seen to
  take the lock that it's asked for (test/helper.py). The system calls are in C, in src/kernel.c,
  which no proof or limit covers.
- Each belief should predict what its words say. The model is compared with a plain student who's
  written from those words (src/believer.tests), after every step of 1,000 random scenes, and of
  every scene of up to five steps by Ann and a child, with two descriptors and one kind of lock.
  For flock-apart, small scenes that mix kinds also show that it gives no answer just where a holder
  would block itself. The model and that student are both our own reading of the English.
- A closed reply pipe should mean that no helper is left, and so no lock, and the scene's folder
  should be removed. That's tried between scenes, and after a failed call, a stuck helper and a
  signal (test/mishaps.py), and with a helper that outlives the kill (test/survivors.py).
- The printed calls should be those of the scene that's acted out, and y and n should mean what they
  say. A separate player makes the printed calls itself, and has to get every answer right
  (test/play.py).
- Tests find a playable puzzle for each belief with either true answer. They also check which of
  several beliefs comes first, and which of several equal new topics is picked.
- Tests cover the text of a record, as it's written and read, a game's number, and that a game
  starts from the lines that were read. They also cover the reports' counts, order and layout.
- A record is seen to stay whole through a power cut or a full disk (src/record_file.tests), or a
  kill. It's kept from a second game, but not by a killed one (test/records.py).
- An edit, a move or a removal of the record has to stay, and stop the game. That's tried at every
  point in a save (src/meddling.tests), and just before the swap on a real disk (test/changes.py).
- Eight long games without `--topics` show that a seed keeps its game.
- Tests show that the order of the chosen topics makes no difference, and that naming all fourteen
  is the same as leaving the option out. They also check the error and exit code for an unknown
  name.
- Tests cover the wording of steps, replays and beliefs, and that wrapping a paragraph keeps its
  words. On 2,000 random scenes, a replay names just the locks and descriptors that are held, and
  fits 80 columns.
