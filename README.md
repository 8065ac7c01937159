# Who Holds the Lock Now

A game that teaches Linux file locks: whole-file (`flock`), process-owned (`F_SETLK`) and open-file
(`F_OFD_SETLK`). It invents a short scene, asks whether a newcomer gets in, and then has real
processes act it out. A wrong answer is matched against fourteen common mistaken beliefs, and the
next puzzle follows up the likeliest.

```text
  1. Ann opens app.lock                         fd1 = open("app.lock")
  2. Ann opens app.lock                         fd2 = open("app.lock")
  3. Ann tries an exclusive process-owned lock  fcntl(fd1, F_SETLK, F_WRLCK)
  4. Ann closes fd2                             close(fd2)
  Then a newcomer opens app.lock                fd = open("app.lock")
  and tries a shared process-owned lock         fcntl(fd, F_SETLK, F_RDLCK)

Does the newcomer get in? [y/n/?/q] n

Real processes acted it out (Ann 20919, newcomer 20918):

  After              Who holds a lock now          A newcomer
  1. Ann opens fd1   nobody                        gets in
  2. Ann opens fd2   nobody                        gets in
  3. Ann locks fd1   Ann: exclusive process-owned  is kept out
  4. Ann closes fd2  nobody                        gets in

Not quite. The newcomer gets in.

You may believe that a process-owned lock lasts until the descriptor that took
it is closed.
In fact: A process loses its process-owned lock as soon as it closes any
         descriptor for that file, even one that never locked anything.
```

Nothing in that replay comes from the tutor's model. The holders are what the kernel lists, and a
real newcomer tries the lock after every step.

## Running it
It needs Linux 5.14 or later with /proc, and a C compiler to build. Keep `whoholds.foreign` beside
the program.

    stet release -o out/whoholds

    out/whoholds                       # play ten puzzles
    out/whoholds --puzzles 3 --seed 5  # the same seed and answers give the same puzzles
    out/whoholds check --scenes 100    # does this machine agree with the model?

Each scene runs in a new folder under `$TMPDIR` or /tmp. That should be on a local disk, since
network file systems have other locking rules.

## What's proved
In this list, what a belief predicts is what the tutor's model works out for it.

- **Grading.** A puzzle is graded if, and only if, what was reported of the real processes equals
  the model's prediction at every step. The report is of the scene that was printed before the
  answer was read. The closing score counts the right answers among all of the grades.
- **The replay.** Before a puzzle is graded, or found not to be gradable, the tutor prints a replay
  that's made from that same report.
- **Suggestions.** After a wrong answer, the tutor prints all of the beliefs that predict it, and no
  others. The rule under "In fact:" corrects the belief that's named above it. A right answer gets
  no belief, only the true rule for one that would have got the puzzle wrong.
- **The next puzzle.** After a wrong answer, the game's next puzzle is one that's got wrong by a
  belief that predicts that answer. Every lesson is chosen from all of the grades so far, and there's
  no new topic while a belief is suspected.
- **The summary.** A belief is suspected from a wrong answer that it predicts until a right answer
  to a puzzle that it gets wrong. The summary prints the true rule for just those beliefs.
- **`check`.** It acts out as many scenes as it was asked to, and finds agreement only if each report
  equals the model's prediction at every step. The count that it prints and its exit code are only
  tested.
- **Helpers.** The tutor starts each scene's helpers as one process tree, and starts nothing else.
  Whether the scene's work succeeds or fails, it then asks the system to kill that tree. The scene
  only counts as performed if the wait for its end didn't time out, and the pipe that the helpers
  reply on has closed. Neither the game nor `check` starts a scene after one that failed.

The proofs are about runs that don't panic, and the parts about printing assume that output can be
written.

## What's checked on every call
The search for a puzzle isn't proved to end. A scene is only asked once it's been checked that the
lesson's belief gets it wrong, and that it has at most eight steps.

## What's only tested
- That the model matches Linux, on 900 random scenes (test/agreement.sh), and that a helper takes
  the lock that it's asked for (test/helper.py). The system calls are in C, in src/kernel.c, which
  no proof or limit covers.
- That each belief predicts what its words say. The model is compared with a plain student who's
  written from those words (src/believer.tests), after every step of 1,000 random scenes, and of
  every scene of up to five steps by Ann and a child, with two descriptors and one kind of lock.
  Both are our own reading of the English.
- That a closed reply pipe really means that no helper is left, and so no lock, and that the folder
  is removed. That's tried between scenes, and after a failed call, a stuck helper and a signal
  (test/mishaps.py), and with a helper that outlives the kill (test/survivors.py).
- That the printed calls are those of the scene that's acted out, and that y and n mean what they
  say. A separate player makes the printed calls itself, and has to get every answer right
  (test/play.py).
- That a playable puzzle is found for each belief, which of several beliefs comes first, and which
  new topic is chosen.
- The wording of steps, replays and beliefs, and that wrapping a paragraph keeps its words.
