# Who Holds the Lock Now

A game that teaches Linux file locks: whole-file (`flock`), process-owned (`F_SETLK`) and open-file
(`F_OFD_SETLK`). It invents a short scene, asks whether a newcomer gets in, and then has real
processes act it out. A wrong answer is matched against fourteen common mistaken beliefs, and the
next puzzle follows up the likeliest.

```text
  1. Ann opens app.lock                         fd1 = open("app.lock")
  2. Ann opens app.lock                         fd2 = open("app.lock")
  3. Ann tries an exclusive process-owned lock  fcntl(fd1, F_SETLK, F_WRLCK)
  4. Ann closes fd2                             close(fd2)
  Then a newcomer opens app.lock                fd = open("app.lock")
  and tries a shared process-owned lock         fcntl(fd, F_SETLK, F_RDLCK)

Does the newcomer get in? [y/n/?/q] n

Real processes acted it out (Ann 20919, newcomer 20918):

  After              Who holds a lock now          A newcomer
  1. Ann opens fd1   nobody                        gets in
  2. Ann opens fd2   nobody                        gets in
  3. Ann locks fd1   Ann: exclusive process-owned  is kept out
  4. Ann closes fd2  nobody                        gets in

Not quite. The newcomer gets in.

You may believe that a process-owned lock lasts until the descriptor that took
it is closed.
In fact: A process loses its process-owned lock as soon as it closes any
         descriptor for that file, even one that never locked anything.
```

Nothing in that replay comes from the tutor's model. The holders are what the kernel lists, and a
real newcomer tries the lock after every step.

## Running it
It needs Linux 5.14 or later with /proc, and a C compiler to build. Keep `whoholds.foreign` beside
the program.

    stet release -o out/whoholds

    out/whoholds                       # play ten puzzles
    out/whoholds --puzzles 3 --seed 5  # the same seed and answers give the same puzzles
    out/whoholds check --scenes 100    # does this machine agree with the model?

Each scene runs in a new folder under `$TMPDIR` or /tmp. That should be on a local disk, since
network file systems have other locking rules.

## What's proved
- A puzzle is graded if, and only if, what was reported of the real processes equals the model's
  prediction at every step. The report is of the scene that was asked about.
- Every belief that's picked for a suggestion predicts the answer that the student gave. A right
  answer gets none, and a wrong one gets all that predict it. Each belief that's picked for the
  closing summary predicts one of the student's wrong answers.
- After a wrong answer that some belief explains, the next puzzle is aimed at such a belief. That
  the belief really gets the new puzzle wrong is checked on every call.
- Whether a scene's work succeeds or fails, the tutor then asks the system to stop its helpers. The
  scene only counts as performed if the wait for their end didn't time out, and the game starts no
  scene after one that failed.

## What's only tested
- That the model matches Linux, on 900 random scenes (test/agreement.sh), and that a helper takes
  the lock that it's asked for (test/helper.py). The system calls are in C, in src/kernel.c, which
  no proof or limit covers.
- That stopping the helpers really leaves no process or folder, and so no lock. That's tried between
  scenes, and after a failed call, a stuck helper and a signal (test/mishaps.py).
- That the puzzle on the screen is the one that's graded. A separate player makes the printed calls
  itself, and has to get every answer right (test/play.py).
- That each belief predicts what its words say, that a puzzle is found for each, and the wording.
