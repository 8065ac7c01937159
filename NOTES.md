# Notes

## Open questions about the spec
- "Whole-file, process-owned and open-file locks" are taken to be `flock`, `fcntl(F_SETLK)` and
  `fcntl(F_OFD_SETLK)`. The last two can also lock a range of bytes. The spec doesn't mention
  ranges, so every lock here covers the whole file.
- The spec doesn't say whether the tutor remembers a student. It doesn't: each game starts afresh.

## Rules that must always hold
1. I'm only graded on a puzzle if the tutor's model and the real processes agree about it.
2. The tutor only suggests a mistaken belief if it predicts the answer that I gave.
3. No lock or helper from one scene survives into the next.
4. The puzzle that's acted out and graded is the one that I was shown.
5. After a wrong answer, my next puzzle tests a belief that would explain it.
