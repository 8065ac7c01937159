#!/usr/bin/env python3
"""Nothing survives a scene however it ends, and a scene that goes wrong is never graded."""
import ctypes, glob, os, re, signal, tempfile
from harness import (
    environment, is_at_prompt, living_children, next_screen, start, type_answers, wait_until)

# Any helper that outlives its tutor becomes this script's child, where it can be found.
PR_SET_CHILD_SUBREAPER = 36
assert ctypes.CDLL(None).prctl(PR_SET_CHILD_SUBREAPER, 1, 0, 0, 0) == 0


class Tutor:
    pids = set()

    def __init__(self, *arguments, oddity=None):
        self.folder = tempfile.mkdtemp(dir=os.getcwd())
        self.process = start(
            *arguments, env=environment(self.folder, oddity),
            preexec_fn=lambda: [signal.signal(each, signal.SIG_DFL) for each in STOPS])
        Tutor.pids.add(self.process.pid)

    def helpers(self):
        """The living processes below this script, apart from the tutors and the others' helpers."""
        children = living_children()
        orphans = [pid for pid in children[os.getpid()] if pid not in Tutor.pids]
        found = orphans + children[self.process.pid]
        for pid in found:
            found += children[pid]
        return found

    def expect_nothing_left(self):
        assert self.helpers() == []
        assert os.listdir(self.folder) == []

    def await_prompt(self):
        screen = next_screen(self.process)
        assert is_at_prompt(screen), screen

    def await_hang(self):
        wait_until(lambda: glob.glob(f"{self.folder}/*/hanging"))
        assert len(self.helpers()) >= 4

    def finish(self, answers=""):
        output, errors = self.process.communicate(answers, timeout=50)
        return self.process.returncode, output, errors


STOPS = [signal.SIGINT, signal.SIGTERM, signal.SIGHUP]
LONG_CHECK = ["check", "--scenes", "1000", "--seed", "1"]

# This one takes ten seconds to give up, so it runs beside the rest.
stuck = Tutor(*LONG_CHECK, oddity="hang")
stuck.await_hang()

# Between one scene and the next.
tutor = Tutor("--puzzles", "30", "--seed", "1")
for _ in range(30):
    tutor.await_prompt()
    tutor.expect_nothing_left()
    type_answers(tutor.process, "y")
assert tutor.finish()[0] == 0
tutor.expect_nothing_left()

# A signal in the middle of a scene.
for stop in STOPS:
    tutor = Tutor(*LONG_CHECK, oddity="hang")
    tutor.await_hang()
    tutor.process.send_signal(stop)
    assert tutor.process.wait(30) == -stop
    tutor.expect_nothing_left()

# A tutor that's killed can't remove its folder, but its helpers still end.
tutor = Tutor(*LONG_CHECK, oddity="hang")
tutor.await_hang()
tutor.process.kill()
tutor.process.wait(30)
wait_until(lambda: tutor.helpers() == [])

# Nor do its helpers keep its record from the next game, even while one is stuck.
tutor = Tutor("--record", "mia", "--puzzles", "30", "--seed", "5", oddity="hang")
type_answers(tutor.process, "y" * 30)
tutor.await_hang()
tutor.process.kill()
tutor.process.wait(30)
assert Tutor("--record", "mia").finish()[0] == 0
wait_until(lambda: tutor.helpers() == [])

# A system call that fails.
tutor = Tutor(*LONG_CHECK, oddity="fail")
assert tutor.finish() == (1, "", "whoholds: couldn't act out a scene: lock: No locks available\n")
tutor.expect_nothing_left()

# Helpers that all die in the middle of a scene. The runtime may log a line of its own about that.
tutor = Tutor(*LONG_CHECK, oddity="die")
code, output, errors = tutor.finish()
assert (code, output) == (1, "") and errors.endswith("scene: the helpers ended too soon\n"), errors
tutor.expect_nothing_left()

# A machine where flock doesn't behave like the model, and the other locks do.
code, output, _ = Tutor("--puzzles", "30", "--seed", "5", oddity="pretend").finish("y\n" * 30)
ungraded = 0
for puzzle in output.split("=== Puzzle")[1:]:
    is_graded = "Right!" in puzzle or "Not quite" in puzzle
    assert is_graded != ("isn't graded" in puzzle), puzzle
    if re.search(r"flock\(fd\d, LOCK_(SH|EX)", puzzle):
        assert not is_graded, puzzle
    elif "flock(" not in puzzle:
        assert is_graded, puzzle
    ungraded += not is_graded
assert code == 0 and 1 < ungraded < 30, output
assert f"of {30 - ungraded} right ===\n\n{ungraded} puzzles couldn't be graded.\n" in output, output
assert Tutor("check", "--scenes", "20", "--seed", "1", oddity="pretend").finish()[0] == 1

# A helper that never replies.
code, _, errors = stuck.finish()
assert code == 1 and "a helper didn't reply" in errors, errors
stuck.expect_nothing_left()
