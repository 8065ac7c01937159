#!/usr/bin/env python3
"""If killing a scene's process tree leaves a helper alive, the game goes no further."""
import ctypes, glob, os, signal, tempfile
from harness import environment, living_children, start, type_answers, wait_until

PTRACE_SEIZE, PTRACE_O_TRACEEXIT = 0x4206, 0x40
ptrace = ctypes.CDLL(None).ptrace
ptrace.argtypes = [ctypes.c_long] * 4


class Game:
    """A game that's paused at the end of its first scene, which has a lingering helper."""

    def __init__(self):
        self.folder = tempfile.mkdtemp(dir=os.getcwd())
        self.screen = tempfile.TemporaryFile("w+", dir=os.getcwd())

        # With this seed, the first puzzle is the forgotten child, with whole-file locks.
        self.tutor = start("--seed", "3", env=environment(self.folder, "linger"),
                           stdout=self.screen, stderr=self.screen)
        type_answers(self.tutor, "n")
        self.tutor.stdin.close()
        [self.pause] = wait_until(lambda: glob.glob(f"{self.folder}/*/lingering.*"))
        self.lingerer = int(self.pause.rpartition(".")[2])

    def kill_tracker(self):
        """The tutor's only child is the process that keeps track of the tree."""
        for child in living_children()[self.tutor.pid]:
            os.kill(child, signal.SIGKILL)

    def resume(self):
        os.remove(self.pause)

    def finish(self):
        code = self.tutor.wait(50)
        assert os.listdir(self.folder) == []
        self.screen.seek(0)
        return code, self.screen.read()

    def expect_to_stop(self):
        try:
            code, screen = self.finish()
        finally:
            os.kill(self.lingerer, signal.SIGKILL)
        assert "Puzzle 2" not in screen and "Right!" not in screen, screen
        assert code == 1 and screen.endswith("the helpers were killed, but haven't ended\n"), screen


# A helper that can't die, as on a hung disk. Here a debugger holds it, with its files still open.
held = Game()
assert ptrace(PTRACE_SEIZE, held.lingerer, 0, PTRACE_O_TRACEEXIT) == 0
held.resume()

# A helper that nothing kills, since its tree is no longer tracked.
untracked = Game()
untracked.kill_tracker()
untracked.resume()

# Helpers that are no longer tracked, but aren't stuck, end by themselves, and the game goes on.
tidy = Game()
os.kill(tidy.lingerer, signal.SIGKILL)
tidy.kill_tracker()
tidy.resume()
code, screen = tidy.finish()
assert code == 0 and "Puzzle 2" in screen and screen.endswith("1 of 1 right ===\n"), screen

try:
    untracked.expect_to_stop()
finally:
    held.expect_to_stop()
