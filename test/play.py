#!/usr/bin/env python3
"""Plays whole games with no model at all, by making the very calls that each puzzle prints.

So a perfect score shows that the puzzle on the screen is the one that's acted out and graded.
"""
import fcntl, multiprocessing, os, re, select, signal, struct
from harness import is_at_prompt, next_screen, read, start, type_answers, write

signal.signal(signal.SIGCHLD, signal.SIG_IGN)  # Nobody waits for the actors.

CALLS = {
    **vars(fcntl),
    "open": lambda path: os.open(path, os.O_RDWR | os.O_CREAT),
    "fcntl": lambda fd, command, mode: fcntl.fcntl(fd, command, struct.pack("h30x", mode)),
    "dup": os.dup, "close": os.close, "unlink": os.unlink, "exit": os._exit,
}


def fork_actor(pipes, name, scope):
    """The actor sends its process ID, and then says whether each call that it's sent succeeded."""
    if os.fork() != 0:
        return
    try:
        pipe = pipes[name][1]
        pipe.send(os.getpid())
        while pipe.poll(30):
            call, child = pipe.recv()
            try:
                fork_actor(pipes, child, scope) if call == "fork()" else exec(call, scope)
                pipe.send(True)
            except BlockingIOError:
                pipe.send(False)
    finally:
        os._exit(1)


def newcomer_gets_in(puzzle):
    pipes = {name: multiprocessing.Pipe() for name in ["Ann", "Ben", "Cal", "Dee", "newcomer"]}
    pidfds = {}

    def reply(name):
        assert pipes[name][0].poll(30), puzzle
        return pipes[name][0].recv()

    def act(name, call, child=None):
        pipes[name][0].send((call, child))
        if call == "exit(0)":
            assert select.select([pidfds[name]], [], [], 30)[0]
            return os.close(pidfds.pop(name))
        if call == "fork()":
            pidfds[child] = os.pidfd_open(reply(child))
        return reply(name)

    for name in ["Ann", "Ben", "newcomer"]:
        fork_actor(pipes, name, dict(CALLS))
        pidfds[name] = os.pidfd_open(reply(name))
    for name, words, call in re.findall(r"^  (?:\d\. (\w+))?(.+?)  +(\S.*)$", puzzle, re.MULTILINE):
        succeeded = act(name or "newcomer", call, child=words.split()[-1])
    for name in list(pidfds):
        act(name, "exit(0)")
    return succeeded


def play(seed, count, is_honest, options=()):
    """Returns the last screen. A student who isn't honest gives the wrong answer every time."""
    tutor = start(f"--puzzles={count}", f"--seed={seed}", *options, stderr=None)
    while is_at_prompt(screen := next_screen(tutor)):
        is_yes = newcomer_gets_in(screen.split("=== Puzzle")[1]) == is_honest
        type_answers(tutor, "y" if is_yes else "n")
    return screen


for seed in [1, 2, 3]:
    assert "You got 40 of 40 right" in play(seed, 40, is_honest=True)
assert "You got 0 of 20 right" in play(4, 20, is_honest=False)

# One game teaches nothing for certain, and a student who's always right soon learns everything.
reports = [play(seed, 14, is_honest=True, options=["--record", "mia"]) for seed in [5, 6, 7]]
assert " unseen " not in reports[0] and reports[0].endswith("\n0 of 14 learned\n"), reports[0]
assert reports[2].endswith("\n14 of 14 learned\n"), reports[2]


def lines_of(record):
    return [line.split() for line in read(record).splitlines()]


# A long game keeps to its topics, whether the student is always right or always wrong.
for record, topics, is_honest in [("raj", "exit", True), ("ana", "first-close,unlink", False)]:
    screen = play(8, 200, is_honest, options=["--topics", topics, "--record", record])
    assert f"You got {200 if is_honest else 0} of 200" in screen, screen
    assert len(lines_of(record)) == 200
    assert all(set(topics.split(",")) & set(line[3:]) for line in lines_of(record))

# Two short games are enough to learn two topics, though another is still suspected.
write("bo", "1 wrong n nesting\n1 right y shared\n")
for seed in [9, 10]:
    report = play(seed, 2, is_honest=True, options=["--topics", "unlink,exit", "--record", "bo"])
for topic, standing in [("unlink", "learned"), ("exit", "learned"), ("nesting", "suspected")]:
    assert f"\n{topic:17}{standing} " in report, report

# The kernel's own list shows which of two shared locks a refusal dropped.
screen = play(0, 1, is_honest=True, options=["--topics", "upgrade"])
assert re.search(r"Ann locks fd2 +Ann \(fd1, fd2\): shared whole-file .*\n"
                 r".*Ann is refused +Ann \(fd1\): shared whole-file ", screen), screen
