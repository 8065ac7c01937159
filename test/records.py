#!/usr/bin/env python3
"""A record on a real disk: shared by games, cut short, killed as it's saved, and very long."""
import concurrent.futures, os, random, re, resource, subprocess, time
from harness import read, start, type_answers, write

EARLIER = "1 right y unlink\n4 wrong n shared\n"
os.environ["TMPDIR"] = os.path.abspath("scenes")  # A killed game leaves its folder.
os.mkdir("scenes")


def start_game(record, puzzles, seed=1, **options):
    return start("--record", record, f"--puzzles={puzzles}", f"--seed={seed}", **options)


def run(*arguments):
    """Runs the program to its end, with no input."""
    process = start(*arguments)
    try:
        output, errors = process.communicate(timeout=60)
    finally:
        process.kill()
    return subprocess.CompletedProcess(arguments, process.returncode, output, errors)


def grades_shown(screen):
    return [{"Right!": "right", "Not quite.": "wrong"}[words]
            for words in re.findall(r"^(Right!|Not quite\.)", screen, re.MULTILINE)]


def grades_added(record, earlier):
    assert run("report", record).returncode == 0 and read(record).startswith(earlier)
    return [line.split()[1] for line in read(record)[len(earlier):].splitlines()]


# While one game saves again and again, others are always refused, and reports always work.
write("busy", EARLIER)
os.chmod("busy", 0o640)
os.symlink("busy", "link")
game = start_game("link", 41)
game.stdout.readline()
type_answers(game, "y" * 40)
deadline = time.monotonic() + 120


def pester(record):
    while read("busy").count("\n") < 42:
        assert time.monotonic() < deadline
        rival = run("--record", record)
        assert (rival.returncode, rival.stdout) == (1, "") and "in use" in rival.stderr, rival
        assert run("report", record).returncode == 0


with concurrent.futures.ThreadPoolExecutor() as pool:
    list(pool.map(pester, ["busy", "link", os.path.abspath("busy")]))
game.stdin.close()
assert grades_shown(game.stdout.read()) == grades_added("busy", EARLIER) and game.wait() == 0
assert os.path.islink("link") and os.stat("busy").st_mode & 0o777 == 0o640

# Of several games that start at once on a new record, just one plays.
games = [start_game("new", 1) for _ in range(8)]
playing = [game for game in games if os.read(game.stdout.fileno(), 1)]
assert len(playing) == 1
for game in games:
    game.communicate("y\n", timeout=60)
assert sorted(game.returncode for game in games) == [0] + [1] * 7
assert len(grades_added("new", "")) == 1

# There's room for only part of a line.
for room in [0, 1, 12, 30, 70]:
    write("full", EARLIER)
    limit = (len(EARLIER) + room,) * 2
    game = start_game("full", 10,
                      preexec_fn=lambda: resource.setrlimit(resource.RLIMIT_FSIZE, limit))
    screen, errors = game.communicate("y\n" * 10, timeout=60)
    assert game.returncode == 1 and "full: couldn't save a grade" in errors, errors
    assert grades_shown(screen) == grades_added("full", EARLIER)

# A game is killed at any moment, and the next starts at once. A long record takes a while to save.
write("killed", EARLIER + "4 right y exit\n" * 100_000)
for seed in range(30):
    earlier = read("killed")
    game = start_game("killed", 1000, seed)
    assert os.read(game.stdout.fileno(), 1), game.stderr.read()
    type_answers(game, "y" * 1000)
    time.sleep(random.uniform(0, 0.3))
    game.kill()
    game.wait()
    assert run("--record", "killed", "--puzzles=1", "--seed=1").returncode == 0
    shown, added = grades_shown(game.communicate()[0]), grades_added("killed", earlier)
    assert shown in (added, added[:-1]), (shown, added)

# No draft is left once a game has saved, and a million lines don't hold anything up for long.
long = "".join(f"{n // 10 + 1} right {'yn'[n % 2]} exit shared\n" for n in range(1_000_000))
write("killed", long)
assert "\nexit             learned    0 of 1000000\n" in run("report", "killed").stdout
screen, _ = start_game("killed", 3).communicate("y\n" * 3, timeout=60)
assert grades_shown(screen) == grades_added("killed", long) and len(grades_shown(screen)) == 3
assert sorted(os.listdir()) == ["busy", "full", "killed", "link", "new", "scenes"]
