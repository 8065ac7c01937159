#!/usr/bin/env python3
"""A change to a record stays, even if it's made just as a save renames its draft on a real disk."""
import os, shutil, subprocess, sys
from harness import read, start, type_answers, wait_until, write

if not shutil.which("strace"):
    write(os.environ["SKIP_FILE"], "it needs strace, to slow a save")
    sys.exit()

EARLIER = "1 right y exit\n"
CHANGES = {
    "sed -i s/exit/unlink/ mia.txt": {"mia.txt": "1 right y unlink\n"},
    "echo 1 right y shared >> mia.txt": {"mia.txt": EARLIER + "1 right y shared\n"},
    "mv mia.txt old.txt": {"old.txt": EARLIER},
    "rm mia.txt": {},
}

for number, (change, expected) in enumerate(CHANGES.items()):
    folder, log = f"class{number}", os.path.abspath(f"calls{number}")
    os.mkdir(folder)
    write(f"{folder}/mia.txt", EARLIER)
    write(log, "")
    strace = ["strace", "-o", log, "-e", "trace=/^rename",
              "-e", "inject=/^rename:delay_enter=3s:when=1"]
    game = start("--record", "mia.txt", "--seed", "1", "--puzzles", "1", under=strace, cwd=folder)
    type_answers(game, "y")

    # strace logs the call as it begins to hold it up.
    wait_until(lambda: "rename" in read(log))
    subprocess.run(change, shell=True, cwd=folder, check=True)

    screen, errors = game.communicate(timeout=30)
    assert {name: read(f"{folder}/{name}") for name in os.listdir(folder)} == expected, change
    assert game.returncode == 1 and "mia.txt: couldn't save a grade" in errors, (change, errors)
    assert "Right!" not in screen and "Not quite" not in screen, screen
