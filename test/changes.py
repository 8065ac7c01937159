#!/usr/bin/env python3
"""A change to a record stays, even if it's made just as a save renames its draft on a real disk."""
import os, shutil, subprocess, sys, time

if not shutil.which("strace"):
    with open(os.environ["SKIP_FILE"], "w") as file:
        file.write("it needs strace, to slow a save")
    sys.exit()

EARLIER = "1 right y exit\n"
CHANGES = {
    "sed -i s/exit/unlink/ mia.txt": {"mia.txt": "1 right y unlink\n"},
    "echo 1 right y shared >> mia.txt": {"mia.txt": EARLIER + "1 right y shared\n"},
    "mv mia.txt old.txt": {"old.txt": EARLIER},
    "rm mia.txt": {},
}


def read(path):
    with open(path) as file:
        return file.read()


for number, (change, expected) in enumerate(CHANGES.items()):
    folder, log = f"class{number}", os.path.abspath(f"calls{number}")
    os.mkdir(folder)
    for path, text in [(f"{folder}/mia.txt", EARLIER), (log, "")]:
        with open(path, "w") as file:
            file.write(text)
    game = subprocess.Popen(
        ["strace", "-o", log, "-e", "trace=/^rename", "-e", "inject=/^rename:delay_enter=3s:when=1",
         os.environ["PROGRAM"], "--record", "mia.txt", "--seed", "1", "--puzzles", "1"],
        cwd=folder, stdin=subprocess.PIPE, stdout=subprocess.PIPE, stderr=subprocess.PIPE,
        text=True)
    game.stdin.write("y\n")
    game.stdin.flush()

    # strace logs the call as it begins to hold it up.
    deadline = time.monotonic() + 30
    while "rename" not in read(log):
        assert time.monotonic() < deadline
        time.sleep(0.01)
    subprocess.run(change, shell=True, cwd=folder, check=True)

    screen, errors = game.communicate(timeout=30)
    assert {name: read(f"{folder}/{name}") for name in os.listdir(folder)} == expected, change
    assert game.returncode == 1 and "mia.txt: couldn't save a grade" in errors, (change, errors)
    assert "Right!" not in screen and "Not quite" not in screen, screen
