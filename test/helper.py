#!/usr/bin/env python3
"""A helper's locks are real ones, of the kind that was asked for, as another process sees them."""
import fcntl, json, struct
from harness import start

helper = start("helper", stderr=None)


def ask(request):
    print(json.dumps(request), file=helper.stdin, flush=True)
    return json.loads(helper.stdout.readline())


def seen_from_outside():
    """Whether flock is blocked, and the process ID that fcntl blames, which is -1 for no process."""
    with open("app.lock", "r+") as file:
        query = struct.pack("hhqqi4x", fcntl.F_WRLCK, 0, 0, 0, 0)
        found, _, _, _, pid = struct.unpack("hhqqi4x", fcntl.fcntl(file, fcntl.F_GETLK, query))
        try:
            fcntl.flock(file, fcntl.LOCK_EX | fcntl.LOCK_NB)
            is_blocked = False
        except BlockingIOError:
            is_blocked = True
        return is_blocked, None if found == fcntl.F_UNLCK else pid


fd = ask("open")["number"]
for kind, expected in [("whole_file", (True, None)), ("process_owned", (False, helper.pid)),
                       ("open_file", (False, -1))]:
    for mode in ["shared", "exclusive"]:
        lock = {"kind": kind, "mode": mode}
        assert ask({"lock": [fd, lock]}) == "done"
        assert seen_from_outside() == expected, lock
        assert ask({"inspect": fd}) == {"inspected": [[lock], False]}
        assert ask({"unlock": [fd, kind]}) == "done"
        assert seen_from_outside() == (False, None), lock

assert ask("unlink") == "done"
assert ask({"inspect": fd}) == {"inspected": [[], True]}
assert ask("unlink") == {"failed": "unlink: No such file or directory"}
assert ask("exit") == "done"
assert helper.wait(10) == 0
