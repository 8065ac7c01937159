"""What the scripts here share. It has no #! line, so it isn't run as one of them."""
import collections, contextlib, functools, glob, os, subprocess, time


def start(*arguments, under=(), **options):
    """Starts the program, by way of the command in `under` if there is one.

    Its three streams are text pipes, unless the options, which are Popen's, say otherwise.
    """
    pipes = dict(stdin=subprocess.PIPE, stdout=subprocess.PIPE, stderr=subprocess.PIPE, text=True)
    return subprocess.Popen([*under, os.environ["PROGRAM"], *arguments], **{**pipes, **options})


def type_answers(game, answers):
    """Types each character, such as y or n, on a line of its own."""
    game.stdin.write("".join(f"{answer}\n" for answer in answers))
    game.stdin.flush()


def next_screen(game):
    """Returns what the game prints up to its next prompt, or up to its end."""
    screen = ""
    while not is_at_prompt(screen) and (more := os.read(game.stdout.fileno(), 65536)):
        screen += more.decode()
    return screen


def is_at_prompt(screen):
    return screen.endswith("[y/n/?/q] ")


def environment(scenes_folder, oddity=None):
    """The program's variables. An oddity is a way for odd_flock.c to make flock go wrong."""
    odd = dict(LD_PRELOAD=odd_flock_library(), ODD_FLOCK=oddity) if oddity else {}
    return dict(os.environ, TMPDIR=scenes_folder, **odd)


@functools.cache
def odd_flock_library():
    source = os.path.join(os.path.dirname(os.path.abspath(__file__)), "odd_flock.c")
    library = os.path.abspath("odd_flock.so")
    subprocess.run(["cc", "-shared", "-fPIC", "-o", library, source], check=True)
    return library


def living_children():
    """Maps each process's ID to those of its children that haven't ended."""
    children = collections.defaultdict(list)
    for path in glob.glob("/proc/[0-9]*/stat"):
        with contextlib.suppress(FileNotFoundError, ProcessLookupError), open(path, "rb") as file:
            state, parent = file.read().rpartition(b")")[2].split()[:2]
            if state != b"Z":
                children[int(parent)].append(int(path.split("/")[2]))
    return children


def wait_until(condition):
    """Returns the condition's first true value, which has to come within 30 seconds."""
    deadline = time.monotonic() + 30
    while not (found := condition()):
        assert time.monotonic() < deadline
        time.sleep(0.01)
    return found


def read(path):
    with open(path) as file:
        return file.read()


def write(path, text):
    with open(path, "w") as file:
        file.write(text)
