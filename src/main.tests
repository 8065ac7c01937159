import server/scenarios { CommandResult, becomes_true, read_file, run_command, start_command }
import ./wording

test "a count below 1 is refused" with scenarios {
  scenarios.run(main, autostart: false, () => {
    refusal = run_command(each("--puzzles 0", "check --scenes 0"))
    expect refusal.exit_code == 2 and refusal.stderr.contains("has to be 1 or more")
  })
}

const mia = """
  1 right y stray-close
  1 wrong n forgotten-child
  1 right n forgotten-child
  1 right y unlink
  1 right n unlink
  1 wrong n first-close any-close
  1 right n any-close
  1 right y first-close
  1 right y exit
  1 right y shared
  2 right y forgotten-child
  2 right n stray-close
  2 right n first-close any-close
  2 right y exit
  2 right n shared
  2 right y nesting
  4 right y any-close
  4 right n nesting
  4 wrong y shared
  4 right y shared
  4 wrong y nesting

  """

const raj = """
  1 right y stray-close
  1 right n forgotten-child
  1 wrong y upgrade
  1 right y upgrade
  1 wrong y unlink
  1 right y unlink
  2 right n stray-close
  2 wrong y exit
  """

const ana = """
  1 right y stray-close
  1 wrong n forgotten-child
  1 right n forgotten-child
  1 wrong y upgrade

  """

// Runs a test's commands on a machine that has these records, and checks that none is changed.
fn with_records(records: [(Str, Str)], scene: fn()) {
  files = records.map(((name, text)) => (name, text.bytes))
  scenarios.run(main, autostart: false, files: files, () => {
    scene()
    for (name, text) in records { expect read_file(name) == text }
  })
}

fn expect_refusal(arguments: Str, words: Str) {
  refusal = run_command(arguments, input: "n\n")
  expect refusal.exit_code == 1 and refusal.stdout == "" and refusal.stderr.contains(words)
}

const all_topics = "stray-close,forgotten-child,unlink,first-close,any-close,inheritance,"
  + "child-unlock,other-unlock,exit,flock-apart,fcntl-kinds,shared,nesting,upgrade"

// A student's report, in which every topic but those in `rows` is unseen.
fn report_with(rows: [Str], learned: Int = 0) -> Text {
  lines = all_topics.split(',').map(topic => {
    row = rows.first_where(each => each.starts_with("{topic} "))
    "{row else "{topic.pad_end(17)}unseen     0 of 0"}\n"
  })

  "Topic            Standing   Missed\n{lines.join("")}\n{learned} of 14 learned\n"
}

test "a student's report" with scenarios {
  rows = [
    "stray-close      learned    0 of 2",
    "forgotten-child  shaky      1 of 3",
    "unlink           passed     0 of 2",
    "first-close      shaky      1 of 3",
    "any-close        learned    1 of 4",
    "exit             passed     0 of 2",
    "shared           shaky      1 of 4",
    "nesting          suspected  1 of 3",
  ]

  with_records([("mia.txt", mia)], () => {
    expect run_command("report mia.txt") == CommandResult { stdout: report_with(rows, learned: 2) }
  })
}

test "the report on an empty record" with scenarios {
  with_records([("new.txt", "")], () => {
    expect run_command("report new.txt") == CommandResult { stdout: report_with([]) }
  })
}

test "lines on flock-apart and upgrade count as they're written" with scenarios {
  lines = "1 right y flock-apart\n1 right y upgrade\n2 right n flock-apart\n2 wrong n upgrade\n"
  rows = ["flock-apart      learned    0 of 2", "upgrade          suspected  1 of 2"]
  with_records([("mia.txt", lines)], () => {
    expect run_command("report mia.txt") == CommandResult { stdout: report_with(rows, learned: 1) }
  })
}

test "a class's report" with scenarios {
  stdout = """
    Topic            Suspected  Shaky  Unseen  Passed  Learned
    upgrade          1          1      1       0       0
    forgotten-child  0          1      1       1       0
    unlink           0          1      2       0       0
    exit             1          0      2       0       0
    stray-close      0          0      1       1       1
    first-close      0          0      3       0       0
    any-close        0          0      3       0       0
    inheritance      0          0      3       0       0
    child-unlock     0          0      3       0       0
    other-unlock     0          0      3       0       0
    flock-apart      0          0      3       0       0
    fcntl-kinds      0          0      3       0       0
    shared           0          0      3       0       0
    nesting          0          0      3       0       0

    class/raj.txt: 1 of 14 learned, 1 suspected
    class/ana.txt: 0 of 14 learned, 1 suspected
    class/new.txt: 0 of 14 learned, 0 suspected

    """

  with_records([("class/raj.txt", raj), ("class/ana.txt", ana), ("class/new.txt", "")], () => {
    expect run_command("report class/raj.txt class/ana.txt class/new.txt")
      == CommandResult { stdout }
  })
}

test "a record that's named twice in a report counts twice" with scenarios {
  stdout = """
    Topic            Suspected  Shaky  Unseen  Passed  Learned
    shared           2          0      1       0       0
    upgrade          0          1      2       0       0
    stray-close      0          0      3       0       0
    forgotten-child  0          0      3       0       0
    unlink           0          0      3       0       0
    first-close      0          0      3       0       0
    any-close        0          0      3       0       0
    inheritance      0          0      3       0       0
    child-unlock     0          0      3       0       0
    other-unlock     0          0      3       0       0
    exit             0          0      1       0       2
    flock-apart      0          0      3       0       0
    fcntl-kinds      0          0      3       0       0
    nesting          0          0      3       0       0

    mia.txt: 1 of 14 learned, 1 suspected
    raj.txt: 0 of 14 learned, 0 suspected
    mia.txt: 1 of 14 learned, 1 suspected

    """

  records = [
    ("mia.txt", "007 right y exit shared\n08 right n exit\n8 wrong y shared"),
    ("raj.txt", "1 wrong n upgrade\n2 right n upgrade\n"),
  ]

  with_records(records, () => {
    expect run_command("report mia.txt raj.txt mia.txt") == CommandResult { stdout }
  })
}

test "a report names the first bad line, and prints nothing else" with scenarios {
  falling = "2 right y exit\n2 right y shared\n1 right n exit\n3 maybe y exit\n"
  unordered = "1 right y stray-close\n1 wrong n any-close first-close\n"
  with_records([("ana.txt", ana), ("raj.txt", falling), ("bo.txt", unordered)], () => {
    expect_refusal("report ana.txt raj.txt", "raj.txt:3")
    expect_refusal("report bo.txt", "bo.txt:2")
  })
}

test "a report refuses a line that ends with a CR" with scenarios {
  with_records([("mia.txt", "1 right y exit\r\n")], () => {
    expect_refusal("report mia.txt", "mia.txt:1")
  })
}

test "a report names a record that it can't read, and doesn't create one" with scenarios {
  with_records([("ana.txt", ana), ("class/raj.txt", raj)], () => {
    expect_refusal("report ana.txt absent.txt", "absent.txt")
    expect read_file("absent.txt") is none
    expect_refusal("report class", "class")
  })
}

test "a report needs a file" with scenarios {
  with_records([], () => {
    refusal = run_command("report")
    expect refusal.exit_code == 2 and refusal.stdout == ""
  })
}

test "a game refuses a file that isn't a record" with scenarios {
  with_records([("notes.txt", "Read the flock page"), ("class/raj.txt", raj)], () => {
    expect_refusal("--record notes.txt --puzzles 1 --seed 3", "notes.txt:1")
    expect_refusal("--record class", "class")
    expect_refusal("--record nowhere/mia.txt", "nowhere/mia.txt")
  })
}

test "a game is refused if there's no number left for it" with scenarios {
  with_records([("mia.txt", "1 right y exit\n9223372036854775807 right n exit\n")], () => {
    expect_refusal("--record mia.txt --seed 1", "mia.txt:2")
  })
}

test "during a game, its record can be reported on but not played, until it's killed"
    with scenarios {
  with_records([("ana.txt", ana)], () => {
    before = run_command("report ana.txt")
    playing = start_command("--record ana.txt --seed 1")
    expect becomes_true(1m, () => playing.stdout().contains("Does the newcomer get in?"))
    expect_refusal("--record ana.txt", "ana.txt: it's in use")
    expect run_command("report ana.txt") == before

    playing.signal(:kill)
    _ = playing.wait_for_exit(1m)
    next = run_command("--record ana.txt --seed 1", input: "q\n")
    expect next.exit_code == 0 and next.stdout.ends_with(".\n\n{before.stdout}")
  })
}

const introduction = """
  Each puzzle is a short scene about one file, which is locked in three ways:

    whole-file     flock(2)
    process-owned  fcntl(2) with F_SETLK, the classic POSIX lock
    open-file      fcntl(2) with F_OFD_SETLK

  Every lock covers the whole file, and no call waits: a lock is granted or
  refused at once. Every open is for reading and writing, and creates the file if
  it's missing. Ann and Ben are unrelated processes, and so is the newcomer. A
  process keeps running unless it's seen to exit.

  Answer y if the newcomer gets its lock, or n if it's kept out. Type q to stop.


  """

const prompt = "Does the newcomer get in? [y/n/?/q] "
const no_score = "\n=== You got 0 of 0 right ===\n"

// All that a game prints before it reads its first answer.
fn first_screen(seed: Int, puzzle: Str, puzzle_count: Int = 10) -> Text {
  "Who Holds the Lock Now (seed {seed})\n\n{introduction}"
    + "=== Puzzle 1 of {puzzle_count} ===\n\n{puzzle}\n\n{prompt}"
}

const short_record = """
  1 right y stray-close
  1 wrong n forgotten-child first-close
  1 right n forgotten-child
  1 right y unlink
  2 right n unlink

  """

const short_report = report_with(
  [
    "stray-close      passed     0 of 1",
    "forgotten-child  shaky      1 of 2",
    "unlink           learned    0 of 2",
    "first-close      suspected  1 of 1",
  ],
  learned: 1,
)

test "naming all fourteen topics is the same as naming none" with scenarios {
  puzzle = """
      1. Ann opens app.lock                   fd1 = open("app.lock")
      2. Ann tries a shared whole-file lock   flock(fd1, LOCK_SH | LOCK_NB)
      3. Ann forks a child, Cal               fork()
      4. Ann exits                            exit(0)
      Then a newcomer opens app.lock          fd = open("app.lock")
      and tries an exclusive whole-file lock  flock(fd, LOCK_EX | LOCK_NB)
    """

  with_records([], () => {
    expect run_command(each("--topics {all_topics} --seed 3", "--seed 3"), input: "q\n")
      == CommandResult { stdout: first_screen(3, puzzle) + no_score }
  })
}

test "so is naming them backward, with a repeat, for a game with a record" with scenarios {
  puzzle = """
      1. Ann opens app.lock                   fd1 = open("app.lock")
      2. Ann forks a child, Cal               fork()
      3. Ann tries a shared whole-file lock   flock(fd1, LOCK_SH | LOCK_NB)
      4. Ann exits                            exit(0)
      Then a newcomer opens app.lock          fd = open("app.lock")
      and tries an exclusive whole-file lock  flock(fd, LOCK_EX | LOCK_NB)
    """

  review = """
    Rules that are worth another look:
      - Closing releases a whole-file or open-file lock only once every duplicated
        or inherited copy of its descriptor has been closed too.


    """

  stdout = "{first_screen(8, puzzle)}{no_score}\n{review}{short_report}"
  backward = all_topics.split(',').list().reversed().join(",")
  with_records([("mia.txt", short_record)], () => {
    option = each("--topics {backward},exit", "")
    expect run_command("{option} --seed 8 --record mia.txt", input: "q\n")
      == CommandResult { stdout }
  })
}

test "a game is on the topics that were named" with scenarios {
  with_records([("mia.txt", short_record)], () => {
    playing = run_command("--topics unlink {each("", "--record mia.txt")} --seed 8", input: "q\n")
    expect playing.exit_code == 0 and playing.stdout.contains("unlinks app.lock")
  })
}

test "a choice of topics makes no difference to a report" with scenarios {
  with_records([("mia.txt", short_record)], () => {
    expect run_command("--topics exit report mia.txt") == CommandResult { stdout: short_report }
  })
}

test "an unknown or empty topic is named, with all the real ones, and no record is created"
    with scenarios {
  (list, named) = each(
    ("exit,unlinking", `"unlinking"`),
    ("unlink,,exit", `""`),
    ("", `""`),
    ("unlink, exit", `" exit"`),
    ("-exit,shared,nest", `"-exit" or "nest"`),
  )

  stderr = "whoholds: --topics: there's no topic called {named}. "
    + "The topics are {all_topics.replace(",", ", ")}\n"
  with_records([], () => {
    rest = each("", "--record new.txt", "report new.txt")
    expect run_command("--topics '{list}' {rest}", input: "y\n")
      == CommandResult { exit_code: 2, stderr }
    expect read_file("new.txt") is none
    expect_refusal("report new.txt", "new.txt")
  })
}

test "a seed keeps its first puzzle, which is asked until it's answered or the student quits"
    with scenarios {
  puzzle = """
      1. Ann opens app.lock                         fd1 = open("app.lock")
      2. Ann opens app.lock                         fd2 = open("app.lock")
      3. Ann tries an exclusive process-owned lock  fcntl(fd1, F_SETLK, F_WRLCK)
      4. Ann closes fd2                             close(fd2)
      Then a newcomer opens app.lock                fd = open("app.lock")
      and tries a shared process-owned lock         fcntl(fd, F_SETLK, F_RDLCK)
    """

  (input, asked_again) = each(
    ("q\n", ""),
    (
      "maybe\n?\n QUIT \n",
      "Type y or n, or ? for help, or q to stop.\n{prompt}\n{introduction}{prompt}",
    ),
  )

  stdout = first_screen(5, puzzle, puzzle_count: 3) + asked_again + no_score
  with_records([], () => {
    expect run_command("--seed 5 --puzzles 3", input: input) == CommandResult { stdout }
  })
}

test "a seed keeps its first puzzle on a chosen topic" with scenarios {
  puzzle = """
      1. Ann opens app.lock                     fd1 = open("app.lock")
      2. Ann tries a shared process-owned lock  fcntl(fd1, F_SETLK, F_RDLCK)
      Then a newcomer opens app.lock            fd = open("app.lock")
      and tries a shared open-file lock         fcntl(fd, F_OFD_SETLK, F_RDLCK)
    """

  with_records([], () => {
    expect run_command("--topics shared --seed 1", input: "q\n")
      == CommandResult { stdout: first_screen(1, puzzle) + no_score }
  })
}

test "if topics are chosen twice, the last choice counts" with scenarios {
  puzzle = """
      1. Ann opens app.lock                      fd1 = open("app.lock")
      2. Ann tries a shared whole-file lock      flock(fd1, LOCK_SH | LOCK_NB)
      3. Ann opens app.lock                      fd2 = open("app.lock")
      4. Ann tries a shared whole-file lock      flock(fd2, LOCK_SH | LOCK_NB)
      5. Ann tries an exclusive whole-file lock  flock(fd2, LOCK_EX | LOCK_NB)
      6. Ann closes fd1                          close(fd1)
      Then a newcomer opens app.lock             fd = open("app.lock")
      and tries an exclusive whole-file lock     flock(fd, LOCK_EX | LOCK_NB)
    """

  with_records([], () => {
    expect run_command("--topics exit --topics upgrade --seed 0", input: "")
      == CommandResult { stdout: first_screen(0, puzzle) + no_score }
  })
}

test "a puzzle on flock-apart doesn't have a holder block itself" with scenarios {
  puzzle = """
      1. Ann opens app.lock                      fd1 = open("app.lock")
      2. Ann opens app.lock                      fd2 = open("app.lock")
      3. Ann tries a shared open-file lock       fcntl(fd1, F_OFD_SETLK, F_RDLCK)
      4. Ann tries an exclusive whole-file lock  flock(fd2, LOCK_EX | LOCK_NB)
      Then a newcomer opens app.lock             fd = open("app.lock")
      and tries a shared whole-file lock         flock(fd, LOCK_SH | LOCK_NB)
    """

  standings = report_with(["flock-apart      passed     0 of 1"])
  with_records([("mia.txt", "1 right y flock-apart\n")], () => {
    expect run_command("--topics flock-apart --record mia.txt --seed 0", input: "q\n")
      == CommandResult { stdout: "{first_screen(0, puzzle)}{no_score}\n{standings}" }
  })
}

// Quits a game at its first puzzle, which has to be the same with `topics` as without. `rules` are
// the suspects, and `rows` are those of the report.
fn expect_follow_up(
  record: Str,
  topics: Str,
  seed: Int,
  puzzle: Str,
  rules: [Belief],
  rows: [Str],
) {
  stdout = "{first_screen(seed, puzzle)}{no_score}\nRules that are worth another look:\n"
    + rules.map(belief => wording.paragraph(belief.correction(), "  - ")).join("")
    + "\n{report_with(rows)}"
  with_records([("mia.txt", record)], () => {
    option = each("--topics {topics}", "")
    expect run_command("{option} --record mia.txt --seed {seed}", input: "q\n")
      == CommandResult { stdout }
  })
}

test "a record's last miss is followed up, though its topic isn't chosen" with scenarios {
  record = "1 wrong y unlink\n"
  puzzle = """
      1. Ann opens app.lock                     fd1 = open("app.lock")
      2. Ann tries an exclusive open-file lock  fcntl(fd1, F_OFD_SETLK, F_WRLCK)
      3. Ben unlinks app.lock                   unlink("app.lock")
      Then a newcomer opens app.lock            fd = open("app.lock")
      and tries an exclusive open-file lock     fcntl(fd, F_OFD_SETLK, F_WRLCK)
    """

  rules: List<Belief> = [:guards_the_name]
  rows = ["unlink           suspected  1 of 1"]
  expect_follow_up(record, "shared", 1, puzzle, rules, rows)
}

test "the last miss comes before a chosen suspect" with scenarios {
  record = "1 wrong y shared\n1 right y exit\n1 wrong n first-close any-close\n"
  puzzle = """
      1. Ann opens app.lock                     fd1 = open("app.lock")
      2. Ann tries an exclusive open-file lock  fcntl(fd1, F_OFD_SETLK, F_WRLCK)
      3. Ann duplicates fd1                     fd2 = dup(fd1)
      4. Ann closes fd2                         close(fd2)
      Then a newcomer opens app.lock            fd = open("app.lock")
      and tries an exclusive open-file lock     fcntl(fd, F_OFD_SETLK, F_WRLCK)
    """

  rules: List<Belief> = [:first_close_releases, :any_close_releases, :shared_keeps_all_out]
  rows = [
    "first-close      suspected  1 of 1",
    "any-close        suspected  1 of 1",
    "exit             passed     0 of 1",
    "shared           suspected  1 of 1",
  ]
  expect_follow_up(record, "shared,exit", 4, puzzle, rules, rows)
}

test "an older suspect that isn't chosen doesn't come before the last miss" with scenarios {
  record = "1 wrong y unlink\n1 wrong y unlink\n1 right y shared\n2 wrong y nesting"
  puzzle = """
      1. Ann opens app.lock                     fd1 = open("app.lock")
      2. Ann tries an exclusive open-file lock  fcntl(fd1, F_OFD_SETLK, F_WRLCK)
      3. Ann tries an exclusive open-file lock  fcntl(fd1, F_OFD_SETLK, F_WRLCK)
      4. Ann calls the open-file unlock         fcntl(fd1, F_OFD_SETLK, F_UNLCK)
      Then a newcomer opens app.lock            fd = open("app.lock")
      and tries an exclusive open-file lock     fcntl(fd, F_OFD_SETLK, F_WRLCK)
    """

  rules: List<Belief> = [:guards_the_name, :locks_nest]
  rows = [
    "unlink           suspected  2 of 2",
    "shared           passed     0 of 1",
    "nesting          suspected  1 of 1",
  ]
  expect_follow_up(record, "stray-close", 6, puzzle, rules, rows)
}
