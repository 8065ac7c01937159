import random
import ./believer { Believer }
import ./sample_scenes {
  ann, ben, exclusive_lock, forgotten_child, locked_then, refused_upgrade, shared_lock,
}
import ./improviser
import ./model

fn replay_of(scene: Scene) -> Text {
  replay(scene, Performance {
    trace: model.predict(scene),
    actor_pids: Map.of_pairs([(Role.ann, 41)]),
    newcomer_pid: 40,
  })
}

test "a puzzle shows each step in words and as a call" {
  expect puzzle(forgotten_child(:whole_file)) == """
      1. Ann opens app.lock                      fd1 = open("app.lock")
      2. Ann tries an exclusive whole-file lock  flock(fd1, LOCK_EX | LOCK_NB)
      3. Ann forks a child, Cal                  fork()
      4. Ann exits                               exit(0)
      Then a newcomer opens app.lock             fd = open("app.lock")
      and tries an exclusive whole-file lock     flock(fd, LOCK_EX | LOCK_NB)

    """
}

// test/play.py shows that the calls are the ones that are graded, but a student may read only the
// words beside them.
test "the words of every step say what its call does" {
  (action, words, brief_words, system_call) = each(
    (Action.open(:b), "opens app.lock", "opens fd2", `fd2 = open("app.lock")`),
    (Action.duplicate(:b, :e), "duplicates fd2", "dups fd2", "fd5 = dup(fd2)"),
    (Action.fork(:dee), "forks a child, Dee", "forks Dee", "fork()"),
    (Action.close(:c), "closes fd3", "closes fd3", "close(fd3)"),
    (Action.unlink, "unlinks app.lock", "unlinks", `unlink("app.lock")`),
    (Action.exit, "exits", "exits", "exit(0)"),
  )

  expect deed(action) == words and call(action) == system_call
  expect brief_deed(action, false) == brief_words
}

test "the words for every lock and unlock name the kind and the mode of its call" {
  (kind, name, start, shared_end, exclusive_end, unlock_end) = each(
    (
      Kind.whole_file,
      "whole-file",
      "flock(fd4",
      "LOCK_SH | LOCK_NB",
      "LOCK_EX | LOCK_NB",
      "LOCK_UN",
    ),
    (Kind.process_owned, "process-owned", "fcntl(fd4, F_SETLK", "F_RDLCK", "F_WRLCK", "F_UNLCK"),
    (Kind.open_file, "open-file", "fcntl(fd4, F_OFD_SETLK", "F_RDLCK", "F_WRLCK", "F_UNLCK"),
  )

  expect deed(:lock(:d, shared_lock(kind))) == "tries a shared {name} lock"
  expect call(:lock(:d, shared_lock(kind))) == "{start}, {shared_end})"
  expect deed(:lock(:d, exclusive_lock(kind))) == "tries an exclusive {name} lock"
  expect call(:lock(:d, exclusive_lock(kind))) == "{start}, {exclusive_end})"
  expect deed(:unlock(:d, kind)) == "calls the {name} unlock"
  expect call(:unlock(:d, kind)) == "{start}, {unlock_end})"
  expect brief_deed(:unlock(:d, kind), false) == "unlocks fd4"
}

test "a puzzle ends with the newcomer's own attempt, in words and as a call" {
  scene = Scene { ..forgotten_child(:whole_file), attempt: shared_lock(:open_file) }
  expect puzzle(scene)
    .ends_with("and tries a shared open-file lock          fcntl(fd, F_OFD_SETLK, F_RDLCK)\n")
}

test "a replay shows who holds the lock after each step" {
  expect replay_of(forgotten_child(:whole_file)) == """
    Real processes acted it out (Ann 41, newcomer 40):

      After             Who holds a lock now                        A newcomer
      1. Ann opens fd1  nobody                                      gets in
      2. Ann locks fd1  Ann (fd1): exclusive whole-file             is kept out
      3. Ann forks Cal  Ann (fd1), Cal (fd1): exclusive whole-file  is kept out
      4. Ann exits      Cal (fd1): exclusive whole-file             is kept out

    """
}

test "a replay has a line for each lock, and marks one on an unlinked file" {
  scene =
    locked_then(:open_file, [ann(:unlink), ben(:open(:b)), ben(:lock(:b, shared_lock(:open_file)))])
  expect replay_of(scene).lines().last_items(2) == [
    "  5. Ben locks fd2  Ann (fd1): exclusive open-file (old file)  is kept out",
    "                    Ben (fd2): shared open-file",
  ]
}

expect replay_of(refused_upgrade(:whole_file))
  .contains("5. Ann is refused  Ben (fd2): shared whole-file")

test "a lock with too many descriptors for one line goes on in the next" {
  scene = locked_then(:open_file, [ann(:duplicate(:a, :b)), ann(:fork(:cal))])
  expect replay_of(scene).lines().last_items(2) == [
    "  4. Ann forks Cal  Ann (fd1, fd2), Cal (fd1, fd2):      is kept out",
    "                      exclusive open-file",
  ]
}

// What a replay should say of each sort of lock that's held.
fn held_locks(student: Believer) -> List<Text> {
  var lines = List<Text>()
  for lock in Kind.all.flat_map(kind => Mode.all.map(mode => Lock { kind, mode })) {
    for place in ["", " (old file)"] {
      names = Role.all.filter_map(role => {
        fds = student.holding_through(role, lock, is_old: place != "").map(each => fd(each))
        if fds.is_empty() { return none }
        some(
          if lock.kind is :process_owned {
            "{role.title}"
          } else {
            "{role.title} ({fds.join(", ")})"
          }
        )
      })

      if not names.is_empty() {
        lines.push("{names.join(", ")}: {lock.mode.name} {kind_name(lock.kind)}{place}")
      }
    }
  }

  if lines.is_empty() { ["nobody"] } else { lines }
}

// The middle column of a replay, with the rows of each step joined.
fn holder_cells(screen: Str) -> List<Text> {
  rows = screen.lines()
  start = rows[2].cut_text("Who holds").0.size
  end = rows[2].cut_text("A newcomer").0.size
  var cells = List<Text>()
  for row in rows[3..] {
    cell = row.first_bytes(end)[start..].trim()
    if row[2] == ' ' { cells[cells.size - 1].add(" {cell}") } else { cells.push(cell) }
  }

  cells
}

fn expect_full_replay(scene: Scene) {
  screen = replay_of(scene)
  expect (puzzle(scene) + screen).lines().all(line => line.size <= 80)

  var student = Believer.new(none, :first_call)
  for at, cell in holder_cells(screen) {
    _ = student.follow(scene.steps[at])
    expected = held_locks(student)
    expect expected.all(line => cell.contains(line)) and cell.size == expected.join(" ").size
  }
}

test "a replay names every lock, holder and descriptor, and no others, in 80 columns" {
  var rng = random.new(1)
  for _ in 0..2000 { expect_full_replay(improviser.improvise(edit rng, 8)) }
}

test "so does the replay of a lock that has as many holders and descriptors as it can" {
  kind = each(Kind.all)
  copies = Descriptor.all[1..].map(to => ann(:duplicate(:a, to)))
  last_steps: List<Step> = [
    each(ann(:unlink), ann(:fork(:dee))),
    ann(each(Action.fork(:cal), :unlock(:a, kind))),
  ]
  expect_full_replay(locked_then(kind, copies + last_steps))
}

test "a long paragraph is wrapped, and indented under its lead" {
  lines = paragraph(each(Belief.all).correction(), "  - ").lines().map(line => copy line)
  expect lines.size >= 2 and lines.all(line => line.size <= 78)
  expect lines[0].starts_with("  - ") and lines[1].starts_with("    ")
}

// The claims on the game's screens take this for granted.
test "a paragraph has all of its words, in order" {
  belief = each(Belief.all)
  text = each(belief.statement(), belief.correction())
  expect paragraph(text, "In fact: ").words().list() == "In fact: {text}".words().list()
}

// A line break in the source becomes a space, so one after a hyphen would split a word.
expect not paragraph(each(Belief.all).correction()).contains("- ")
