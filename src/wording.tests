import ./belief { Belief }
import ./examples {
  ann, ben, exclusive_lock, forgotten_child, locked_then, refused_upgrade, shared_lock,
}
import ./model

fn replay_of(scene: Scene) -> Text {
  replay(scene, Performance {
    trace: model.predict(scene),
    actor_pids: Map.of_pairs([(Role.ann, 41)]),
    newcomer_pid: 40,
  })
}

test "a puzzle shows each step in words and as a call" {
  expect puzzle(forgotten_child(:whole_file)) == """
      1. Ann opens app.lock                      fd1 = open("app.lock")
      2. Ann tries an exclusive whole-file lock  flock(fd1, LOCK_EX | LOCK_NB)
      3. Ann forks a child, Cal                  fork()
      4. Ann exits                               exit(0)
      Then a newcomer opens app.lock             fd = open("app.lock")
      and tries an exclusive whole-file lock     flock(fd, LOCK_EX | LOCK_NB)

    """
}

// test/play.py shows that the calls are the ones that are graded, but a student may read only the
// words beside them.
test "the words of every step say what its call does" {
  (action, words, brief_words, system_call) = each(
    (Action.open(:b), "opens app.lock", "opens fd2", `fd2 = open("app.lock")`),
    (Action.duplicate(:b, :e), "duplicates fd2", "dups fd2", "fd5 = dup(fd2)"),
    (Action.fork(:dee), "forks a child, Dee", "forks Dee", "fork()"),
    (Action.close(:c), "closes fd3", "closes fd3", "close(fd3)"),
    (Action.unlink, "unlinks app.lock", "unlinks", `unlink("app.lock")`),
    (Action.exit, "exits", "exits", "exit(0)"),
  )

  expect deed(action) == words and call(action) == system_call
  expect brief_deed(action, false) == brief_words
}

test "the words for every lock and unlock name the kind and the mode of its call" {
  (kind, name, start, shared_end, exclusive_end, unlock_end) = each(
    (
      Kind.whole_file,
      "whole-file",
      "flock(fd4",
      "LOCK_SH | LOCK_NB",
      "LOCK_EX | LOCK_NB",
      "LOCK_UN",
    ),
    (Kind.process_owned, "process-owned", "fcntl(fd4, F_SETLK", "F_RDLCK", "F_WRLCK", "F_UNLCK"),
    (Kind.open_file, "open-file", "fcntl(fd4, F_OFD_SETLK", "F_RDLCK", "F_WRLCK", "F_UNLCK"),
  )

  expect deed(:lock(:d, shared_lock(kind))) == "tries a shared {name} lock"
  expect call(:lock(:d, shared_lock(kind))) == "{start}, {shared_end})"
  expect deed(:lock(:d, exclusive_lock(kind))) == "tries an exclusive {name} lock"
  expect call(:lock(:d, exclusive_lock(kind))) == "{start}, {exclusive_end})"
  expect deed(:unlock(:d, kind)) == "calls the {name} unlock"
  expect call(:unlock(:d, kind)) == "{start}, {unlock_end})"
  expect brief_deed(:unlock(:d, kind), false) == "unlocks fd4"
}

test "a puzzle ends with the newcomer's own attempt, in words and as a call" {
  scene = Scene { ..forgotten_child(:whole_file), attempt: shared_lock(:open_file) }
  expect puzzle(scene)
    .ends_with("and tries a shared open-file lock          fcntl(fd, F_OFD_SETLK, F_RDLCK)\n")
}

test "a replay shows who holds the lock after each step" {
  expect replay_of(forgotten_child(:whole_file)) == """
    Real processes acted it out (Ann 41, newcomer 40):

      After             Who holds a lock now            A newcomer
      1. Ann opens fd1  nobody                          gets in
      2. Ann locks fd1  Ann: exclusive whole-file       is kept out
      3. Ann forks Cal  Ann, Cal: exclusive whole-file  is kept out
      4. Ann exits      Cal: exclusive whole-file       is kept out

    """
}

test "a replay has a line for each lock, and marks one on an unlinked file" {
  scene =
    locked_then(:open_file, [ann(:unlink), ben(:open(:b)), ben(:lock(:b, shared_lock(:open_file)))])
  expect replay_of(scene).lines().last_items(2) == [
    "  5. Ben locks fd2  Ann: exclusive open-file (old file)  is kept out",
    "                    Ben: shared open-file",
  ]
}

expect replay_of(refused_upgrade(:whole_file)).contains("5. Ann is refused  Ben: shared whole-file")

test "a long paragraph is wrapped, and indented under its lead" {
  lines = paragraph(each(Belief.all).correction(), "  - ").lines().map(line => copy line)
  expect lines.size >= 2 and lines.all(line => line.size <= 78)
  expect lines[0].starts_with("  - ") and lines[1].starts_with("    ")
}

// The claims on the game's screens take this for granted.
test "a paragraph has all of its words, in order" {
  belief = each(Belief.all)
  text = each(belief.statement(), belief.correction())
  expect paragraph(text, "In fact: ").words().list() == "In fact: {text}".words().list()
}

// A line break in the source becomes a space, so one after a hyphen would split a word.
expect not paragraph(each(Belief.all).correction()).contains("- ")
