import ./belief { Belief }
import ./examples {
  ann, ben, exclusive_lock, forgotten_child, locked_then, refused_upgrade, shared_lock,
}
import ./model

fn replay_of(scene: Scene) -> Text {
  replay(scene, Performance {
    trace: model.predict(scene),
    actor_pids: Map.of_pairs([(Role.ann, 41)]),
    newcomer_pid: 40,
  })
}

test "a puzzle shows each step in words and as a call" {
  expect puzzle(forgotten_child(:whole_file)) == """
      1. Ann opens app.lock                      fd1 = open("app.lock")
      2. Ann tries an exclusive whole-file lock  flock(fd1, LOCK_EX | LOCK_NB)
      3. Ann forks a child, Cal                  fork()
      4. Ann exits                               exit(0)
      Then a newcomer opens app.lock             fd = open("app.lock")
      and tries an exclusive whole-file lock     flock(fd, LOCK_EX | LOCK_NB)

    """
}

test "a replay shows who holds the lock after each step" {
  expect replay_of(forgotten_child(:whole_file)) == """
    Real processes acted it out (Ann 41, newcomer 40):

      After             Who holds a lock now            A newcomer
      1. Ann opens fd1  nobody                          gets in
      2. Ann locks fd1  Ann: exclusive whole-file       is kept out
      3. Ann forks Cal  Ann, Cal: exclusive whole-file  is kept out
      4. Ann exits      Cal: exclusive whole-file       is kept out

    """
}

test "a replay has a line for each lock, and marks one on an unlinked file" {
  scene =
    locked_then(:open_file, [ann(:unlink), ben(:open(:b)), ben(:lock(:b, shared_lock(:open_file)))])
  expect replay_of(scene).lines().last_items(2) == [
    "  5. Ben locks fd2  Ann: exclusive open-file (old file)  is kept out",
    "                    Ben: shared open-file",
  ]
}

expect replay_of(refused_upgrade(:whole_file)).contains("5. Ann is refused  Ben: shared whole-file")

test "a long paragraph is wrapped, and indented under its lead" {
  lines = paragraph(each(Belief.all).correction(), "  - ").lines().map(line => copy line)
  expect lines.size >= 2 and lines.all(line => line.size <= 78)
  expect lines[0].starts_with("  - ") and lines[1].starts_with("    ")
}

// A line break in the source becomes a space, so one after a hyphen would split a word.
expect not paragraph(each(Belief.all).correction()).contains("- ")
