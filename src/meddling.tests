// Someone else changes a record while it's being saved, just before each file operation in turn.
import file_details
import io
import sim
import tasks
import server/scenarios { becomes_true, main_host, read_file, start_command }
import ./record { Mark }
import ./record_file

const earlier = "1 right y unlink\n4 wrong n shared\n"
const mark = Mark { game: 5, is_right: true, outcome: :gets_in, topics: [:exit_leaves_stale_lock] }

// Stands in for a game. It prints a dot once it has the record, and one for each grade that's
// saved.
fn save_twice() -> u8 {
  {
    var (file, _) = record_file.open("mia")
    io.write_stdout(".")
    _ = tasks.sleep(1m)
    for _ in 0..2 {
      file.add(mark)
      io.write_stdout(".")
    }
  } catch _ {
    return 1
  }

  0
}

type Change = replaced | edited | added_to | emptied | moved | moved_and_linked | removed

fn Change.make(self) {
  match self {
    :replaced => io.save("mia", io.read_text("mia").replace("unlink", "shared"))
    :edited => io.open_to_write("mia").write_at(0, "2")
    :added_to => io.open_to_write("mia").add("9 right y shared\n")
    :emptied => io.open_to_write("mia").resize(0)
    :moved => io.rename("mia", "old")
    :moved_and_linked => {
      io.rename("mia", "old")
      file_details.make_symlink("old", "mia")
    }
    :removed => io.remove("mia")
  }
}

const last_operation = 30

test "a change stays, and stops the game by the next grade, at whatever point in a save it's made"
    with scenarios {
  (change, operation) = (each(Change.all), each(1..=last_operation))
  scenarios.run(save_twice, autostart: false, files: [("mia", earlier.bytes)], () => {
    game = start_command("")
    expect becomes_true(1s, () => game.stdout() == ".")
    (exit_code, changed) = sim.pause_at_file_operation(
      operation,
      5m,
      () => game.wait_for_exit(9m),
      _ => {
        if game.stdout() != "." { return none }
        main_host().run_function(() => change.make())
        some((read_file("mia"), read_file("old")))
      },
    )

    left = changed else panic("the second save has more operations")
    if operation == last_operation { expect left is none }  // So none of the first was left out.
    if left is some(files) {
      expect (read_file("mia"), read_file("old")) == files
      expect exit_code == 1 and game.stdout().size <= 2
      names = main_host().run_function(() => io.list_names("."))
      expect names.filter(name => name.starts_with(".")) == []  // No draft is left.
    }
  })
}

test "a power cut that follows an edit leaves a whole version, with every grade that was saved"
    with scenarios {
  (operation, changes_left, seed) = (each(1..=last_operation), each(0..5), each(0..3))
  scenarios.run(save_twice, autostart: false, files: [("mia", earlier.bytes)], () => {
    game = start_command("")
    expect becomes_true(1s, () => game.stdout() == ".")
    _ = sim.pause_at_file_operation(
      operation,
      5m,
      () => game.wait_for_exit(9m),
      _ => {
        main_host().run_function(() => Change.replaced.make())
        main_host().edit_disk(disk => { disk.power_loss_after = changes_left })
      },
    )

    main_host().edit_disk(disk => disk.restart(seed))
    marks = record.parse("mia", read_file("mia") else panic("the record is still there"))
    expect marks.size - 2 >= game.stdout().size - 1 and marks[2..].all(added => added == mark)
  })
}
