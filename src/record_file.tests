import system { FakeDisk }
import tasks

with Fs, Disk, FileInfo, FileControl = FakeDisk.new()

const earlier = "1 right y unlink\n4 wrong n shared"

fn exit_mark(game: GameNumber) -> Mark {
  Mark { game, is_right: true, outcome: :gets_in, topics: [:exit_leaves_stale_lock] }
}

fn open_record(path: Path = "mia") -> RecordFile {
  (file, _) = open(path)
  file
}

test "a missing record is created, and gets a line for each mark" {
  Fs.supports_swaps = each(true, false)
  var file = open_record()
  expect file.game == 1 and io.read_text("mia") == ""
  for _ in 0..2 { file.add(exit_mark(1)) }
  expect io.read_text("mia") == "1 right y exit\n1 right y exit\n"
  expect io.list_names(".") == ["mia"]
}

test "a game follows the last line, whether or not that has its newline" {
  io.save("mia", earlier + each("", "\n"))
  var file = open_record()
  file.add(exit_mark(file.game))
  expect io.read_text("mia") == "{earlier}\n5 right y exit\n"
}

test "the largest number has no game after it" {
  io.save("mia", "{Int.max_value()} right y exit\n")
  expect open("mia") fails Trouble { file_name: "mia:1", .. }
}

test "a record is in use by any name, through every save, until it's dropped" {
  file_details.make_symlink("mia", "link")
  var file = open_record(if each(true, false) { "mia" } else { "link" })
  for _ in 0..3 {
    expect open("mia") fails Trouble { problem: "it's in use by another game", .. }
    expect open("link") fails Trouble { problem: "it's in use by another game", .. }
    file.add(exit_mark(1))
  }

  _ = take file
  expect open_record().game == 2
  expect file_details.link_target("link") == "mia".bytes
}

test "a lock that's about to end is waited for, but not one that moves on to a new version" {
  saves = each(false, true)
  _ = tasks.map_index(2, player => {
    if player == 0 {
      var file = open_record()
      _ = tasks.sleep(100ms)
      if saves {
        file.add(exit_mark(1))
        _ = tasks.sleep(1m)
      }
    } else {
      _ = tasks.sleep(50ms)
      if saves { expect open("mia") fails Trouble { .. } } else { expect open_record().game == 1 }
    }
  })
}

test "a disk that fills at any byte leaves the record as it was, and no draft" {
  io.save("mia", earlier)
  var file = open_record()
  Fs.free_bytes = each(0..earlier.size + "\n5 right y exit\n".size)
  expect file.add(exit_mark(5)) fails Trouble { file_name: "mia", .. }
  expect io.read_text("mia") == earlier and io.list_names(".") == ["mia"]
}

test "nothing is saved over someone else's change" {
  Fs.supports_swaps = each(true, false)
  var file = open_record()
  match each(0..3) {
    0 => io.open_to_write("mia").add(earlier)
    1 => io.save("mia", earlier)
    else => {
      io.remove("mia")
      io.save("mia", "")
    }
  }

  changed = io.read("mia")
  expect file.add(exit_mark(1)) fails Trouble { .. }
  expect io.read("mia") == changed
}

test "a record that's moved or removed isn't brought back" {
  var file = open_record()
  if each(true, false) { io.rename("mia", "old") } else { io.remove("mia") }
  expect file.add(exit_mark(1)) fails Trouble { .. }
  expect not io.exists("mia")
}

test "a power cut at any point leaves whole lines, and every one that was saved" {
  io.save("mia", "{earlier}\n")
  var saved = 0
  Fs.supports_swaps = each(true, false)
  changes_before_the_cut = each(0..=20)
  Disk.power_loss_after = changes_before_the_cut
  {
    var file = open_record()
    for _ in 0..2 {
      file.add(exit_mark(5))
      saved += 1
    }
  } catch _ {}

  if changes_before_the_cut == 20 { expect saved == 2 }  // So no point was left out.
  Disk.restart(each(0..10))
  with_lines = [saved, saved + 1].map(count => "{earlier}\n{"5 right y exit\n".repeat(count)}")
  expect with_lines.has(io.read_text("mia"))

  // A draft that was left doesn't stop the next game, which clears it away.
  Disk.power_loss_after = -1
  var next = open_record()
  next.add(exit_mark(next.game))
  expect io.list_names(".") == ["mia"]
}

test "whichever call fails, a save leaves the record whole, and has its line if it succeeds" {
  io.save("mia", "{earlier}\n")
  var file = open_record(), is_saved = true
  Fs.failing_calls = [each(0..40)]
  file.add(exit_mark(5)) catch _ { is_saved = false }
  Fs.failing_calls = []
  contents = io.read_text("mia")
  expect contents == "{earlier}\n5 right y exit\n" or (contents == "{earlier}\n" and not is_saved)
}

test "a device isn't a record" {
  expect open("/dev/null") fails io.Error { reason: :not_file, .. }
}
