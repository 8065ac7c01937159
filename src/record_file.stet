// A record on the disk, which one game at a time may add to.
//
// A line isn't appended, since a kill or a full disk could leave part of it. The whole record is
// written to a draft, which then takes its name. A game holds a lock on the record's own file, and
// locks each draft before it's renamed, so the name never leads to a file that's free. A report
// needs no lock, since it sees one whole version or another.
import file_details
import io
import system { Disk }
import ./record { GameNumber, Mark }

// If a game is killed just as it starts its helpers, a child may keep its lock for a few
// milliseconds more.
const lock_patience = 500ms

pub type RecordFile {
  pub readonly game: GameNumber,  // The number of the game that has it open.
  name: Text,                     // As the student gave it.
  path: Path,                     // Past any symbolic link.
  file: io.File,
  contents: List<u8>,
}

pub data Trouble { file_name: Text, problem: Text }

pub Trouble is Shown {
  fn text(self) -> Text { "{@file_name}: {@problem}" }
}

// Creates the record if it's missing, and returns it with the marks of the earlier games. No other
// game can open it until it's dropped.
pub fn open(given: Path) -> (RecordFile, List<Mark>) {
  name = given.display()
  path = file_details.resolve_link(given) catch e { fail io.error(given, e.reason) }
  file = open_locked(path) catch e {
    if e.reason is :busy {
      fail Trouble { file_name: name, problem: "it's in use by another game" }
    }

    fail io.error(given, e.reason)
  }

  contents = file.read_all() catch e { fail io.error(given, e.reason) }
  marks = record.parse(name, contents)
  game = record.next_game(marks)
    else fail Trouble { file_name: "{name}:{marks.size}", problem: "no game can follow this one" }
  (RecordFile { game, name, path, file, contents }, marks)
}

// Fails with `busy` if another game has the record.
fn open_locked(path: Path) -> io.File {
  file = io.open_to_write(path)
  if file.stat().kind is not :file { fail file.error(:not_file) }
  file.lock(lock_patience)

  // A game also lets go of a file that it has just replaced.
  if not leads_to(path, file) { fail file.error(:busy) }
  file
}

fn leads_to(path: Path, file: io.File) -> Bool {
  io.stat(path) is some(named) and named.is_same_file(file.stat())
}

// The line is durable when this returns. If it fails, the record has all of the line or none.
pub fn RecordFile.add(edit self, mark: Mark) {
  claim @game == old @game

  // All that's saved is what the record had, and then the new line.
  claim before RecordFile.replace(file, saved) { saved == record.with_line(file.contents, mark) }
  claim if succeeds { RecordFile.replace returned _ }

  @replace(record.with_line(@contents, mark)) catch e {
    fail Trouble { file_name: @name, problem: "couldn't save a grade: {e}" }
  }
}

fn RecordFile.replace(edit self, take contents: List<u8>) {
  claim if succeeds {
    @contents == contents and RecordFile.publish(_, _, contents) returned _
  }

  claim if succeeds { io.sync_parent returned _ }

  folder = match Disk.open_to_change(:path(@path)) {
    :ok(handle) => handle
    :failed(reason) => fail @file.error(reason)
  }

  name = @path.name() else panic("a file that was opened has a name")
  draft = match Disk.draft(folder, name.bytes, :writable, none) {
    :ok(handle) => io.File.of(handle, @file.name)
    :failed(reason) => fail @file.error(reason)
  }

  @publish(draft, contents) catch e {
    _ = Disk.unlink(draft.handle)  // If this fails too, the next save removes it.
    fail e
  }

  @file = draft
  @contents = contents
  io.sync_parent(@path)
}

fn RecordFile.publish(self, draft: io.File, contents: [u8]) {
  // A draft only takes the record's name once it's whole, durable and locked.
  claim before Disk.publish(_, _, _) {
    io.File.add(draft, contents) returned _
      and io.File.sync(draft) returned _
      and io.File.lock(draft) returned _
  }

  claim if succeeds { Disk.publish returned :done }

  draft.add(contents)
  draft.sync()
  draft.lock(0s)

  // The lock only keeps out other games, and an edit by someone else mustn't be lost.
  if not leads_to(@path, @file) or @file.read_all() != @contents { fail @file.error(:changed) }
  match Disk.publish(draft.handle, even_if_canceled: false, stays_open: true) {
    :done => {}
    :failed(reason) => fail draft.error(reason)
    else => fail draft.error(:other)
  }
}
