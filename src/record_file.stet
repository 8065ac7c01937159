// A record on the disk, which one game at a time may add to.
//
// A line isn't appended, since a kill or a full disk could leave part of it. The whole record is
// written to a draft, which then takes its name. A game holds a lock on the record's own file, and
// locks each draft before it's renamed, so the name never leads to a file that's free. A report
// needs no lock, since it sees one whole version or another.
//
// That lock only keeps out other games, and no rename can be told to spare a file that someone has
// just changed. So the draft is swapped with the record, and swapped back if what came out isn't
// what the game left there.
import file_details
import io
import system { Disk, OpenFile }
import unix { FileControl, FileInfo }
import ./record { GameNumber, Mark }

// If a game is killed just as it starts its helpers, a child may keep its lock for a few
// milliseconds more.
const lock_patience = 500ms

pub type RecordFile {
  pub readonly game: GameNumber,  // The number of the game that has it open.
  name: Text,                     // As the student gave it.
  path: Path,                     // Past any symbolic link.
  file: io.File,
  folder: OpenFile,  // Only good for the record and its drafts.
  contents: List<u8>,
}

pub data Trouble { file_name: Text, problem: Text }

pub Trouble is Shown {
  fn text(self) -> Text { "{@file_name}: {@problem}" }
}

// Creates the record if it's missing, and returns it with the marks of the earlier games. No other
// game can open it until it's dropped.
pub fn open(given: Path) -> (RecordFile, List<Mark>) {
  name = given.display()
  path = file_details.resolve_link(given) catch e { fail io.error(given, e.reason) }
  file = open_locked(path) catch e {
    if e.reason is :busy {
      fail Trouble { file_name: name, problem: "it's in use by another game" }
    }

    fail io.error(given, e.reason)
  }

  contents = file.read_all() catch e { fail io.error(given, e.reason) }
  marks = record.parse(name, contents)
  game = record.next_game(marks)
    else fail Trouble { file_name: "{name}:{marks.size}", problem: "no game can follow this one" }
  folder = match Disk.open_to_change(:path(path)) {
    :ok(handle) => handle
    :failed(reason) => fail io.error(given, reason)
  }

  (RecordFile { game, name, path, file, folder, contents }, marks)
}

// Fails with `busy` if another game has the record.
fn open_locked(path: Path) -> io.File {
  file = io.open_to_write(path)
  if file.stat().kind is not :file { fail file.error(:not_file) }
  file.lock(lock_patience)

  // A game also lets go of a file that it has just replaced.
  if not leads_to(path, file) { fail file.error(:busy) }
  file
}

fn leads_to(path: Path, file: io.File) -> Bool {
  io.stat(path) is some(named) and named.is_same_file(file.stat())
}

// The line is durable when this returns. If it fails, the record has all of the line or none.
pub fn RecordFile.add(edit self, mark: Mark) {
  claim @game == old @game

  // All that's saved is what the record had, and then the new line.
  claim before RecordFile.replace(file, saved) { saved == record.with_line(file.contents, mark) }
  claim if succeeds { RecordFile.replace returned _ }

  @replace(record.with_line(@contents, mark)) catch e {
    fail Trouble { file_name: @name, problem: "couldn't save a grade: {e}" }
  }
}

fn RecordFile.replace(edit self, take contents: List<u8>) {
  claim if succeeds {
    @contents == contents and RecordFile.publish(_, _, contents) returned _
  }

  claim if succeeds { io.sync_parent returned _ }

  // What a swap displaced is only removed once it's been found to be unchanged.
  claim before FileControl.remove_in(_, removed) {
    last RecordFile.fail_if_changed_as(_, checked) returned _ and checked == removed
  }

  draft = match Disk.draft(@folder, @name_in_folder(), :writable, none) {
    :ok(handle) => io.File.of(handle, @file.name)
    :failed(reason) => fail @file.error(reason)
  }

  displaced = @publish(draft, contents) catch e {
    _ = Disk.unlink(draft.handle)  // If this fails too, the next save removes it.
    fail e
  }

  // Syncing first also gives a write to the old version, if one is under way, time to land.
  io.sync_parent(@path) catch e {
    @discard_or_restore(displaced, draft)
    fail e
  }

  @discard_or_restore(displaced, draft)
  @file = draft
  @contents = contents
  @fail_if_changed()
}

// Returns the name that the old version now has, or none if the disk can't swap, and so it's gone.
fn RecordFile.publish(self, draft: io.File, contents: [u8]) -> List<u8>? {
  // A draft only takes the record's name once it's whole, durable and locked.
  claim before FileControl.swap_in(_, _, _, _) {
    io.File.add(draft, contents) returned _
      and io.File.sync(draft) returned _
      and io.File.lock(draft) returned _
  }

  claim before Disk.publish(_, _, _) { FileControl.swap_in returned :unsupported }
  claim if succeeds {
    FileControl.swap_in returned :done or Disk.publish returned :done
  }

  draft.add(contents)
  draft.sync()
  draft.lock(0s)
  draft_name = name_of(draft)

  @fail_if_changed()
  if @swap_with(draft_name) { return draft_name }
  match Disk.publish(draft.handle, even_if_canceled: false, stays_open: true) {
    :done => none
    :failed(reason) => fail draft.error(reason)
    else => fail draft.error(:other)
  }
}

// Removes the version that the draft displaced, if it's still the game's own. Otherwise it gets its
// name back, and this fails.
fn RecordFile.discard_or_restore(self, displaced: List<u8>?, draft: io.File) {
  name = displaced else return
  @fail_if_changed_as(name) catch e {
    _ = @swap_with(name)
    _ = Disk.unlink(draft.handle)
    io.sync_parent(@path)
    fail e
  }

  _ = FileControl.remove_in(@folder, name)  // If this fails, the next save removes it.
}

fn RecordFile.fail_if_changed(self) {
  if not leads_to(@path, @file) or @file.read_all() != @contents { fail @file.error(:changed) }
}

// The same, for a version that has another name in the folder.
fn RecordFile.fail_if_changed_as(self, name: [u8]) {
  found = match FileInfo.stat(:below(@folder.id(), name), false) {
    :ok(metadata) => metadata
    :failed(reason) => fail @file.error(reason)
  }

  own = @file.stat()
  if (found.device, found.inode) != (own.device, own.inode) or @file.read_all() != @contents {
    fail @file.error(:changed)
  }
}

// Returns false, and changes nothing, if the disk can't swap names.
fn RecordFile.swap_with(self, name: [u8]) -> Bool {
  match FileControl.swap_in(@folder, name, @folder, @name_in_folder()) {
    :done => true
    :unsupported => false
    :failed(reason) => fail @file.error(if reason is :missing { :changed } else { reason })
  }
}

fn RecordFile.name_in_folder(self) -> List<u8> {
  (@path.name() else panic("a file that was opened has a name")).bytes
}

fn name_of(draft: io.File) -> List<u8> {
  path = match FileInfo.real_path_of(draft.handle) {
    :ok(text) => text
    :failed(reason) => fail draft.error(reason)
  }

  system.raw_name_bytes(path.cut_last('/').1 else panic("a real path is absolute"))
}
