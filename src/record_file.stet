// A record on the disk, which one game at a time may add to.
//
// A line isn't appended, since a kill or a full disk could leave part of it. The whole record is
// written to a draft, which then takes its name. A game holds a lock on the record's own file, and
// locks each draft before it's renamed, so the name never leads to a file that's free. A report
// needs no lock, since it sees one whole version or another.
//
// That lock only keeps out other games, and no rename can be told to spare a file that someone has
// just changed. So the draft is swapped with the record, and swapped back if what came out isn't
// what the game left there.
import file_details
import io
import system { Disk, OpenFile }
import unix { FileControl, FileInfo }
import ./record { GameNumber, Mark }

// If a game is killed just as it starts its helpers, a child may keep its lock for a few
// milliseconds more.
const lock_patience = 500ms

pub type RecordFile {
  pub readonly game: GameNumber,  // The number of the game that has it open.
  given_name: Text,               // What the student called it, for messages.
  path: Path,                     // Past any symbolic link.
  file: io.File,
  folder: OpenFile,  // Only good for the record and its drafts.
  contents: List<u8>,
}

// A name in the record's folder.
type Entry = List<u8>

// Where the version that the game last read or saved should be found. A swap leaves it under the
// draft's entry.
type Place = record_path | draft_entry(Entry)

// How a draft took the record's place. A rename is for a disk that can't swap, and leaves nothing
// of the old version.
type Replacement = swapped(draft_entry: Entry) | renamed

pub data Trouble { file_name: Text, problem: Text }

pub Trouble is Shown {
  fn text(self) -> Text { "{@file_name}: {@problem}" }
}

// Creates the record if it's missing, and returns it with the marks of the earlier games. No other
// game can open it until it's dropped.
pub fn open(given: Path) -> (RecordFile, List<Mark>) {
  given_name = given.display()
  path = file_details.resolve_link(given) catch e { fail io.error(given, e.reason) }
  file = open_locked(path) catch e {
    if e.reason is :busy {
      fail Trouble { file_name: given_name, problem: "it's in use by another game" }
    }

    fail io.error(given, e.reason)
  }

  contents = file.read_all() catch e { fail io.error(given, e.reason) }
  marks = record.parse(given_name, contents)
  game = record.next_game(marks) else fail Trouble {
    file_name: "{given_name}:{marks.size}",
    problem: "no game can follow this one",
  }

  folder = match Disk.open_to_change(:path(path)) {
    :ok(handle) => handle
    :failed(reason) => fail io.error(given, reason)
  }

  (RecordFile { game, given_name, path, file, folder, contents }, marks)
}

// Fails with `busy` if another game has the record.
fn open_locked(path: Path) -> io.File {
  file = io.open_to_write(path)
  if file.stat().kind is not :file { fail file.error(:not_file) }
  file.lock(lock_patience)

  // A game also lets go of a file that it has just replaced.
  if not leads_to(path, file) { fail file.error(:busy) }
  file
}

fn leads_to(path: Path, file: io.File) -> Bool {
  io.stat(path) is some(named) and named.is_same_file(file.stat())
}

// The line is durable when this returns. If it fails, the record has all of the line or none.
pub fn RecordFile.add(edit self, mark: Mark) {
  claim @game == old @game

  // All that's saved is what the record had, and then the new line.
  claim before RecordFile.save(file, saved) { saved == record.with_line(file.contents, mark) }
  claim if succeeds { RecordFile.save returned _ }

  @save(record.with_line(@contents, mark)) catch e {
    fail Trouble { file_name: @given_name, problem: "couldn't save a grade: {e}" }
  }
}

// Has every step of a save, in order.
fn RecordFile.save(edit self, take contents: List<u8>) {
  // A draft only takes the record's place once it's whole, durable and locked.
  claim before FileControl.swap_in(_, _, _, _) {
    last io.File.add(draft, written) returned _
      and written == contents
      and io.File.sync(draft) returned _
      and io.File.lock(draft) returned _
  }

  claim before Disk.publish(_, _, _) { FileControl.swap_in returned :unsupported }

  // What a swap displaced is only removed once it's been found to be unchanged.
  claim before FileControl.remove_in(_, removed) {
    last RecordFile.fail_if_changed(_, checked) returned _ and checked == :draft_entry(removed)
  }

  claim if succeeds {
    @contents == contents
      and (FileControl.swap_in returned :done or Disk.publish returned :done)
      and io.sync_parent returned _
  }

  // Write the draft, and put it in the record's place, unless the record has already changed.
  draft = @new_draft()
  replacement = {
    draft.add(contents)
    draft.sync()
    draft.lock(0s)
    draft_entry = entry_of(draft)
    @fail_if_changed(:record_path)
    if @swap_with(draft_entry) {
      Replacement.swapped(draft_entry)
    } else {
      rename_over_record(draft)
      Replacement.renamed
    }
  } catch e {
    discard(draft)
    fail e
  }

  // Make that durable, which also gives a write to the old version, if one is under way, time to
  // land. A failure here waits until the old version has been dealt with.
  var sync_failure: io.Error? = none
  io.sync_parent(@path) catch e { sync_failure = e }

  // Remove the old version, or if someone changed it before the swap, give it its place back.
  if replacement is :swapped(draft_entry) {
    @fail_if_changed(:draft_entry(draft_entry)) catch e {
      _ = @swap_with(draft_entry)
      discard(draft)
      io.sync_parent(@path)
      fail e
    }

    _ = FileControl.remove_in(@folder, draft_entry)  // If this fails, the next save removes it.
  }

  if sync_failure is some(e) { fail e }

  // The draft is the record now, and someone may already have changed that.
  @file = draft
  @contents = contents
  @fail_if_changed(:record_path)
}

// Fails unless the game's own version of the record is at this place, as the game left it.
fn RecordFile.fail_if_changed(self, place: Place) {
  is_there = match place {
    :record_path => leads_to(@path, @file)
    :draft_entry(entry) => @is_under(entry)
  }

  if not is_there or @file.read_all() != @contents { fail @file.error(:changed) }
}

// Whether the entry is the game's own version itself, and not a link to it.
fn RecordFile.is_under(self, entry: Entry) -> Bool {
  found = match FileInfo.stat(:below(@folder.id(), entry), false) {
    :ok(metadata) => metadata
    :failed(reason) => fail @file.error(reason)
  }

  own = @file.stat()
  (found.device, found.inode) == (own.device, own.inode)
}

fn RecordFile.new_draft(self) -> io.File {
  match Disk.draft(@folder, @own_entry(), :writable, none) {
    :ok(handle) => io.File.of(handle, @file.name)
    :failed(reason) => fail @file.error(reason)
  }
}

// Returns false, and changes nothing, if the disk can't swap names.
fn RecordFile.swap_with(self, entry: Entry) -> Bool {
  match FileControl.swap_in(@folder, entry, @folder, @own_entry()) {
    :done => true
    :unsupported => false
    :failed(reason) => fail @file.error(if reason is :missing { :changed } else { reason })
  }
}

fn rename_over_record(draft: io.File) {
  match Disk.publish(draft.handle, even_if_canceled: false, stays_open: true) {
    :done => {}
    :failed(reason) => fail draft.error(reason)
    else => fail draft.error(:other)
  }
}

// If this fails, the next save removes the draft.
fn discard(draft: io.File) { _ = Disk.unlink(draft.handle) }

fn RecordFile.own_entry(self) -> Entry {
  (@path.name() else panic("a file that was opened has a name")).bytes
}

fn entry_of(draft: io.File) -> Entry {
  path = match FileInfo.real_path_of(draft.handle) {
    :ok(text) => text
    :failed(reason) => fail draft.error(reason)
  }

  system.raw_name_bytes(path.cut_last('/').1 else panic("a real path is absolute"))
}
