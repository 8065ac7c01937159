// Puts scenes and performances into words, for a screen that's 80 columns wide.
import unicode
import unicode/wrapping
import ./scene {
  Action, Descriptor, Frame, Holding, Kind, Lock, Mode, Outcome, Role, Scene, Step, file_name,
}
import ./stage { Performance }

const width = 78.0

// A replay's other columns and its margins take up to 35 of the 80.
const holders_width = 45

// Fills lines with the text, after `lead` on the first and as many spaces on the rest.
pub fn paragraph(text: Str, lead: Str = "") -> Text {
  one_line = text.replace("\n", " ")
  rows = wrapping.at_spaces(one_line, width - F64(lead.size), word => F64(word.char_count()))
  "{lead}{rows.join("\n{" ".repeat(lead.size)}")}\n"
}

// Shows each step in words and as a system call, and then the newcomer's attempt.
pub fn puzzle(scene: Scene) -> Text {
  var rows = List<List<Text>>()
  for at, step in scene.steps {
    rows.push(["{at + 1}. {step.role.title} {deed(step.action)}", call(step.action)])
  }

  rows.push(["Then a newcomer opens {file_name}", call_to_open("fd")])
  rows.push(["and tries {lock_phrase(scene.attempt)}", call_to_lock("fd", scene.attempt)])
  columns(rows)
}

// Shows who held a lock after each step, and what a newcomer found then.
pub fn replay(scene: Scene, performance: Performance) -> Text {
  var rows: List<List<Text>> = [["After", "Who holds a lock now", "A newcomer"]]
  for at, frame in performance.trace.frames {
    step = scene.steps[at]
    summary = "{at + 1}. {step.role.title} {brief_deed(step.action, frame.was_refused)}"
    for row, holder in holders(frame.holdings) {
      rows.push(if row == 0 { [summary, holder, outcome(frame.outcome)] } else { ["", holder, ""] })
    }
  }

  var pids = performance.actor_pids.map((role, pid) => "{role.title} {pid}")
  pids.push("newcomer {performance.newcomer_pid}")
  "{paragraph("Real processes acted it out ({pids.join(", ")}):")}\n{columns(rows)}"
}

pub table outcome(found: Outcome) -> Str {
  :gets_in  => "gets in"
  :kept_out => "is kept out"
}

fn columns(rows: [List<Text>]) -> Text {
  unicode.format_table(rows, []).lines().map(line => "  {line.trim_end()}\n").join("")
}

// Has an entry for each sort of lock that's held, such as "Ann (fd1, fd2), Cal (fd1): shared
// open-file". It takes more than one line if it has to.
fn holders(holdings: Set<Holding>) -> List<Text> {
  if holdings.is_empty() { return ["nobody"] }
  in_order = holdings.keys().sorted_by(held => {
    (Int(held.role), Int(held.lock.kind), held.descriptor.map(each => Int(each)) else 0)
  })

  var by_lock = Map<Text, List<Holding>>()
  for held in in_order {
    place = if held.is_unlinked { " (old file)" } else { "" }
    lock = "{held.lock.mode.name} {kind_name(held.lock.kind)}{place}"
    by_lock.get_or_insert(lock, []).push(held)
  }

  var lines = List<Text>()
  for lock, group in by_lock {
    names = group.chunks_by(held => held.role).map(own => holder_name(own))
    lines.append(holder_lines(names, lock))
  }

  lines
}

// The holdings are one process's, and of one sort of lock.
fn holder_name(own: [Holding]) -> Text {
  title = own[0].role.title
  fds = own.filter_map(held => held.descriptor.map(each => fd(each)))
  if fds.is_empty() { title } else { "{title} ({fds.join(", ")})" }
}

// A line is only broken after a holder, and the rest is indented.
fn holder_lines(names: [Text], lock: Str) -> List<Text> {
  var phrases = names[..names.size - 1].map(name => "{name},")
  phrases.extend(["{names[names.size - 1]}:", "{lock}"])

  var lines: List<Text> = [phrases[0]]
  for phrase in phrases[1..] {
    if lines[lines.size - 1].size + 1 + phrase.size <= holders_width {
      lines[lines.size - 1].add(" {phrase}")
    } else {
      lines.push("  {phrase}")
    }
  }

  lines
}

fn deed(action: Action) -> Text {
  match action {
    :open(_) => "opens {file_name}"
    :duplicate(from, _) => "duplicates {fd(from)}"
    :fork(child) => "forks a child, {child.title}"
    :lock(_, lock) => "tries {lock_phrase(lock)}"
    :unlock(_, kind) => "calls the {kind_name(kind)} unlock"
    :close(descriptor) => "closes {fd(descriptor)}"
    :unlink => "unlinks {file_name}"
    :exit => "exits"
  }
}

fn brief_deed(action: Action, was_refused: Bool) -> Text {
  match action {
    :open(descriptor) => "opens {fd(descriptor)}"
    :duplicate(from, _) => "dups {fd(from)}"
    :fork(child) => "forks {child.title}"
    :lock(descriptor, _) => if was_refused { "is refused" } else { "locks {fd(descriptor)}" }
    :unlock(descriptor, _) => "unlocks {fd(descriptor)}"
    :unlink => "unlinks"
    :close(_) | :exit => deed(action)
  }
}

fn call(action: Action) -> Text {
  match action {
    :open(descriptor) => call_to_open(fd(descriptor))
    :duplicate(from, to) => "{fd(to)} = dup({fd(from)})"
    :fork(_) => "fork()"
    :lock(descriptor, lock) => call_to_lock(fd(descriptor), lock)
    :unlock(descriptor, kind) => locking_call(fd(descriptor), kind, "LOCK_UN", "F_UNLCK")
    :close(descriptor) => "close({fd(descriptor)})"
    :unlink => "unlink(\"{file_name}\")"
    :exit => "exit(0)"
  }
}

fn call_to_open(name: Str) -> Text { "{name} = open(\"{file_name}\")" }

fn call_to_lock(name: Str, lock: Lock) -> Text {
  match lock.mode {
    :shared => locking_call(name, lock.kind, "LOCK_SH | LOCK_NB", "F_RDLCK")
    :exclusive => locking_call(name, lock.kind, "LOCK_EX | LOCK_NB", "F_WRLCK")
  }
}

fn locking_call(name: Str, kind: Kind, flock_operation: Str, fcntl_type: Str) -> Text {
  match kind {
    :whole_file => "flock({name}, {flock_operation})"
    :process_owned => "fcntl({name}, F_SETLK, {fcntl_type})"
    :open_file => "fcntl({name}, F_OFD_SETLK, {fcntl_type})"
  }
}

fn fd(descriptor: Descriptor) -> Text { "fd{Int(descriptor) + 1}" }

fn lock_phrase(lock: Lock) -> Text {
  article = if lock.mode is :exclusive { "an" } else { "a" }
  "{article} {lock.mode.name} {kind_name(lock.kind)} lock"
}

table kind_name(kind: Kind) -> Str {
  :whole_file    => "whole-file"
  :process_owned => "process-owned"
  :open_file     => "open-file"
}
