// Puts a game into words, for a screen that's 80 columns wide. It's given plain values and can't
// reach the model, so a replay can only show what the real processes did.
import unicode
import unicode/wrapping
import ./belief { Belief }
import ./scene {
  Action, Descriptor, Frame, Holding, Kind, Lock, Mode, Outcome, Role, Scene, Step, file_name,
}
import ./stage { Performance }

const width = 78.0

// A replay's other columns and its margins take up to 35 of the 80.
const holders_width = 45

pub const help = """
  Each puzzle is a short scene about one file, which is locked in three ways:

    whole-file     flock(2)
    process-owned  fcntl(2) with F_SETLK, the classic POSIX lock
    open-file      fcntl(2) with F_OFD_SETLK

  Every lock covers the whole file, and no call waits: a lock is granted or
  refused at once. Every open is for reading and writing, and creates the file if
  it's missing. Ann and Ben are unrelated processes, and so is the newcomer. A
  process keeps running unless it's seen to exit.

  Answer y if the newcomer gets its lock, or n if it's kept out. Type q to stop.

  """

pub const disagreement = """
  This puzzle isn't graded, because the real processes didn't do what the tutor's model expected.
  That can happen if the temporary folder isn't on a local disk. Try setting TMPDIR to one that is.
  """

// Fills lines with the text, after `lead` on the first and as many spaces on the rest.
pub fn paragraph(text: Str, lead: Str = "") -> Text {
  one_line = text.replace("\n", " ")
  rows = wrapping.at_spaces(one_line, width - F64(lead.size), word => F64(word.char_count()))
  "{lead}{rows.join("\n{" ".repeat(lead.size)}")}\n"
}

// Shows each step in words and as a system call, and then the newcomer's attempt.
pub fn puzzle(scene: Scene) -> Text {
  var rows = List<List<Text>>()
  for at, step in scene.steps {
    rows.push(["{at + 1}. {step.role.title} {deed(step.action)}", call(step.action)])
  }

  rows.push(["Then a newcomer opens {file_name}", call_to_open("fd")])
  rows.push(["and tries {lock_phrase(scene.attempt)}", call_to_lock("fd", scene.attempt)])
  columns(rows)
}

// Shows who held a lock after each step, and what a newcomer found then.
pub fn replay(scene: Scene, performance: Performance) -> Text {
  var rows: List<List<Text>> = [["After", "Who holds a lock now", "A newcomer"]]
  for at, frame in performance.trace.frames {
    step = scene.steps[at]
    summary = "{at + 1}. {step.role.title} {brief_deed(step.action, frame.was_refused)}"
    for row, holder in holders(frame.holdings) {
      rows.push(if row == 0 { [summary, holder, outcome(frame.outcome)] } else { ["", holder, ""] })
    }
  }

  var pids = performance.actor_pids.map((role, pid) => "{role.title} {pid}")
  pids.push("newcomer {performance.newcomer_pid}")
  "{paragraph("Real processes acted it out ({pids.join(", ")}):")}\n{columns(rows)}"
}

// A right answer gets only the true rule that the puzzle was about, and no talk of beliefs.
pub fn feedback(answer: Outcome, truth: Outcome, suggestions: [Belief], target: Belief) -> Text {
  claim if answer == truth {
    result.bytes
      == "Right! The newcomer {outcome(answer)}.\n\n".bytes + paragraph(target.correction()).bytes
  }

  // The first belief is named with its own correction, and the rest are listed. No other appears.
  claim if answer != truth {
    result.bytes == "Not quite. The newcomer {outcome(truth)}.\n".bytes + naming(suggestions)
  }

  fact = "The newcomer {outcome(truth)}."
  if answer == truth { return "Right! {fact}\n\n{paragraph(target.correction())}" }

  var text = "Not quite. {fact}\n"
  for rank, belief in suggestions {
    invariant text.bytes == "Not quite. {fact}\n".bytes + naming(suggestions[..rank])

    if rank == 0 {
      text.add("\n{paragraph("You may believe that {belief.statement()}.")}")
      text.add(paragraph(belief.correction(), "In fact: "))
    } else {
      if rank == 1 {
        text.add("\nYou'd give the same answer if you thought, wrongly, that:\n")
      }

      text.add(paragraph("{belief.statement()}.", "  - "))
    }
  }

  text
}

// What the screen should say of the beliefs that explain a wrong answer.
spec fn naming(beliefs: [Belief]) -> [u8] {
  first = beliefs.first() else return []
  named = "\n".bytes
    + paragraph("You may believe that {first.statement()}.").bytes
    + paragraph(first.correction(), "In fact: ").bytes
  if beliefs.size == 1 { return named }
  named
    + "\nYou'd give the same answer if you thought, wrongly, that:\n".bytes
    + beliefs[1..].flat_map(other => paragraph("{other.statement()}.", "  - ").bytes)
}

pub fn summary(score: Int, graded: Int, ungraded: Int, suspects: [Belief]) -> Text {
  // It has the score, and the true rule for each belief that's still suspected, and for no other.
  claim result.bytes
    == "\n=== You got {score} of {graded} right ===\n".bytes
      + (if ungraded > 0 {
        "\n{ungraded.with_noun("puzzle", "puzzles")} couldn't be graded.\n".bytes
      } else {
        []
      })
      + reviewing(suspects)

  var text = "\n=== You got {score} of {graded} right ===\n"
  if ungraded > 0 {
    text.add("\n{ungraded.with_noun("puzzle", "puzzles")} couldn't be graded.\n")
  }

  text + review(suspects)
}

fn review(suspects: [Belief]) -> Text {
  claim result.bytes == reviewing(suspects)

  if suspects.is_empty() { return "" }
  var text = "\nRules that are worth another look:\n"
  for belief in suspects { text.add(paragraph(belief.correction(), "  - ")) }
  text
}

// What the summary should say of the beliefs that are still suspected.
spec fn reviewing(beliefs: [Belief]) -> [u8] {
  if beliefs.is_empty() { return [] }
  "\nRules that are worth another look:\n".bytes
    + beliefs.flat_map(belief => paragraph(belief.correction(), "  - ").bytes)
}

table outcome(found: Outcome) -> Str {
  :gets_in  => "gets in"
  :kept_out => "is kept out"
}

fn columns(rows: [List<Text>]) -> Text {
  unicode.format_table(rows, []).lines().map(line => "  {line.trim_end()}\n").join("")
}

// Has an entry for each sort of lock that's held, such as "Ann (fd1, fd2), Cal (fd1): shared
// open-file". It takes more than one line if it has to.
fn holders(holdings: Set<Holding>) -> List<Text> {
  if holdings.is_empty() { return ["nobody"] }
  in_order = holdings.keys().sorted_by(held => {
    (Int(held.role), Int(held.lock.kind), held.descriptor.map(each => Int(each)) else 0)
  })

  var by_lock = Map<Text, List<Holding>>()
  for held in in_order {
    place = if held.is_unlinked { " (old file)" } else { "" }
    lock = "{held.lock.mode.name} {kind_name(held.lock.kind)}{place}"
    by_lock.get_or_insert(lock, []).push(held)
  }

  var lines = List<Text>()
  for lock, group in by_lock {
    names = group.chunks_by(held => held.role).map(own => holder_name(own))
    lines.append(holder_lines(names, lock))
  }

  lines
}

// The holdings are one process's, and of one sort of lock.
fn holder_name(own: [Holding]) -> Text {
  title = own[0].role.title
  fds = own.filter_map(held => held.descriptor.map(each => fd(each)))
  if fds.is_empty() { title } else { "{title} ({fds.join(", ")})" }
}

// A line is only broken after a holder, and the rest is indented.
fn holder_lines(names: [Text], lock: Str) -> List<Text> {
  var phrases = names[..names.size - 1].map(name => "{name},")
  phrases.extend(["{names[names.size - 1]}:", "{lock}"])

  var lines: List<Text> = [phrases[0]]
  for phrase in phrases[1..] {
    if lines[lines.size - 1].size + 1 + phrase.size <= holders_width {
      lines[lines.size - 1].add(" {phrase}")
    } else {
      lines.push("  {phrase}")
    }
  }

  lines
}

fn deed(action: Action) -> Text {
  match action {
    :open(_) => "opens {file_name}"
    :duplicate(from, _) => "duplicates {fd(from)}"
    :fork(child) => "forks a child, {child.title}"
    :lock(_, lock) => "tries {lock_phrase(lock)}"
    :unlock(_, kind) => "calls the {kind_name(kind)} unlock"
    :close(descriptor) => "closes {fd(descriptor)}"
    :unlink => "unlinks {file_name}"
    :exit => "exits"
  }
}

fn brief_deed(action: Action, was_refused: Bool) -> Text {
  match action {
    :open(descriptor) => "opens {fd(descriptor)}"
    :duplicate(from, _) => "dups {fd(from)}"
    :fork(child) => "forks {child.title}"
    :lock(descriptor, _) => if was_refused { "is refused" } else { "locks {fd(descriptor)}" }
    :unlock(descriptor, _) => "unlocks {fd(descriptor)}"
    :unlink => "unlinks"
    :close(_) | :exit => deed(action)
  }
}

fn call(action: Action) -> Text {
  match action {
    :open(descriptor) => call_to_open(fd(descriptor))
    :duplicate(from, to) => "{fd(to)} = dup({fd(from)})"
    :fork(_) => "fork()"
    :lock(descriptor, lock) => call_to_lock(fd(descriptor), lock)
    :unlock(descriptor, kind) => locking_call(fd(descriptor), kind, "LOCK_UN", "F_UNLCK")
    :close(descriptor) => "close({fd(descriptor)})"
    :unlink => "unlink(\"{file_name}\")"
    :exit => "exit(0)"
  }
}

fn call_to_open(name: Str) -> Text { "{name} = open(\"{file_name}\")" }

fn call_to_lock(name: Str, lock: Lock) -> Text {
  match lock.mode {
    :shared => locking_call(name, lock.kind, "LOCK_SH | LOCK_NB", "F_RDLCK")
    :exclusive => locking_call(name, lock.kind, "LOCK_EX | LOCK_NB", "F_WRLCK")
  }
}

fn locking_call(name: Str, kind: Kind, flock_operation: Str, fcntl_type: Str) -> Text {
  match kind {
    :whole_file => "flock({name}, {flock_operation})"
    :process_owned => "fcntl({name}, F_SETLK, {fcntl_type})"
    :open_file => "fcntl({name}, F_OFD_SETLK, {fcntl_type})"
  }
}

fn fd(descriptor: Descriptor) -> Text { "fd{Int(descriptor) + 1}" }

fn lock_phrase(lock: Lock) -> Text {
  article = if lock.mode is :exclusive { "an" } else { "a" }
  "{article} {lock.mode.name} {kind_name(lock.kind)} lock"
}

table kind_name(kind: Kind) -> Str {
  :whole_file    => "whole-file"
  :process_owned => "process-owned"
  :open_file     => "open-file"
}
