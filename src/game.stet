// The game itself: show a puzzle, take a prediction, act the scene out, and teach from the result.
import io
import random
import system
import ./belief { Belief }
import ./choice { Choice }
import ./grading { Grade }
import ./inventor
import ./record_file { RecordFile }
import ./report
import ./scene { Outcome, Scene }
import ./model
import ./stage { Stage }
import ./student { Student }
import ./wording { paragraph }

const help = """
  Each puzzle is a short scene about one file, which is locked in three ways:

    whole-file     flock(2)
    process-owned  fcntl(2) with F_SETLK, the classic POSIX lock
    open-file      fcntl(2) with F_OFD_SETLK

  Every lock covers the whole file, and no call waits: a lock is granted or
  refused at once. Every open is for reading and writing, and creates the file if
  it's missing. Ann and Ben are unrelated processes, and so is the newcomer. A
  process keeps running unless it's seen to exit.

  Answer y if the newcomer gets its lock, or n if it's kept out. Type q to stop.

  """

const disagreement = """
  This puzzle isn't graded, because the real processes didn't do what the tutor's model expected.
  That can happen if the temporary folder isn't on a local disk. Try setting TMPDIR to one that is.
  """

// The same seed, record, topics and answers give the same puzzles.
pub fn play(puzzle_count: Int, seed: Int, record_path: Path? = none, chosen: Choice = Belief.all) {
  // What's graded is the scene that was asked about, the answer that was given, and what the stage
  // reported of that same scene.
  claim before grading.grade(scene, given, _) {
    last ask_about(shown) returned typed and shown == scene and typed == given
  }

  claim before grading.grade(scene, _, observed) {
    last Stage.perform(acted) returned :performed(reported)
      and acted == scene
      and reported.trace == observed
  }

  // Before a puzzle is graded, its replay is on the screen, and that's of what the stage reported.
  claim before wording.replay(scene, shown) {
    last Stage.perform(acted) returned :performed(reported)
      and acted == scene
      and reported.trace == shown.trace
  }

  claim before grading.grade(scene, _, observed) {
    last wording.replay(replayed, shown) returned text
      and replayed == scene
      and shown.trace == observed
      and last io.write_stdout(printed) returned _
      and printed == ['\n'] + text.bytes + ['\n']
  }

  // The beliefs that are shown all predict the answer that they're shown for.
  claim before feedback(graded, suggested, _) {
    every belief in suggested {
      model.believed_outcome(graded.scene, belief) == graded.answer
    }
  }

  // Each grade is put on the screen, with just the beliefs that were picked for it, in their order.
  claim if succeeds {
    after grading.grade returned some(graded) { feedback(graded) called }
  }

  claim before feedback(graded, _, target) {
    grades_given().last() == graded and graded.tests(target)
  }

  claim before Student.suggestions(student, _) { identical(student.grades, grades_given()) }
  claim before feedback(graded, suggested, _) {
    last Student.suggestions(_, asked_about) returned picked
      and asked_about == graded
      and picked == suggested
  }

  claim after feedback returned text { io.write_stdout(text) called }

  // Every answer goes on to be graded, and the game ends by printing a summary of all the grades.
  claim before ask_about(_) { grading.grade.calls.size == ask_about.calls.size }
  claim before summary(_, _) {
    if last ask_about returned some(_) { grading.grade.calls.size == ask_about.calls.size }
  }

  claim before summary(student, _) { identical(student.grades, grades_given()) }
  claim if succeeds {
    last summary returned text and last io.write_stdout(text) returned _
  }

  // Nothing else puts a belief into words.
  claim never uses Belief.statement except [feedback]
  claim never uses Belief.correction except [feedback, summary]

  // After a wrong answer, the next puzzle catches a belief that predicts that answer.
  claim before ask_about(next) {
    if grades_given().last() is some(latest) and latest.answer != latest.observed.outcome {
      any belief in Belief.all {
        model.believed_outcome(latest.scene, belief) == latest.answer
          and model.believed_outcome(next, belief) is some(believed)
          and believed != model.predict(next).outcome
      }
    }
  }

  // That goes for a record's last line too, whatever topics were chosen.
  claim before ask_about(next) {
    last Student.next_lesson(taught, _, _) returned _
      and if taught.marks.last() is some(latest)
          and any cause in Belief.all { latest.misses(cause) } {
            any belief in latest.topics { inventor.catches(next, belief) }
          }
  }

  // Every puzzle tests a chosen topic, unless it follows up a miss that none of them explains.
  claim before ask_about(next) {
    last Student.next_lesson(taught, _, _) returned _
      and (taught.has_unchosen_miss(chosen) or any topic in chosen {
        model.believed_outcome(next, topic) is some(believed)
          and believed != model.predict(next).outcome
      })
  }

  // Every puzzle is invented for the lesson that was just picked, from all of the chosen topics and
  // all of the grades so far.
  claim before ask_about(next) {
    last inventor.invent returned puzzle and puzzle.scene == next
  }

  claim before inventor.invent(_, lesson, _) {
    last Student.next_lesson returned picked and picked == lesson
  }

  claim before Student.next_lesson(student, _, among) {
    identical(student.grades, grades_given()) and among == chosen
  }

  // With a record, each grade is saved once, before it's shown. Its line has this game's number.
  claim before feedback(_, _, _) {
    if record_path is not none {
      RecordFile.add.calls.size == grades_given().size and last RecordFile.add returned _
    }
  }

  claim before RecordFile.add(file, mark) {
    RecordFile.add.calls.size + 1 == grades_given().size
      and last grading.grade returned some(graded)
      and mark == graded.mark(file.game)
      and not mark.topics.is_empty()
  }

  claim if record_path is none {
    record_file.open never called and RecordFile.add never called
  }

  // No scene follows one that failed, whose helpers might not have ended.
  claim before Stage.perform(_) {
    every Stage.perform(_) returned ending { ending is :performed(_) }
  }

  var (student, kept) = enroll(record_path)
  var rng = random.new(seed), asked = List<Scene>()
  io.write_stdout("Who Holds the Lock Now (seed {seed})\n\n{help}")

  for number in 1..=puzzle_count {
    invariant grading.grade.calls.size == ask_about.calls.size
    invariant identical(student.grades, grades_given())
    invariant (kept is none) == (record_path is none)
    invariant if kept is some(file) { file.game == student.game }
    invariant RecordFile.add.calls.size == if record_path is none { 0 } else { student.grades.size }
    invariant if student.grades.last() is some(latest) and not latest.is_right() {
      any belief in Belief.all { latest.is_explained_by(belief) }
    }

    lesson = student.next_lesson(edit rng, chosen)
    puzzle = inventor.invent(edit rng, lesson, asked)
    prove if student.grades.last() is some(latest) and not latest.is_right() {
      latest.is_explained_by(puzzle.target)
    }

    prove if grades_given().last() is some(latest) and not latest.is_right() {
      latest.is_explained_by(puzzle.target)
    }

    io.write_stdout("\n=== Puzzle {number} of {puzzle_count} ===\n\n")
    answer = ask_about(puzzle.scene) else break
    asked.push(puzzle.scene)

    performance = stage.perform(puzzle.scene)
    io.write_stdout("\n{wording.replay(puzzle.scene, performance)}\n")
    match grading.grade(puzzle.scene, answer, performance.trace) {
      some(graded) => {
        if edit kept is some(file) { file.add(graded.mark(student.game)) }
        student.record(graded)
        io.write_stdout(feedback(graded, student.suggestions(graded), puzzle.target))
      }
      none => io.write_stdout(paragraph(disagreement))
    }
  }

  io.write_stdout(summary(student, asked.size - student.grades.size))
  if kept is not none { io.write_stdout("\n{report.of_student(student.marks)}") }
}

// Returns the student as their record has them, if they have one.
fn enroll(record_path: Path?) -> (Student, RecordFile?) {
  claim if succeeds {
    result.0.grades.is_empty() and (result.1 is none) == (record_path is none)
  }

  claim if succeeds and result.1 is some(file) { file.game == result.0.game }

  path = record_path else return (Student.new(), none)
  (file, earlier) = record_file.open(path)
  (Student.new(file.game, earlier), file)
}

// Every grade that this game has given so far, in order.
spec fn grades_given() -> [Grade] {
  grading.grade.calls.filter_map(call => call.result else none)
}

// Returns none if the student quits, or their input ends.
fn ask_about(scene: Scene) -> Outcome? {
  // No answer is read until this scene is on the screen.
  claim before io.read_stdin_line(_) {
    any io.write_stdout(text) returned _ { text == wording.puzzle(scene).bytes + ['\n'] }
  }

  io.write_stdout("{wording.puzzle(scene)}\n")
  loop {
    io.write_stdout("Does the newcomer get in? [y/n/?/q] ")
    line = try io.read_stdin_line(system.no_limit)
    match line.utf8_lossy().trim().lower_ascii() {
      "y" | "yes" => return :gets_in
      "n" | "no" => return :kept_out
      "q" | "quit" => return none
      "?" | "help" => io.write_stdout("\n{help}\n")
      else => io.write_stdout("Type y or n, or ? for help, or q to stop.\n")
    }
  }
}

// A right answer gets only the true rule that the puzzle was about, and no talk of beliefs.
fn feedback(graded: Grade, suggestions: [Belief], target: Belief) -> Text {
  claim if graded.answer == graded.observed.outcome {
    result.bytes
      == "Right! The newcomer {wording.outcome(graded.answer)}.\n\n".bytes
        + paragraph(target.correction()).bytes
  }

  // The first belief is named with its own correction, and the rest are listed. No other appears.
  claim if graded.answer != graded.observed.outcome {
    result.bytes
      == "Not quite. The newcomer {wording.outcome(graded.observed.outcome)}.\n".bytes
        + naming(suggestions)
  }

  fact = "The newcomer {wording.outcome(graded.observed.outcome)}."
  if graded.is_right() { return "Right! {fact}\n\n{paragraph(target.correction())}" }

  var text = "Not quite. {fact}\n"
  for rank, belief in suggestions {
    invariant text.bytes == "Not quite. {fact}\n".bytes + naming(suggestions[..rank])

    if rank == 0 {
      text.add("\n{paragraph("You may believe that {belief.statement()}.")}")
      text.add(paragraph(belief.correction(), "In fact: "))
    } else {
      if rank == 1 {
        text.add("\nYou'd give the same answer if you thought, wrongly, that:\n")
      }

      text.add(paragraph("{belief.statement()}.", "  - "))
    }
  }

  text
}

// What the screen should say of the beliefs that explain a wrong answer.
spec fn naming(beliefs: [Belief]) -> [u8] {
  first = beliefs.first() else return []
  named = "\n".bytes
    + paragraph("You may believe that {first.statement()}.").bytes
    + paragraph(first.correction(), "In fact: ").bytes
  if beliefs.size == 1 { return named }
  named
    + "\nYou'd give the same answer if you thought, wrongly, that:\n".bytes
    + beliefs[1..].flat_map(other => paragraph("{other.statement()}.", "  - ").bytes)
}

fn summary(student: Student, ungraded: Int) -> Text {
  // It has the score, and the true rule for each belief that's still suspected, and for no other.
  claim result.bytes
    == "\n=== You got {student.score()} of {student.grades.size} right ===\n".bytes
      + (if ungraded > 0 {
        "\n{ungraded.with_noun("puzzle", "puzzles")} couldn't be graded.\n".bytes
      } else {
        []
      })
      + reviewing(student.suspects())

  var text = "\n=== You got {student.score()} of {student.grades.size} right ===\n"
  if ungraded > 0 {
    text.add("\n{ungraded.with_noun("puzzle", "puzzles")} couldn't be graded.\n")
  }

  text + review(student.suspects())
}

fn review(suspects: [Belief]) -> Text {
  claim result.bytes == reviewing(suspects)

  if suspects.is_empty() { return "" }
  var text = "\nRules that are worth another look:\n"
  for belief in suspects { text.add(paragraph(belief.correction(), "  - ")) }
  text
}

// What the summary should say of the beliefs that are still suspected.
spec fn reviewing(beliefs: [Belief]) -> [u8] {
  if beliefs.is_empty() { return [] }
  "\nRules that are worth another look:\n".bytes
    + beliefs.flat_map(belief => paragraph(belief.correction(), "  - ").bytes)
}
