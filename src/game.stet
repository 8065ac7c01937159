// The game itself: show a puzzle, take a prediction, act the scene out, and teach from the result.
import io
import random
import system
import ./belief { Belief }
import ./choice { Choice }
import ./grading { Grade }
import ./inventor
import ./record_file { RecordFile }
import ./report
import ./scene { Outcome, Scene }
import ./model
import ./stage { Stage }
import ./student { Student }
import ./wording

// The same seed, record, topics and answers give the same puzzles.
pub fn play(puzzle_count: Int, seed: Int, record_path: Path? = none, chosen: Choice = Belief.all) {
  // What's graded is the scene that was asked about, the answer that was given, and what the stage
  // reported of that same scene.
  claim before grading.grade(scene, given, _) {
    last ask_about(shown) returned typed and shown == scene and typed == given
  }

  claim before grading.grade(scene, _, observed) {
    last Stage.perform(acted) returned :performed(reported)
      and acted == scene
      and reported.trace == observed
  }

  // Before a puzzle is graded, its replay is on the screen, and that's of what the stage reported.
  claim before wording.replay(scene, shown) {
    last Stage.perform(acted) returned :performed(reported)
      and acted == scene
      and reported.trace == shown.trace
  }

  claim before grading.grade(scene, _, observed) {
    last wording.replay(replayed, shown) returned text
      and replayed == scene
      and shown.trace == observed
      and last io.write_stdout(printed) returned _
      and printed == ['\n'] + text.bytes + ['\n']
  }

  // Each grade is put on the screen, for the student who has all of the grades so far.
  claim if succeeds {
    after grading.grade returned some(graded) { show_grade(_, graded) called }
  }

  claim before show_grade(student, graded, target) {
    identical(student.grades, grades_given())
      and grades_given().last() == graded
      and graded.tests(target)
  }

  // Every answer goes on to be graded, and the game ends by printing a summary of all the grades.
  claim before ask_about(_) { grading.grade.calls.size == ask_about.calls.size }
  claim before show_summary(_, _) {
    if last ask_about returned some(_) { grading.grade.calls.size == ask_about.calls.size }
  }

  claim before show_summary(student, _) { identical(student.grades, grades_given()) }
  claim if succeeds { show_summary returned _ }

  // Nothing else puts a belief into words.
  claim never uses Belief.statement except [wording.feedback]
  claim never uses Belief.correction except [wording.feedback, wording.summary]
  claim never uses wording.feedback except [show_grade]
  claim never uses wording.summary except [show_summary]

  // After a wrong answer, the next puzzle catches a belief that predicts that answer.
  claim before ask_about(next) {
    if grades_given().last() is some(latest) and latest.answer != latest.observed.outcome {
      any belief in Belief.all {
        model.believed_outcome(latest.scene, belief) == latest.answer
          and model.believed_outcome(next, belief) is some(believed)
          and believed != model.predict(next).outcome
      }
    }
  }

  // That goes for a record's last line too, whatever topics were chosen.
  claim before ask_about(next) {
    last Student.next_lesson(taught, _, _) returned _
      and if taught.marks.last() is some(latest)
          and any cause in Belief.all { latest.misses(cause) } {
            any belief in latest.topics { inventor.catches(next, belief) }
          }
  }

  // Every puzzle tests a chosen topic, unless it follows up a miss that none of them explains.
  claim before ask_about(next) {
    last Student.next_lesson(taught, _, _) returned _
      and (taught.has_unchosen_miss(chosen) or any topic in chosen {
        model.believed_outcome(next, topic) is some(believed)
          and believed != model.predict(next).outcome
      })
  }

  // Every puzzle is invented for the lesson that was just picked, from all of the chosen topics and
  // all of the grades so far.
  claim before ask_about(next) {
    last inventor.invent returned puzzle and puzzle.scene == next
  }

  claim before inventor.invent(_, lesson, _) {
    last Student.next_lesson returned picked and picked == lesson
  }

  claim before Student.next_lesson(student, _, among) {
    identical(student.grades, grades_given()) and among == chosen
  }

  // With a record, each grade is saved once, before it's shown. Its line has this game's number.
  claim before show_grade(_, _, _) {
    if record_path is not none {
      RecordFile.add.calls.size == grades_given().size and last RecordFile.add returned _
    }
  }

  claim before RecordFile.add(file, mark) {
    RecordFile.add.calls.size + 1 == grades_given().size
      and last grading.grade returned some(graded)
      and mark == graded.mark(file.game)
      and not mark.topics.is_empty()
  }

  claim if record_path is none {
    record_file.open never called and RecordFile.add never called
  }

  // No scene follows one that failed, whose helpers might not have ended.
  claim before Stage.perform(_) {
    every Stage.perform(_) returned ending { ending is :performed(_) }
  }

  var (student, kept) = enroll(record_path)
  var rng = random.new(seed), asked = List<Scene>()
  io.write_stdout("Who Holds the Lock Now (seed {seed})\n\n{wording.help}")

  for number in 1..=puzzle_count {
    invariant grading.grade.calls.size == ask_about.calls.size
    invariant identical(student.grades, grades_given())
    invariant (kept is none) == (record_path is none)
    invariant if kept is some(file) { file.game == student.game }
    invariant RecordFile.add.calls.size == if record_path is none { 0 } else { student.grades.size }
    invariant if student.grades.last() is some(latest) and not latest.is_right() {
      any belief in Belief.all { latest.is_explained_by(belief) }
    }

    lesson = student.next_lesson(edit rng, chosen)
    puzzle = inventor.invent(edit rng, lesson, asked)
    prove if student.grades.last() is some(latest) and not latest.is_right() {
      latest.is_explained_by(puzzle.target)
    }

    prove if grades_given().last() is some(latest) and not latest.is_right() {
      latest.is_explained_by(puzzle.target)
    }

    io.write_stdout("\n=== Puzzle {number} of {puzzle_count} ===\n\n")
    answer = ask_about(puzzle.scene) else break
    asked.push(puzzle.scene)

    performance = stage.perform(puzzle.scene)
    io.write_stdout("\n{wording.replay(puzzle.scene, performance)}\n")
    match grading.grade(puzzle.scene, answer, performance.trace) {
      some(graded) => {
        if edit kept is some(file) { file.add(graded.mark(student.game)) }
        student.record(graded)
        show_grade(student, graded, puzzle.target)
      }
      none => io.write_stdout(wording.paragraph(wording.disagreement))
    }
  }

  show_summary(student, asked.size - student.grades.size)
  if kept is not none { io.write_stdout("\n{report.of_student(student.marks)}") }
}

// Returns the student as their record has them, if they have one.
fn enroll(record_path: Path?) -> (Student, RecordFile?) {
  claim if succeeds {
    result.0.grades.is_empty() and (result.1 is none) == (record_path is none)
  }

  claim if succeeds and result.1 is some(file) { file.game == result.0.game }

  path = record_path else return (Student.new(), none)
  (file, earlier) = record_file.open(path)
  (Student.new(file.game, earlier), file)
}

// Every grade that this game has given so far, in order.
spec fn grades_given() -> [Grade] {
  grading.grade.calls.filter_map(call => call.result else none)
}

// Returns none if the student quits, or their input ends.
fn ask_about(scene: Scene) -> Outcome? {
  // No answer is read until this scene is on the screen.
  claim before io.read_stdin_line(_) {
    any io.write_stdout(text) returned _ { text == wording.puzzle(scene).bytes + ['\n'] }
  }

  io.write_stdout("{wording.puzzle(scene)}\n")
  loop {
    io.write_stdout("Does the newcomer get in? [y/n/?/q] ")
    line = try io.read_stdin_line(system.no_limit)
    match line.utf8_lossy().trim().lower_ascii() {
      "y" | "yes" => return :gets_in
      "n" | "no" => return :kept_out
      "q" | "quit" => return none
      "?" | "help" => io.write_stdout("\n{wording.help}\n")
      else => io.write_stdout("Type y or n, or ? for help, or q to stop.\n")
    }
  }
}

fn show_grade(student: Student, graded: Grade, target: Belief) {
  // The beliefs that are shown all predict the answer that they're shown for.
  claim before wording.feedback(_, _, suggested, _) {
    every belief in suggested {
      model.believed_outcome(graded.scene, belief) == graded.answer
    }
  }

  // The screen has this grade, with just the beliefs that were picked for it, in their order.
  claim before wording.feedback(answer, truth, suggested, taught) {
    answer == graded.answer
      and truth == graded.observed.outcome
      and suggested == student.suggestions(graded)
      and taught == target
  }

  claim wording.feedback.calls.size == 1
  claim after wording.feedback returned text { io.write_stdout(text) called }

  suggestions = student.suggestions(graded)
  io.write_stdout(wording.feedback(graded.answer, graded.observed.outcome, suggestions, target))
}

fn show_summary(student: Student, ungraded: Int) {
  claim before wording.summary(score, graded, not_graded, suspects) {
    score == student.score()
      and graded == student.grades.size
      and not_graded == ungraded
      and suspects == student.suspects()
  }

  claim if succeeds {
    last wording.summary returned text and last io.write_stdout(text) returned _
  }

  io.write_stdout(
    wording.summary(student.score(), student.grades.size, ungraded, student.suspects())
  )
}
