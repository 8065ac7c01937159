// The game itself: show a puzzle, take a prediction, act the scene out, and teach from the result.
import io
import random { Rng }
import system
import ./belief { Belief }
import ./choice { Choice }
import ./grading { Grade }
import ./inventor { Puzzle }
import ./record_file { RecordFile }
import ./report
import ./scene { Outcome, Scene }
import ./model
import ./stage { Stage }
import ./student { Student }
import ./wording

// All that lasts from one turn to the next.
type Game {
  chosen: Choice,
  student: Student,
  record: RecordFile?,
  rng: Rng,
  asked: List<Scene> = [],
}
  claim if @record is some(file) { file.game == @student.game }

  // Every puzzle catches some belief, so every wrong answer has one that explains it.
  claim if @student.grades.last() is some(latest) and not latest.is_right() {
    any belief in Belief.all { latest.is_explained_by(belief) }
  }

// The same seed, record, topics and answers give the same puzzles.
pub fn play(puzzle_count: Int, seed: Int, record_path: Path? = none, chosen: Choice = Belief.all) {
  // Each of these is only done in one place, so the claims there hold for the whole game.
  claim never uses ask_about except [Game.take_turn]
  claim never uses act_out_and_grade except [Game.take_turn]
  claim never uses Game.remember except [Game.take_turn]
  claim never uses show_grade except [Game.take_turn]
  claim never uses wording.replay except [act_out_and_grade]
  claim never uses grading.grade except [act_out_and_grade]
  claim never uses RecordFile.add except [Game.remember]
  claim never uses wording.feedback except [show_grade]
  claim never uses wording.summary except [show_summary]

  // Nothing else puts a belief into words.
  claim never uses Belief.statement except [wording.feedback]
  claim never uses Belief.correction except [wording.feedback, wording.summary]

  // Each turn goes by what the student asked for, and by all of the grades so far.
  claim before Game.take_turn(game, _, _) {
    game.chosen == chosen
      and (game.record is none) == (record_path is none)
      and identical(game.student.grades, grades_given())
  }

  claim if record_path is none {
    record_file.open never called and RecordFile.add never called
  }

  // No scene follows one that failed, whose helpers might not have ended.
  claim before Stage.perform(_) {
    every Stage.perform(_) returned ending { ending is :performed(_) }
  }

  // The game ends with a summary of all the grades.
  claim before show_summary(student, _) { identical(student.grades, grades_given()) }
  claim if succeeds { show_summary returned _ }

  (student, record) = enroll(record_path)
  var game = Game { chosen, student, record, rng: random.new(seed) }
  io.write_stdout("Who Holds the Lock Now (seed {seed})\n\n{wording.help}")

  for number in 1..=puzzle_count {
    invariant game.chosen == chosen and (game.record is none) == (record_path is none)
    invariant identical(game.student.grades, grades_given())

    if game.take_turn(number, puzzle_count) is :quit { break }
  }

  show_summary(game.student, game.asked.size - game.student.grades.size)
  if game.record is not none { io.write_stdout("\n{report.of_student(game.student.marks)}") }
}

// Returns the student as their record has them, if they have one.
fn enroll(record_path: Path?) -> (Student, RecordFile?) {
  claim if succeeds {
    result.0.grades.is_empty() and (result.1 is none) == (record_path is none)
  }

  claim if succeeds and result.1 is some(file) { file.game == result.0.game }

  path = record_path else return (Student.new(), none)
  (file, earlier) = record_file.open(path)
  (Student.new(file.game, earlier), file)
}

// Every grade that has been given so far, in order.
spec fn grades_given() -> [Grade] {
  grading.grade.calls.filter_map(call => call.result else none)
}

type TurnEnd = answered | quit

fn Game.take_turn(edit self, number: Int, puzzle_count: Int) -> TurnEnd {
  // One puzzle is asked, which was picked for the student as they stand. Any answer to it is
  // graded.
  claim before ask_about(scene) {
    ask_about never called
      and last Game.next_puzzle(game) returned puzzle
      and puzzle.scene == scene
      and identical(game.student, old @student)
      and game.chosen == old @chosen
  }

  claim before grading.grade(scene, given, _) {
    last ask_about(shown) returned typed and shown == scene and typed == given
  }

  claim if succeeds {
    grading.grade.calls.size == if ask_about returned some(_) { 1 } else { 0 }
  }

  // A grade is remembered once, and then shown.
  claim before Game.remember(game, graded) {
    Game.remember never called
      and grades_given() == [graded]
      and (game.record is none) == (old @record is none)
  }

  claim before show_grade(student, graded, target) {
    last Game.remember(_, graded) returned _
      and identical(student.grades, old @student.grades + [graded])
      and graded.tests(target)
  }

  claim if succeeds {
    after grading.grade returned some(graded) { show_grade(_, graded) called }
  }

  puzzle = @next_puzzle()
  io.write_stdout("\n=== Puzzle {number} of {puzzle_count} ===\n\n")
  answer = ask_about(puzzle.scene) else return :quit
  @asked.push(puzzle.scene)

  match act_out_and_grade(puzzle.scene, answer) {
    some(graded) => {
      @remember(graded)
      show_grade(@student, graded, puzzle.target)
    }
    none => io.write_stdout(wording.paragraph(wording.disagreement))
  }

  :answered
}

fn Game.next_puzzle(edit self) -> Puzzle {
  claim identical(@student, old @student) and @chosen == old @chosen
  claim gets_wrong(result.target, result.scene)

  // It tests a chosen topic, unless it follows up a miss that none of them explains.
  claim @chosen.has(result.target) or @student.has_unchosen_miss(@chosen)

  // After a wrong answer, even on a record's last line, it tests one of that answer's topics.
  claim if @student.marks.last() is some(latest)
      and any cause in Belief.all { latest.misses(cause) } {
    latest.tests(result.target)
  }

  // If that answer was in this game, the belief is also known to predict it, by the model itself.
  claim if @student.grades.last() is some(latest) and latest.answer != latest.observed.outcome {
    model.believed_outcome(latest.scene, result.target) == latest.answer
  }

  // It's invented for the lesson that's picked, so the claims on lessons are true of it.
  claim before inventor.invent(_, lesson, _) {
    last Student.next_lesson(taught, _, among) returned picked
      and picked == lesson
      and identical(taught, old @student)
      and among == old @chosen
  }

  claim last inventor.invent returned puzzle and puzzle == result

  lesson = @student.next_lesson(edit @rng, @chosen)
  inventor.invent(edit @rng, lesson, @asked)
}

// Whether someone who held the belief would give the wrong answer.
spec fn gets_wrong(belief: Belief, scene: Scene) -> Bool {
  model.believed_outcome(scene, belief) is some(believed)
    and believed != model.predict(scene).outcome
}

// Returns none if the student quits, or their input ends.
fn ask_about(scene: Scene) -> Outcome? {
  // No answer is read until this scene is on the screen.
  claim before io.read_stdin_line(_) {
    any io.write_stdout(text) returned _ { text == wording.puzzle(scene).bytes + ['\n'] }
  }

  io.write_stdout("{wording.puzzle(scene)}\n")
  loop {
    io.write_stdout("Does the newcomer get in? [y/n/?/q] ")
    line = try io.read_stdin_line(system.no_limit)
    match line.utf8_lossy().trim().lower_ascii() {
      "y" | "yes" => return :gets_in
      "n" | "no" => return :kept_out
      "q" | "quit" => return none
      "?" | "help" => io.write_stdout("\n{wording.help}\n")
      else => io.write_stdout("Type y or n, or ? for help, or q to stop.\n")
    }
  }
}

// Returns none if the real processes don't do what the model predicts.
fn act_out_and_grade(scene: Scene, answer: Outcome) -> Grade? {
  // What's replayed and graded is what the stage reported of that same scene.
  claim before wording.replay(replayed, shown) {
    last Stage.perform(acted) returned :performed(reported)
      and acted == replayed
      and reported.trace == shown.trace
  }

  claim before grading.grade(graded, _, observed) {
    last Stage.perform(acted) returned :performed(reported)
      and acted == graded
      and reported.trace == observed
  }

  // Before a puzzle is graded, its replay is on the screen.
  claim before grading.grade(graded, _, observed) {
    last wording.replay(replayed, shown) returned text
      and replayed == graded
      and shown.trace == observed
      and last io.write_stdout(printed) returned _
      and printed == ['\n'] + text.bytes + ['\n']
  }

  performance = stage.perform(scene)
  io.write_stdout("\n{wording.replay(scene, performance)}\n")
  grading.grade(scene, answer, performance.trace)
}

// Adds the grade to the record, if there is one, and to what the tutor knows of the student.
fn Game.remember(edit self, graded: Grade) {
  proved require any belief in Belief.all { graded.tests(belief) }

  // With a record, the grade is saved once. Its line has this game's number, and names a topic.
  claim before RecordFile.add(file, mark) {
    RecordFile.add never called and mark == graded.mark(file.game) and not mark.topics.is_empty()
  }

  claim if succeeds and old @record is not none { RecordFile.add returned _ }

  if edit @record is some(file) { file.add(graded.mark(@student.game)) }
  @student.record(graded)
}

fn show_grade(student: Student, graded: Grade, target: Belief) {
  // The beliefs that are shown all predict the answer that they're shown for.
  claim before wording.feedback(_, _, suggested, _) {
    every belief in suggested {
      model.believed_outcome(graded.scene, belief) == graded.answer
    }
  }

  // The screen has this grade, with just the beliefs that were picked for it, in their order.
  claim before wording.feedback(answer, truth, suggested, taught) {
    answer == graded.answer
      and truth == graded.observed.outcome
      and suggested == student.suggestions(graded)
      and taught == target
  }

  claim wording.feedback.calls.size == 1
  claim after wording.feedback returned text { io.write_stdout(text) called }

  suggestions = student.suggestions(graded)
  io.write_stdout(wording.feedback(graded.answer, graded.observed.outcome, suggestions, target))
}

fn show_summary(student: Student, ungraded: Int) {
  claim before wording.summary(score, graded, not_graded, suspects) {
    score == student.score()
      and graded == student.grades.size
      and not_graded == ungraded
      and suspects == student.suspects()
  }

  claim if succeeds {
    last wording.summary returned text and last io.write_stdout(text) returned _
  }

  io.write_stdout(
    wording.summary(student.score(), student.grades.size, ungraded, student.suspects())
  )
}
