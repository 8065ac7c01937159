import codec
import sha256
import system { FakeDisk, FakeStdin, FakeStdout }
import ./record
import ./stage { Performance }
import ./troupe { Mishap }

// Does what the model predicts, except that it forgets the holdings in the scenes that it `spoils`.
shared type FakeStage { spoils: List<Int> = [], scenes: List<Scene> = [] }

FakeStage is Stage {
  fn perform(edit self, scene: Scene) -> Stage.perform {
    @scenes.push(scene)
    var trace = model.predict(scene)
    if @spoils.has(@scenes.size) {
      for edit frame in trace.frames { frame.holdings = Set() }
    }

    :performed(Performance { trace, actor_pids: Map(), newcomer_pid: 1 })
  }
}

with Stdout = FakeStdout.new(), Fs, Disk, FileInfo, FileControl = FakeDisk.new()

fn printed() -> Text { Stdout.out.utf8_lossy() }

// Each character, such as y, n or q, is typed on a line of its own.
fn typed(answers: Str) -> FakeStdin {
  FakeStdin.new(answers.chars.map(answer => "{answer}\n").join(""))
}

// With this seed, the first puzzle is the stray close, where the newcomer gets in.
const seed = 5

test "a right answer is praised, and no belief is suggested"
    with Stage = FakeStage {}, Stdin = typed("y") {
  play(1, seed)
  expect printed().contains(wording.puzzle(Stage.scenes[0]))
  expect printed().contains("Right! The newcomer gets in.\n\nA process loses")
  expect not printed().contains("believe")
  expect printed().ends_with("=== You got 1 of 1 right ===\n")
}

test "a wrong answer is explained, and the next puzzle is about the same belief"
    with Stage = FakeStage {}, Stdin = typed("nn") {
  play(2, seed)
  expect printed()
    .contains("Not quite. The newcomer gets in.\n\nYou may believe that a process-owned")
  expect inventor.catches(Stage.scenes[1], :other_close_is_harmless)
  expect Stage.scenes[1] != Stage.scenes[0]
}

fn meaning(answer: u8) -> Outcome {
  if answer == 'y' { :gets_in } else { :kept_out }
}

// The beliefs that give this answer, if it's wrong.
fn explanations(scene: Scene, answer: Outcome) -> List<Belief> {
  if answer == model.predict(scene).outcome { return [] }
  Belief.all.filter(belief => model.believed_outcome(scene, belief) == answer)
}

const mixed_answers = "nyyyyyyyynyyyyyynyynyyynyyynyyyyyn"

test "all through a game, a wrong answer is followed up, even past a puzzle that isn't graded"
    with Stage = FakeStage { spoils: [2, 9, 10, 20] }, Stdin = typed(mixed_answers) {
  play(mixed_answers.size, each(1057, 1, 2))
  var to_follow_up = List<Belief>(), follow_ups = 0
  for at, scene in Stage.scenes {
    if not to_follow_up.is_empty() {
      expect to_follow_up.any(belief => inventor.catches(scene, belief))
      follow_ups += 1
    }

    if not Stage.spoils.has(at + 1) {
      to_follow_up = explanations(scene, meaning(mixed_answers[at]))
    }
  }

  expect follow_ups >= 10
}

// With seed 3, these are all right.
const right_answers = "nyyyynynyynyynyynyynnyynyyyynynnyyyyyyyn"

const ends_right = "1 wrong y unlink exit\n1 right y unlink\n2 right y unlink shared\n"
const ends_wrong = "1 right y upgrade\n2 wrong n nesting\n2 wrong n first-close any-close\n"

// What a digest covers, along with any record. The games with a digest of just their puzzles are
// there for the inventor: each has a puzzle on flock-apart, which its search treats specially.
type Pinned = screens | puzzles

// A digest may only change for a fix that calls for other puzzles or screens.
test "a seed, a record and the answers keep their game" {
  set_time_limit(120s)
  (game_seed, earlier, answers, pinned, digest) = each<(Int, Str?, Str, Pinned, Str)>(
    (1057, none, mixed_answers, :screens, "05ac7629beba54fa"),
    (1, none, mixed_answers, :screens, "2cb3e91d32e9680a"),
    (3, none, right_answers, :screens, "d42c65179a86d5a7"),
    (3, ends_right, "yyyyyyyyyyyyyyyy", :screens, "ffa57b4410f0cb55"),
    (3, ends_wrong, "nnnnyynnyynyynny", :screens, "ff768af0fc1c6539"),
    (1, "", "nyyyyyynnynnyy", :puzzles, "2fb79c8e661c1d03"),
    (4, "", "ynyyyynyyynyyn", :puzzles, "f31c73f3a142adf4"),
    (10, "", "nyynnnyyyyynny", :puzzles, "b689a329c21b4958"),
  )

  if earlier is some(lines) { io.save("mia", lines) }
  with Stage = FakeStage {}, Stdin = typed(answers) {
    play(answers.size, game_seed, if earlier is none { none } else { "mia" })
    shown = match pinned {
      :screens => printed()
      :puzzles => Stage.scenes.map(scene => wording.puzzle(scene)).join("")
    }

    saved = if earlier is none { "" } else { io.read_text("mia") }
    expect codec.hex(sha256.sha256(shown + saved)).first_bytes(16) == digest
    if pinned is :puzzles { expect saved.contains("flock-apart") }
  }
}

fn on_one_line(text: Str) -> Text { text.words().list().join(" ") }

// The beliefs whose words are on the screen, after `lead`.
fn shown_after(screen: Str, lead: Str, words: fn(Belief) -> Text) -> List<Belief> {
  Belief.all.filter(belief => on_one_line(screen).contains(on_one_line("{lead}{words(belief)}")))
}

test "all through a game, the beliefs on the screen are those that give the answer"
    with Stage = FakeStage {}, Stdin = typed(mixed_answers) {
  play(mixed_answers.size, each(1057, 1, 2))
  output = printed()
  screens = output.cut_text("=== You got").0.split_text("=== Puzzle").list()
  var screens_with_a_list = 0
  for at, scene in Stage.scenes {
    screen = screens[at + 1]
    expected = explanations(scene, meaning(mixed_answers[at]))
    expect shown_after(screen, "", belief => belief.statement()) == expected
    expect screen.contains("Right!") == expected.is_empty()

    named = shown_after(screen, "You may believe that ", belief => belief.statement())
    expect named.size == min(expected.size, 1)
    expect shown_after(screen, "In fact: ", belief => belief.correction()) == named

    listed = shown_after(screen, "- ", belief => belief.statement())
    expect listed == expected.filter(belief => not named.has(belief))
    if not listed.is_empty() { screens_with_a_list += 1 }

    [corrected] = shown_after(screen, "", belief => belief.correction()) else panic("{screen}")
    expect inventor.catches(scene, corrected)
  }

  expect screens_with_a_list > 0
}

test "a belief that's never cleared comes back in the summary"
    with Stage = FakeStage {}, Stdin = typed("n") {
  play(1, seed)
  expect printed()
    .contains("0 of 1 right ===\n\nRules that are worth another look:\n  - A process loses")
}

test "a puzzle that the processes disagree about counts for nothing"
    with Stage = FakeStage { spoils: [1] }, Stdin = typed(each("y", "n")) {
  play(1, seed)
  expect printed().contains("This puzzle isn't graded")
  expect not ["Right!", "Not quite", "believe"].any(words => printed().contains(words))
  expect printed().ends_with("=== You got 0 of 0 right ===\n\n1 puzzle couldn't be graded.\n")
}

test "the replay shows what the processes did, even if the model expected something else"
    with Stage = FakeStage { spoils: each([], [1]) }, Stdin = typed("y") {
  play(1, seed)
  holder = if Stage.spoils.is_empty() { "Ann: exclusive process-owned" } else { "nobody" }
  expect on_one_line(printed()).contains("3. Ann locks fd1 {holder} is kept out")
}

test "anything but an answer is asked again"
    with Stage = FakeStage {},
      Stdin = FakeStdin.new(concat(["\nmaybe\n", [255], "\n?\n YES \r\n"])) {
  play(1, seed)
  expect printed().count("Does the newcomer get in?") == 5
  expect printed().count(wording.help) == 2
  expect printed().contains("Right!")
}

test "quitting or the end of input stops without acting the scene out"
    with Stage = FakeStage {}, Stdin = typed(each("yqy", "y")) {
  play(10, seed)
  expect Stage.scenes.size == 1
  expect printed().ends_with("=== You got 1 of 1 right ===\n")
}

test "no scene follows one that failed" with Stage = FakeStage {}, Stdin = typed("yy") {
  Stage.perform.answer_next(each(:failed("no room"), :canceled, :timed_out, :malformed))
  expect play(2, seed) fails Mishap { .. }
  expect Stage.perform.calls.size == 1
  expect not printed().contains("Right!")
}

test "a new record gets a line for each grade, and the same game is followed by the report"
    with Stage = FakeStage { spoils: [2, 5] }, Stdin = typed("nyynyy") {
  play(3, seed)
  without_record = printed()
  play(3, seed, "mia")
  marks = record.parse("mia", io.read("mia"))
  expect printed() == "{without_record}{without_record}\n{report.of_student(marks)}"
  expect io.read_text("mia").starts_with("1 wrong y stray-close\n1 ") and marks.size == 2
}

test "a game goes on from its record, and scores only its own puzzles"
    with Stage = FakeStage {}, Stdin = typed("y") {
  io.save("mia", "2 wrong n nesting\n3 wrong y unlink")
  play(1, seed, "mia")
  expect io.read_text("mia") == "2 wrong n nesting\n3 wrong y unlink\n4 right y unlink\n"
  expect printed()
    .contains("1 of 1 right ===\n\nRules that are worth another look:\n  - Locks aren't counted")
}

test "a puzzle has the one answer that would make its topic learned"
    with Stage = FakeStage {}, Stdin = typed("n") {
  io.save("mia", "1 wrong y unlink\n2 right y unlink\n")
  play(1, each(0..5), "mia")
  expect printed().contains("\nunlink           learned    1 of 3\n")
}

test "a grade that can't be saved isn't shown, and ends the game"
    with Stage = FakeStage {}, Stdin = typed("yy") {
  Fs.free_bytes = 0
  expect play(2, seed, "mia") fails record_file.Trouble { .. }
  expect Stage.scenes.size == 1 and io.read_text("mia") == ""
  expect not printed().contains("Right!")
}

test "any one topic is enough for a whole game" with Stage = FakeStage {}, Stdin = typed("ynyn") {
  set_time_limit(120s)
  topic = each(Belief.all)
  play(4, seed, chosen: [topic])
  expect Stage.scenes.size == 4 and Stage.scenes.all(scene => inventor.catches(scene, topic))
}

test "a game on chosen topics still records, suggests and reviews every topic that it tests"
    with Stage = FakeStage {}, Stdin = typed("y") {
  earlier = "1 wrong n nesting\n1 right y exit\n"
  io.save("mia", earlier)
  play(1, 7, "mia", [:first_close_releases])
  expect io.read_text("mia") == "{earlier}2 wrong n first-close any-close\n"

  output = printed()
  (screen, some(ending)) = output.cut_text("=== You got") else panic("{output}")
  expect shown_after(screen, "", belief => belief.statement())
    == [:first_close_releases, :any_close_releases]
  expect shown_after(ending, "- ", belief => belief.correction())
    == [:first_close_releases, :any_close_releases, :locks_nest]
  expect ending.ends_with(report.of_student(record.parse("mia", io.read("mia"))))
}

test "a choice lasts for one game" with Stage = FakeStage {}, Stdin = typed("yy") {
  earlier = "1 wrong y unlink\n1 right y shared\n"
  io.save("mia", earlier)
  play(1, seed, "mia", [:exit_leaves_stale_lock])
  play(1, seed, "mia")
  expect io.read_text("mia") == "{earlier}2 right y exit\n3 right y unlink\n"
}

test "misses on a topic that isn't chosen are followed up as without a choice, until one is right"
    with Stage = FakeStage {}, Stdin = typed("nnyynnyy") {
  for name in ["mia", "raj"] { io.save("./{name}", "1 wrong n nesting\n1 wrong y unlink\n") }
  play(4, seed, "mia", [:shared_keeps_all_out])
  play(4, seed, "raj")
  (practice, usual) = (Stage.scenes[..4], Stage.scenes[4..])
  expect practice[..3] == usual[..3]
  expect practice[..3].all(scene => inventor.catches(scene, :guards_the_name))
  expect inventor.catches(practice[3], :shared_keeps_all_out)
  expect inventor.catches(usual[3], :locks_nest)
}

test "one answer, given every time, doesn't pass practice on a topic" {
  set_time_limit(120s)
  (topic, answer) = each(
    (Belief.shared_keeps_all_out, "y"),
    (Belief.other_close_is_harmless, "y"),
    (Belief.first_close_releases, "n"),
  )

  with Stage = FakeStage {}, Stdin = typed(answer.repeat(10)) {
    play(10, each(1..=5), chosen: [topic])
  }

  expect printed().contains(" of 10 right") and not printed().contains("10 of 10 right")
}

test "the replay shows which of two shared locks a refusal dropped"
    with Stage = FakeStage {}, Stdin = typed("y") {
  play(1, 0, chosen: [:refused_upgrade_keeps_lock])
  screen = on_one_line(printed())
  expect screen.contains("4. Ann locks fd2 Ann (fd1, fd2): shared whole-file is kept out")
  expect screen.contains("5. Ann is refused Ann (fd1): shared whole-file is kept out")
}
