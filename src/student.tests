import ./sample_scenes {
  ann, exclusive_lock, forgotten_child, locked_then, shared_lock, stray_close,
}
import ./grading
import ./record
import ./scene { Scene }

// Records an answer, and returns what's suggested for it.
fn Student.answer(edit self, scene: Scene, answer: Outcome) -> List<Belief> {
  graded = grading.grade(scene, answer, model.predict(scene)) else panic("they agree")
  @record(graded)
  @suggestions(graded)
}

fn Student.lesson(self, chosen: Choice = Belief.all) -> Lesson {
  var rng = random.new(1)
  @next_lesson(edit rng, chosen)
}

const forgot_the_child: List<Belief> = [
  :dies_with_its_taker,
  :first_close_releases,
  :any_close_releases,
]

test "a game opens with the stray close and the forgotten child" {
  var student = Student.new()
  expect openers.has(student.lesson().targets[0])
  expect student.answer(stray_close(:process_owned), :gets_in) == []
  expect student.lesson() == Lesson { targets: [:dies_with_its_taker], distractions: 0 }
}

test "every belief that explains a wrong answer is suggested, and then followed up" {
  var student = Student.new()
  expect student.answer(forgotten_child(:whole_file), :gets_in) == forgot_the_child
  expect student.lesson().targets == forgot_the_child
  expect student.score() == 0
}

test "a right answer clears the beliefs that it goes against, and no others" {
  var student = Student.new()
  _ = student.answer(forgotten_child(:whole_file), :gets_in)
  _ = student.answer(
    locked_then(:whole_file, [ann(:duplicate(:a, :b)), ann(:close(:a))]),
    :kept_out,
  )
  expect student.suspects() == [:dies_with_its_taker]
  expect student.lesson().targets == [:dies_with_its_taker]

  _ = student.answer(forgotten_child(:open_file), :kept_out)
  expect student.suspects() == []
}

test "the belief that explains more wrong answers is suggested first" {
  var student = Student.new()
  _ = student.answer(stray_close(:whole_file), :gets_in)
  expect student.answer(forgotten_child(:whole_file), :gets_in).first() == :any_close_releases
  expect student.lesson().targets == [:any_close_releases]
}

test "the latest wrong answer comes before an older and stronger suspicion" {
  var student = Student.new()
  for _ in 0..3 { _ = student.answer(stray_close(:process_owned), :kept_out) }
  _ = student.answer(locked_then(:whole_file, [ann(:unlink)]), :kept_out)
  expect student.lesson().targets == [:guards_the_name]
  expect student.suspects() == [:other_close_is_harmless, :guards_the_name]
}

test "a run of right answers brings distractions, and a wrong one ends them" {
  var student = Student.new(), distractions = List<Int>()
  for _ in 0..8 {
    _ = student.answer(stray_close(:process_owned), :gets_in)
    distractions.push(student.lesson().distractions)
  }

  expect distractions == [0, 1, 1, 2, 2, 3, 3, 3]
  _ = student.answer(stray_close(:process_owned), :kept_out)
  expect student.lesson().distractions == 0
}

// A student who comes back, for the game after these lines.
fn returning(lines: Str) -> Student {
  marks = record.parse("r", lines)
  Student.new((marks.last()?.game else 0) + 1, marks)
}

test "two kinds of lock on one descriptor neither suggest flock-apart nor clear it" {
  steps = [
    ann(:open(:a)),
    ann(:lock(:a, shared_lock(:open_file))),
    ann(:lock(:a, exclusive_lock(:whole_file))),
  ]

  var student = returning("1 wrong y flock-apart")
  expect student.answer(Scene { steps, attempt: shared_lock(:whole_file) }, each(Outcome.all)) == []
  expect student.suspects() == [:all_kinds_conflict]
}

test "the wrong answer that ended the last game is followed up, before an older suspicion" {
  student = returning("1 wrong y exit\n1 wrong y exit\n2 wrong n first-close any-close")
  expect student.lesson()
    == Lesson { targets: [:first_close_releases, :any_close_releases], distractions: 0 }
  expect student.suspects() == [:exit_leaves_stale_lock, :first_close_releases, :any_close_releases]
}

test "earlier games count in the ranking of beliefs, but not in the score" {
  var student = returning("1 right n forgotten-child\n1 wrong n any-close\n1 right y exit")
  expect student.answer(forgotten_child(:whole_file), :gets_in)
    == [:any_close_releases, :first_close_releases, :dies_with_its_taker]
  expect student.score() == 0 and student.grades.size == 1
}

test "a run of right answers carries over from earlier games" {
  var student = returning("1 wrong y exit\n1 right y exit\n2 right y unlink\n2 right y shared")
  expect student.lesson().distractions == 1
  _ = student.answer(stray_close(:process_owned), :gets_in)
  expect student.lesson().distractions == 2
}

// The topics that the next lesson may be on, by any seed.
fn Student.possible_topics(self, chosen: Choice = Belief.all) -> List<Text> {
  var targets = Set<Belief>()
  for seed in 0..100 {
    var rng = random.new(seed)
    targets.extend(@next_lesson(edit rng, chosen).targets)
  }

  Belief.all.filter(belief => targets.has(belief)).map(belief => belief.topic)
}

// Every topic but these, with spaces between.
fn all_but(left_out: [Str]) -> Text {
  Belief.all.map(belief => belief.topic).filter(topic => not left_out.has(topic)).join(" ")
}

test "a shaky topic comes before the openers, and the least tested of them first" {
  student = returning("1 wrong y unlink exit shared\n1 right y unlink exit shared\n1 right y exit")
  expect student.possible_topics() == ["unlink", "shared"]
}

test "a shaky topic that this game has tested waits, and the openers lead the unseen" {
  var student = returning("1 wrong y unlink\n1 right y unlink")
  _ = student.answer(locked_then(:whole_file, [ann(:unlink)]), :gets_in)
  expect student.possible_topics() == ["stray-close", "forgotten-child"]
}

test "an unseen topic comes before one that's passed" {
  expect returning("1 right y {all_but(["nesting"])}").possible_topics() == ["nesting"]
}

test "a passed topic comes before a learned one, even if it has been tested more" {
  student = returning(
    "1 right y {all_but([])}\n1 right y exit\n1 right y exit\n2 right n {all_but(["exit"])}"
  )
  expect student.possible_topics() == ["exit"]
  expect student.lesson().outcome == :kept_out
}

test "a learned topic comes before any that this game has tested, with either answer" {
  others = all_but(["stray-close"])
  var student = returning("1 right y {others}\n2 right n {others}\n2 right n {others}")
  _ = student.answer(stray_close(:process_owned), :gets_in)
  expect student.possible_topics().join(" ") == others
  expect student.lesson().outcome is none
}

const unlink_and_exit: Choice = [:guards_the_name, :exit_leaves_stale_lock]

test "an opener only comes first if it's chosen" {
  expect Student.new().possible_topics(unlink_and_exit) == ["unlink", "exit"]
  expect Student.new().possible_topics([:locks_nest, :dies_with_its_taker]) == ["forgotten-child"]
}

test "a wrong answer is followed up by its chosen topics, even if another fits it better" {
  var student = Student.new()
  _ = student.answer(stray_close(:whole_file), :gets_in)
  expect student.answer(forgotten_child(:whole_file), :gets_in).first() == :any_close_releases
  lesson = student.lesson([:locks_nest, :first_close_releases])
  expect lesson.targets == [:first_close_releases] and lesson.distractions == 0
}

test "a chosen suspect comes first, even if an earlier wrong answer was on another topic" {
  student = returning("1 wrong y exit\n1 wrong n nesting\n1 wrong n nesting\n1 right y shared")
  lesson = student.lesson(unlink_and_exit)
  expect lesson.targets == [:exit_leaves_stale_lock] and lesson.distractions == 0
}

test "a last miss that no chosen topic explains is followed up as it is without a choice" {
  earlier = each("1 wrong y exit", "1 wrong y unlink\n2 right y unlink")
  student = returning("{earlier}\n2 wrong n nesting")
  expect student.lesson(unlink_and_exit) == Lesson { targets: [:locks_nest], distractions: 0 }
  expect student.lesson(unlink_and_exit) == student.lesson()
}

test "a suspect that isn't chosen holds up neither a new topic nor the answer that it needs" {
  student = returning("1 wrong y unlink\n2 right y unlink\n2 wrong n nesting\n2 right y shared")
  expect student.lesson(unlink_and_exit)
    == Lesson { targets: [:guards_the_name], distractions: 0, outcome: :kept_out }
}

test "a learned topic that's chosen comes before a shaky one that isn't" {
  student = returning("1 wrong y shared\n1 right y exit shared\n2 right n exit")
  expect student.possible_topics([:exit_leaves_stale_lock]) == ["exit"]
}

test "once this game has tested every chosen topic, the least tested comes round again" {
  var student = Student.new()
  _ = student.answer(locked_then(:whole_file, [ann(:unlink)]), :gets_in)
  expect student.possible_topics(unlink_and_exit) == ["exit"]
  for _ in 0..2 {
    _ = student.answer(locked_then(:whole_file, [ann(:exit)]), :gets_in)
  }

  expect student.possible_topics(unlink_and_exit) == ["unlink"]
}

test "the order of the chosen topics makes no difference, and nor does a repeat" (
  marks: List<Mark>,
  chosen: Choice,
) {
  student = Student.new(1, marks)
  expect student.lesson(chosen.reversed() + chosen) == student.lesson(chosen)
}

// Out of 1,000 seeds, how many have the next puzzle's true answer be this one.
fn Student.times_drawn(self, chosen: Choice, outcome: Outcome) -> Int {
  var count = 0
  for seed in 0..1000 {
    var rng = random.new(seed)
    if @next_lesson(edit rng, chosen).outcome == outcome { count += 1 }
  }

  count
}

test "in practice, either true answer is as likely, for any topic and whatever went before" {
  topic = each(Belief.all)
  earlier = each(
    "",
    "1 wrong y T",
    "1 wrong n T",
    "1 wrong y T\n1 right y T",
    "1 right y T\n2 right n T",
    "1 right n T\n1 right y T",
  )

  student = returning(earlier.replace("T", topic.topic))
  expect 450 <= student.times_drawn([topic], each(Outcome.all)) <= 550
}

test "an answer is drawn for up to thirteen topics, however often they're named" {
  thirteen = Belief.all.filter(topic => topic is not :locks_nest)
  student = returning(each("", "1 wrong y exit", "1 wrong y exit\n1 right y shared"))
  outcome = each(Outcome.all)
  expect 450 <= student.times_drawn(thirteen + [:guards_the_name], outcome) <= 550
  expect student.times_drawn(Belief.all, outcome) == 0
}

test "no answer is drawn if just one could make a topic learned, or for an unchosen follow-up" {
  expect returning("1 right y exit").times_drawn([:exit_leaves_stale_lock], :kept_out) == 1000
  expect returning("1 wrong n nesting").times_drawn(unlink_and_exit, each(Outcome.all)) == 0
}
