// What the tutor makes of a student. It's all worked out from their marks.
import random { Rng }
import ./belief { Belief }
import ./choice { Choice }
import ./grading { Grade }
import ./model
import ./record { GameNumber, Mark }
import ./scene { Outcome }
import ./standing { missing_answer, standing_of }

// `grades` are this game's. `marks` are those of the earlier games, and then one for each grade.
pub type Student {
  pub readonly game: GameNumber,
  pub readonly grades: List<Grade> = [],
  pub readonly marks: List<Mark>,
}
  claim @grades.size <= @marks.size
  claim if @grades.last() is some(latest) {
    @marks.last() is some(mark)
      and mark.is_right == latest.is_right()
      and every belief: Belief { mark.tests(belief) == latest.tests(belief) }
  }

// What the next puzzle is for. It has to test one of `targets`, and may have up to `distractions`
// steps that it could do without. If there's an `outcome`, that has to be its true answer.
pub data Lesson { targets: List<Belief>, distractions: Size, outcome: Outcome? = none }

// A game begins with the two surprises that the tutor exists for.
const openers: List<Belief> = [:other_close_is_harmless, :dies_with_its_taker]

const max_distractions = 3

pub fn Student.new(game: GameNumber = 1, take earlier: List<Mark> = []) -> Student {
  Student { game, marks: earlier }
}

pub fn Student.record(edit self, take graded: Grade) {
  claim identical(@grades, old @grades + [graded]) and @game == old @game
  claim @marks == old @marks + [graded.mark(@game)]

  @marks.push(graded.mark(@game))
  @grades.push(graded)
}

pub fn Student.score(self) -> Int {
  claim result == @grades.count(graded => graded.answer == model.predict(graded.scene).outcome)

  @grades.count(graded => graded.is_right())
}

// The beliefs to suggest for an answer, with the one that best fits all the answers so far first.
pub fn Student.suggestions(self, graded: Grade) -> List<Belief> {
  // A belief is suggested only if it predicts the answer that the student gave.
  claim every belief in result {
    model.believed_outcome(graded.scene, belief) == graded.answer
  }

  // Nobody is told that they're mistaken when they're right.
  claim if graded.answer == graded.observed.outcome { result.is_empty() }

  // No belief that would explain a wrong answer is overlooked.
  claim every belief in Belief.all {
    if graded.answer != graded.observed.outcome
        and model.believed_outcome(graded.scene, belief) == graded.answer {
      result.has(belief)
    }
  }

  @likeliest_first(Belief.all.filter(belief => graded.is_explained_by(belief)))
}

// The beliefs that the student fell for the last time that they were tested, likeliest first.
pub fn Student.suspects(self) -> List<Belief> {
  // A belief that explains a wrong answer is suspected until a later puzzle tests it.
  claim every belief in Belief.all {
    result.has(belief) == any at in 0..@marks.size {
      not @marks[at].is_right
        and @marks[at].tests(belief)
        and every later in at + 1..@marks.size { not @marks[later].tests(belief) }
    }
  }

  @likeliest_first(Belief.all.filter(belief => @is_suspected_of(belief)))
}

fn Student.is_suspected_of(self, belief: Belief) -> Bool {
  latest = @marks.last_where(mark => mark.tests(belief)) else return false
  not latest.is_right
}

fn Student.likeliest_first(self, beliefs: [Belief]) -> List<Belief> {
  beliefs.sorted_by(belief => -@evidence_for(belief))
}

// How many more of the puzzles that tested the belief were answered wrongly than rightly.
fn Student.evidence_for(self, belief: Belief) -> Int {
  misses = @marks.count(mark => mark.misses(belief))
  passes = @times_tested(belief) - misses
  misses - passes
}

fn Student.times_tested(self, belief: Belief) -> Size { @marks.count(mark => mark.tests(belief)) }

// Follows up the latest wrong answer, or else an earlier one, or else tries something new. `chosen`
// is the student's choice of topics.
pub fn Student.next_lesson(self, edit rng: Rng, chosen: Choice) -> Lesson {
  spec topics = @topics_in_play(chosen)
  claim every target in result.targets { topics.has(target) }

  // After a wrong answer, in this game or an earlier one, it's on beliefs that explain that answer.
  claim if @marks.last() is some(latest) and any cause in Belief.all { latest.misses(cause) } {
    every belief in result.targets { latest.tests(belief) }
  }

  // There's no new topic while one in play is suspected, and a follow-up has no distractions.
  claim if @suspects_any(topics) {
    result.distractions == 0 and every belief in result.targets { @suspects().has(belief) }
  }

  // Otherwise it's on a topic in play that this game hasn't tested, while there is one, and none
  // of those has a lower standing.
  claim if not @suspects_any(topics) {
    every target in result.targets { @is_most_needed(target, topics) }
  }

  // Its puzzle has the one answer that could make it learned, if there's just one.
  claim if not @suspects_any(topics) {
    every target in result.targets {
      if missing_answer(@marks, target, @game) is some(needed) { result.outcome == needed }
    }
  }

  // With fewer than fourteen in play, the true answer isn't left to the search, which favors one.
  claim if any topic in Belief.all { not topics.has(topic) } { result.outcome is not none }

  // With all of them, it's left to the search unless a new topic needs one.
  claim if result.outcome is not none and every topic in Belief.all { topics.has(topic) } {
    not @suspects_any(topics)
      and every target in result.targets { result.outcome == missing_answer(@marks, target, @game) }
  }

  // There's always something to ask about.
  claim not result.targets.is_empty()

  in_play = @topics_in_play(chosen)
  suspects = @to_follow_up(in_play)
  if suspects.first() is some(likeliest) {
    targets = suspects.filter(belief => @evidence_for(belief) == @evidence_for(likeliest))
    return Lesson { targets, distractions: 0, outcome: drawn_outcome(edit rng, in_play) }
  }

  target =
    rng.choice(@least_tested(@most_needed(in_play))) else panic("some belief is the least tested")
  Lesson {
    targets: [target],
    distractions: min(@streak() / 2, max_distractions),
    outcome: missing_answer(@marks, target, @game) else drawn_outcome(edit rng, in_play),
  }
}

// The topics to pick the next lesson from. A wrong answer is always followed up, so after one that
// no chosen topic explains, they're all of the topics.
fn Student.topics_in_play(self, chosen: Choice) -> Choice {
  claim result == if @has_unchosen_miss(chosen) { Belief.all } else { chosen }

  latest = @marks.last() else return chosen
  if latest.is_right or chosen.any(topic => latest.tests(topic)) { chosen } else { Belief.all }
}

pub spec fn Student.has_unchosen_miss(self, chosen: [Belief]) -> Bool {
  @marks.last() is some(latest)
    and not latest.is_right
    and every topic in latest.topics { not chosen.has(topic) }
}

// Most topics' puzzles would nearly always have the same true answer, so a game on only some topics
// tosses a coin for it.
fn drawn_outcome(edit rng: Rng, in_play: Choice) -> Outcome? {
  if Belief.all.all(topic => in_play.has(topic)) { return none }
  if rng.chance(0.5) { Outcome.kept_out } else { Outcome.gets_in }
}

// The topics in play that the latest answer missed, or else all that are suspected, likeliest
// first.
fn Student.to_follow_up(self, in_play: Choice) -> List<Belief> {
  claim result.is_empty() == not @suspects_any(in_play)
  claim every topic in result { in_play.has(topic) and @suspects().has(topic) }
  claim if @marks.last() is some(latest) and any cause in in_play { latest.misses(cause) } {
    not result.is_empty() and every topic in result { latest.tests(topic) }
  }

  if @marks.last() is some(latest) and not latest.is_right {
    just_missed = latest.topics.filter(topic => in_play.has(topic))
    if not just_missed.is_empty() { return @likeliest_first(just_missed) }
  }

  @suspects().filter(topic => in_play.has(topic))
}

spec fn Student.suspects_any(self, in_play: [Belief]) -> Bool {
  any topic in in_play { @suspects().has(topic) }
}

// The topics in play with the lowest standing of those that this game hasn't tested, or else all of
// them.
fn Student.most_needed(self, in_play: Choice) -> List<Belief> {
  claim every topic in result { in_play.has(topic) and @is_most_needed(topic, in_play) }

  in_order = Belief.all.filter(topic => in_play.has(topic))
  untested = in_order.filter(topic => not @is_tested_in_this_game(topic))
  prove every topic: Belief {
    untested.has(topic) == (in_play.has(topic) and not @is_tested_in_this_game(topic))
  }

  lowest = untested.map(topic => Int(standing_of(@marks, topic))).min() else return in_order
  untested.filter(topic => Int(standing_of(@marks, topic)) == lowest)
}

spec fn Student.is_most_needed(self, topic: Belief, in_play: [Belief]) -> Bool {
  every other in in_play {
    if not @is_tested_in_this_game(other) {
      not @is_tested_in_this_game(topic)
        and Int(standing_of(@marks, topic)) <= Int(standing_of(@marks, other))
    }
  }
}

fn Student.is_tested_in_this_game(self, topic: Belief) -> Bool {
  @grades.any(graded => graded.tests(topic))
}

fn Student.least_tested(self, beliefs: [Belief]) -> List<Belief> {
  claim every belief in result { beliefs.has(belief) }

  untested_openers = beliefs.filter(belief => openers.has(belief) and @times_tested(belief) == 0)
  if not untested_openers.is_empty() { return untested_openers }
  fewest = beliefs.map(belief => @times_tested(belief)).min()
  beliefs.filter(belief => @times_tested(belief) == fewest)
}

// How many answers have been right since the last wrong one.
fn Student.streak(self) -> Size {
  last_miss = @marks.find_last_where(mark => not mark.is_right) else return @marks.size
  @marks.size - last_miss - 1
}
