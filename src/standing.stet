// How well a student knows a topic, going by their marks.
import ./belief { Belief }
import ./record { GameNumber, Mark }
import ./scene { Outcome }

// The most in need of a puzzle comes first.
pub type Standing = suspected | shaky | unseen | passed | learned

pub fn standing_of(marks: [Mark], topic: Belief) -> Standing {
  latest = marks.last_where(mark => mark.tests(topic)) else return :unseen
  if not latest.is_right { return :suspected }
  if is_learned(marks, topic) { return :learned }
  if marks.any(mark => mark.misses(topic)) { :shaky } else { :passed }
}

fn is_learned(marks: [Mark], topic: Belief) -> Bool {
  var last_missed = 0
  for mark in marks {
    if mark.misses(topic) { last_missed = max(last_missed, mark.game) }
  }

  // With both answers and two games among these, some y and some n are in different games.
  since = marks.filter(mark => mark.tests(topic) and mark.game > last_missed)
  since.any(mark => mark.outcome is :gets_in)
    and since.any(mark => mark.outcome is :kept_out)
    and since.any(mark => mark.game != since[0].game)
}

// The true answer that a puzzle in this game needs, if getting it right is to make the topic
// learned. It's none if either answer would do, or neither.
pub fn missing_answer(marks: [Mark], topic: Belief, game: GameNumber) -> Outcome? {
  [only] = Outcome.all.filter(outcome => {
    hoped_for = Mark { game, is_right: true, outcome, topics: [topic] }
    standing_of(marks + [hoped_for], topic) is :learned
  }) else return none

  only
}
