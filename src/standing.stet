// How well a student knows a topic, going by their marks.
import ./belief { Belief }
import ./record { GameNumber, Mark }
import ./scene { Outcome }

// The most in need of a puzzle comes first.
pub type Standing = suspected | shaky | unseen | passed | learned

pub fn standing_of(marks: [Mark], topic: Belief) -> Standing {
  claim (result is :unseen) == every mark in marks { not mark.topics.has(topic) }
  claim (result is :suspected) == any at in 0..marks.size {
    marks[at].topics.has(topic)
      and not marks[at].is_right
      and every later in at + 1..marks.size { not marks[later].topics.has(topic) }
  }

  claim if result is not :suspected { (result is :learned) == has_both_answers(marks, topic) }
  claim if result is :shaky | :passed {
    (result is :shaky) == any mark in marks { mark.topics.has(topic) and not mark.is_right }
  }

  latest = marks.last_where(mark => mark.tests(topic)) else return :unseen
  if not latest.is_right { return :suspected }
  if is_learned(marks, topic) { return :learned }
  if marks.any(mark => mark.misses(topic)) { :shaky } else { :passed }
}

// Whether there's a right y in one game and a right n in another, both after every game with a
// miss.
spec fn has_both_answers(marks: [Mark], topic: Belief) -> Bool {
  any y in marks {
    any n in marks {
      y.outcome is :gets_in
        and n.outcome is :kept_out
        and y.game != n.game
        and is_right_since_misses(y, marks, topic)
        and is_right_since_misses(n, marks, topic)
    }
  }
}

spec fn is_right_since_misses(mark: Mark, marks: [Mark], topic: Belief) -> Bool {
  mark.topics.has(topic) and mark.is_right and every other in marks {
    if other.topics.has(topic) and not other.is_right { other.game < mark.game }
  }
}

fn is_learned(marks: [Mark], topic: Belief) -> Bool {
  claim result == has_both_answers(marks, topic)

  var last_missed = 0
  for at, mark in marks {
    invariant every done in marks[..at] {
      if done.misses(topic) { done.game <= last_missed }
    }

    invariant last_missed == 0
      or any done in marks[..at] { done.misses(topic) and done.game == last_missed }

    if mark.misses(topic) { last_missed = max(last_missed, mark.game) }
  }

  // With both answers and two games among these, some y and some n are in different games.
  since = marks.filter(mark => mark.tests(topic) and mark.game > last_missed)
  prove every mark in marks {
    is_right_since_misses(mark, marks, topic) == (mark.tests(topic) and mark.game > last_missed)
  }

  since.any(mark => mark.outcome is :gets_in)
    and since.any(mark => mark.outcome is :kept_out)
    and since.any(mark => mark.game != since[0].game)
}

// The true answer that a puzzle in this game needs, if getting it right is to make the topic
// learned. It's none if either answer would do, or neither.
pub fn missing_answer(marks: [Mark], topic: Belief, game: GameNumber) -> Outcome? {
  claim every outcome in Outcome.all {
    (result == outcome)
      == every tried in Outcome.all { would_learn(marks, topic, game, tried) == (tried == outcome) }
  }

  [only] = Outcome.all.filter(outcome => would_learn(marks, topic, game, outcome)) else return none
  only
}

fn would_learn(marks: [Mark], topic: Belief, game: GameNumber, outcome: Outcome) -> Bool {
  standing_of(marks + [Mark { game, is_right: true, outcome, topics: [topic] }], topic) is :learned
}
