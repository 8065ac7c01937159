import ./belief { Belief }
import ./model
import ./record { GameNumber, Mark }
import ./scene { Outcome, Scene, Trace }

// A student's answer to a puzzle, and what really happened. Only `grade` makes one.
pub type Grade {
  pub readonly scene: Scene,
  pub readonly answer: Outcome,
  pub readonly observed: Trace,
}
  // A puzzle is graded only when the model and the real processes agree, at every step.
  claim @observed == model.predict(@scene)

// Returns none if what was observed isn't what the model predicts.
pub fn grade(scene: Scene, answer: Outcome, observed: Trace) -> Grade? {
  claim (result is not none) == (observed == model.predict(scene))
  claim if result is some(graded) {
    graded.scene == scene and graded.answer == answer and graded.observed == observed
  }

  if observed != model.predict(scene) { return none }
  Grade { scene, answer, observed }
}

pub fn Grade.is_right(self) -> Bool { @answer == @observed.outcome }

// Whether someone who held the belief would have got this puzzle wrong.
pub fn Grade.tests(self, belief: Belief) -> Bool {
  claim result
    == (model.believed_outcome(@scene, belief) is some(believed)
      and believed != model.predict(@scene).outcome)

  model.believed_outcome(@scene, belief) is some(believed) and believed != @observed.outcome
}

// Whether the answer was wrong, and is the one that the belief predicts.
pub fn Grade.is_explained_by(self, belief: Belief) -> Bool {
  claim result == (@tests(belief) and @answer != model.predict(@scene).outcome)

  not @is_right() and model.believed_outcome(@scene, belief) == @answer
}

pub fn Grade.mark(self, game: GameNumber) -> Mark {
  claim result.game == game and result.outcome == model.predict(@scene).outcome
  claim result.is_right == (@answer == model.predict(@scene).outcome)
  claim every belief: Belief { result.tests(belief) == @tests(belief) }

  topics = Belief.all.filter(belief => @tests(belief))
  Mark { game, is_right: @is_right(), outcome: @observed.outcome, topics }
}
