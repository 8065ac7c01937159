// Invents a puzzle for a lesson. It improvises scenes until a mistaken belief gets one wrong, and
// then cuts that scene down to the steps that matter.
import random { Rng }
import ./belief { Belief }
import ./improviser { Verb, verb_of }
import ./model
import ./scene { Action, Descriptor, Outcome, Role, Scene, Step }
import ./student { Lesson }

// Someone who holds `target` would answer wrongly.
pub data Puzzle { scene: Scene, target: Belief }

// What a scene is searched for: it has to catch `target`, and have `outcome` as its true answer if
// there is one. With `accepts_unsettled`, it's enough to catch one reading of the belief's words,
// where they have several.
data Goal { target: Belief, outcome: Outcome? = none, accepts_unsettled: Bool = false }

const draft_length = 12
const max_length = 8
const candidate_count = 12

// `seen` has the scenes that it would rather not repeat.
pub fn invent(edit rng: Rng, lesson: Lesson, seen: [Scene]) -> Puzzle {
  claim lesson.targets.has(result.target) and catches(result.scene, result.target)
  claim result.scene.steps.size <= 8
  claim if lesson.outcome is some(wanted) { model.predict(result.scene).outcome == wanted }

  // A puzzle is only fair if its belief's words settle what the belief predicts. Flock-apart's
  // don't where a holder would block itself, but the first search accepts such scenes all the same,
  // since passing over them would draw other random numbers, and change the games that seeds give.
  // Only if it ends on one is there a second search, which doesn't accept them.
  goals = lesson.targets.map(target => Goal { target, outcome: lesson.outcome })
  lenient_goals =
    goals.map(goal => Goal { ..goal, accepts_unsettled: goal.target is :all_kinds_conflict })
  found = search(edit rng, lenient_goals, lesson.distractions, seen)
  if catches(found.scene, found.target) { return found }
  search(edit rng, goals, lesson.distractions, seen)
}

// Makes a few candidates, each for one of the goals, and returns the best.
fn search(edit rng: Rng, goals: [Goal], distractions: Size, seen: [Scene]) -> Puzzle {
  claim result.scene.steps.size <= max_length
  claim any goal in goals { goal.target == result.target and meets(result.scene, goal) }

  var candidates = List<Puzzle>()
  while candidates.size < candidate_count {
    invariant every puzzle in candidates {
      any goal in goals { goal.target == puzzle.target and meets(puzzle.scene, goal) }
    }

    goal = rng.choice(goals) else panic("a lesson has a target")
    scene = tidied(cut_down(edit rng, draft(edit rng, goal), goal, distractions))
    if scene.steps.size <= max_length and meets(scene, goal) {
      candidates.push(Puzzle { scene, target: goal.target })
    }
  }

  candidates.min_by(puzzle => flaws(puzzle.scene, goals, distractions, seen))
    else panic("there are candidates")
}

// Whether someone who held the belief would get the scene wrong.
pub fn catches(scene: Scene, belief: Belief) -> Bool {
  model.believed_outcome(scene, belief) is some(believed)
    and believed != model.predict(scene).outcome
}

fn meets(scene: Scene, goal: Goal) -> Bool {
  world = model.believed_world(scene.steps, goal.target)
  if world.is_unsettled and not goal.accepts_unsettled { return false }
  believed = world.outcome(scene.attempt)

  // This is only for speed. A belief that gives the wanted answer can't be wrong in the wanted way,
  // so there's no need to work out the true one.
  if believed == goal.outcome { return false }

  truth = model.predict(scene).outcome
  believed != truth and (goal.outcome is none or truth == goal.outcome)
}

// What counts against a candidate, worst first. A scene that catches all of several suspected
// beliefs can't tell the tutor which of them the student holds. And one that retells an earlier
// story with other locks can be answered from memory.
fn flaws(
  scene: Scene,
  goals: [Goal],
  distractions: Size,
  seen: [Scene],
) -> (Bool, Bool, Int, Bool, Int) {
  catches_all = goals.all(goal => meets(scene, goal))
  is_retold = seen.any(earlier => story(earlier) == story(scene))
  unwanted_length = if distractions == 0 { scene.steps.size } else { 0 }
  (seen.has(scene), catches_all, idle_steps(scene.steps), is_retold, unwanted_length)
}

// Who does what, leaving out which descriptors and locks.
fn story(scene: Scene) -> List<(Role, Verb)> {
  scene.steps.map(step => (step.role, verb_of(step.action)))
}

// Counts the steps that couldn't mislead anyone, and so make poor distractions.
fn idle_steps(steps: [Step]) -> Int {
  var count = 0
  for at in 0..steps.size {
    if is_idle(steps, at) { count += 1 }
  }

  count
}

fn is_idle(steps: [Step], at: Size) -> Bool {
  step = steps[at]
  earlier = steps[..at]
  match step.action {
    :open(opened) => not steps[at + 1..].any(later => mentioned(later.action).has(opened))
    :unlock(_, _) | :close(_) | :unlink => not earlier.any(other => other.action is :lock(_, _))
    :exit => not step.role.is_child and not earlier.any(other => other.role == step.role)
    :duplicate(_, _) | :fork(_) | :lock(_, _) => false
  }
}

fn draft(edit rng: Rng, goal: Goal) -> Scene {
  loop {
    whole = improviser.improvise(edit rng, draft_length)
    for length in 1..=whole.steps.size {
      scene = Scene { ..whole, steps: copy whole.steps[..length] }
      if meets(scene, goal) { return scene }
    }
  }
}

// Drops steps for as long as the scene still meets the goal, and then puts the last few back,
// if they fit.
fn cut_down(edit rng: Rng, take scene: Scene, goal: Goal, distractions: Size) -> Scene {
  // A scene is only left too long to ask if it can't do without any of its steps.
  claim result.steps.size <= max_length or shorter_versions(result, goal).is_empty()

  var versions: List<Scene> = [scene]
  while rng.choice(shorter_versions(versions[versions.size - 1], goal)) is some(shorter) {
    versions.push(shorter)
  }

  shortest = versions[versions.size - 1]
  versions.last_items(distractions + 1).first_where(each => each.steps.size <= max_length)
    else shortest
}

fn shorter_versions(scene: Scene, goal: Goal) -> List<Scene> {
  var versions = List<Scene>()
  for at in 0..scene.steps.size {
    shorter = Scene { ..scene, steps: scene.steps[..at] + scene.steps[at + 1..] }
    if model.is_playable(shorter.steps) and meets(shorter, goal) { versions.push(shorter) }
  }

  versions
}

// Renames the roles and descriptors in the order that they appear, so that Ann always begins with
// `a`. That also makes a repeated scene look like one.
fn tidied(scene: Scene) -> Scene {
  var names = Names {}
  for step in scene.steps {
    names.roles.push_unique(step.role)
    if step.action is :fork(child) { names.roles.push_unique(child) }
    for descriptor in mentioned(step.action) { names.descriptors.push_unique(descriptor) }
  }

  steps =
    scene.steps.map(step => Step { role: names.role(step.role), action: names.action(step.action) })
  Scene { ..scene, steps }
}

// A scene's old names, in the order that they appear.
type Names { roles: List<Role> = [], descriptors: List<Descriptor> = [] }

fn Names.role(self, role: Role) -> Role {
  peers = @roles.filter(other => other.is_child == role.is_child)
  rank = peers.find(role) else panic("every role was collected")
  Role.all.filter(other => other.is_child == role.is_child)[rank]
}

fn Names.descriptor(self, descriptor: Descriptor) -> Descriptor {
  Descriptor.all[@descriptors.find(descriptor) else panic("every descriptor was collected")]
}

fn Names.action(self, action: Action) -> Action {
  match action {
    :open(descriptor) => :open(@descriptor(descriptor))
    :duplicate(from, to) => :duplicate(@descriptor(from), @descriptor(to))
    :fork(child) => :fork(@role(child))
    :lock(descriptor, lock) => :lock(@descriptor(descriptor), lock)
    :unlock(descriptor, kind) => :unlock(@descriptor(descriptor), kind)
    :close(descriptor) => :close(@descriptor(descriptor))
    :unlink | :exit => action
  }
}

fn mentioned(action: Action) -> List<Descriptor> {
  match action {
    :open(descriptor) | :lock(descriptor, _) | :unlock(descriptor, _) | :close(descriptor) => [
      descriptor,
    ]
    :duplicate(from, to) => [from, to]
    :fork(_) | :unlink | :exit => []
  }
}
