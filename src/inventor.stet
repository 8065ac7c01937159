// Invents a puzzle for a lesson. It improvises scenes until a mistaken belief gets one wrong, and
// then cuts that scene down to the steps that matter.
import random { Rng }
import ./belief { Belief }
import ./improviser { Verb, verb_of }
import ./model
import ./scene { Action, Descriptor, Outcome, Role, Scene, Step }
import ./student { Lesson }

// Someone who holds `target` would answer wrongly.
pub data Puzzle { scene: Scene, target: Belief }

// What a scene is searched for: it has to catch `target`, and have `outcome` if there is one. A
// rough search goes by `model.rough_outcome`.
data Goal { target: Belief, outcome: Outcome? = none, is_rough: Bool = false }

const draft_length = 12
const max_length = 8
const candidate_count = 12

// `seen` has the scenes that it would rather not repeat.
pub fn invent(edit rng: Rng, lesson: Lesson, seen: [Scene]) -> Puzzle {
  claim lesson.targets.has(result.target) and catches(result.scene, result.target)
  claim result.scene.steps.size <= 8
  claim if lesson.outcome is some(wanted) { model.predict(result.scene).outcome == wanted }

  // Each seed has to keep its game, and an exact search would draw other numbers even on the way to
  // a puzzle that's sound. So it's only made if the rough one finds a puzzle that isn't.
  found = search(edit rng, lesson, seen, is_rough: true)
  if catches(found.scene, found.target) { return found }
  search(edit rng, lesson, seen, is_rough: false)
}

// Makes a few candidates, and returns the best.
fn search(edit rng: Rng, lesson: Lesson, seen: [Scene], is_rough: Bool) -> Puzzle {
  var candidates = List<Puzzle>()
  while candidates.size < candidate_count {
    target = rng.choice(lesson.targets) else panic("a lesson has a target")
    goal = Goal { target, outcome: lesson.outcome, is_rough }
    scene = tidied(cut_down(edit rng, draft(edit rng, goal), goal, lesson.distractions))
    if scene.steps.size <= max_length and meets(scene, goal) {
      candidates.push(Puzzle { scene, target })
    }
  }

  candidates.min_by(puzzle => flaws(puzzle.scene, lesson, seen, is_rough))
    else panic("there are candidates")
}

// Whether someone who held the belief would get the scene wrong.
pub fn catches(scene: Scene, belief: Belief) -> Bool {
  model.believed_outcome(scene, belief) is some(believed)
    and believed != model.predict(scene).outcome
}

fn meets(scene: Scene, goal: Goal) -> Bool {
  believed = if goal.is_rough {
    model.rough_outcome(scene, goal.target)
  } else {
    model.believed_outcome(scene, goal.target)
  }

  // There are only two answers, so a wrong one that isn't the goal's makes the goal's the true one.
  believed is not none and believed != goal.outcome and believed != model.predict(scene).outcome
}

// What counts against a candidate, worst first. A scene that catches all of several suspected
// beliefs can't tell the tutor which of them the student holds. And one that retells an earlier
// story with other locks can be answered from memory.
fn flaws(
  scene: Scene,
  lesson: Lesson,
  seen: [Scene],
  is_rough: Bool,
) -> (Bool, Bool, Int, Bool, Int) {
  catches_all = lesson.targets.all(target => meets(scene, Goal { target, is_rough }))
  is_retold = seen.any(earlier => story(earlier) == story(scene))
  unwanted_length = if lesson.distractions == 0 { scene.steps.size } else { 0 }
  (seen.has(scene), catches_all, idle_steps(scene.steps), is_retold, unwanted_length)
}

// Who does what, leaving out which descriptors and locks.
fn story(scene: Scene) -> List<(Role, Verb)> {
  scene.steps.map(step => (step.role, verb_of(step.action)))
}

// Counts the steps that couldn't mislead anyone, and so make poor distractions.
fn idle_steps(steps: [Step]) -> Int {
  var count = 0
  for at in 0..steps.size {
    if is_idle(steps, at) { count += 1 }
  }

  count
}

fn is_idle(steps: [Step], at: Size) -> Bool {
  step = steps[at]
  earlier = steps[..at]
  match step.action {
    :open(opened) => not steps[at + 1..].any(later => mentioned(later.action).has(opened))
    :unlock(_, _) | :close(_) | :unlink => not earlier.any(other => other.action is :lock(_, _))
    :exit => not step.role.is_child and not earlier.any(other => other.role == step.role)
    :duplicate(_, _) | :fork(_) | :lock(_, _) => false
  }
}

fn draft(edit rng: Rng, goal: Goal) -> Scene {
  loop {
    whole = improviser.improvise(edit rng, draft_length)
    for length in 1..=whole.steps.size {
      scene = Scene { ..whole, steps: copy whole.steps[..length] }
      if meets(scene, goal) { return scene }
    }
  }
}

// Drops steps for as long as the scene still meets the goal, and then puts the last few back,
// if they fit.
fn cut_down(edit rng: Rng, take scene: Scene, goal: Goal, distractions: Size) -> Scene {
  // A scene is only left too long to ask if it can't do without any of its steps.
  claim result.steps.size <= max_length or shorter_versions(result, goal).is_empty()

  var versions: List<Scene> = [scene]
  while rng.choice(shorter_versions(versions[versions.size - 1], goal)) is some(shorter) {
    versions.push(shorter)
  }

  shortest = versions[versions.size - 1]
  versions.last_items(distractions + 1).first_where(each => each.steps.size <= max_length)
    else shortest
}

fn shorter_versions(scene: Scene, goal: Goal) -> List<Scene> {
  var versions = List<Scene>()
  for at in 0..scene.steps.size {
    shorter = Scene { ..scene, steps: scene.steps[..at] + scene.steps[at + 1..] }
    if model.is_playable(shorter.steps) and meets(shorter, goal) { versions.push(shorter) }
  }

  versions
}

// Renames the roles and descriptors in the order that they appear, so that Ann always begins with
// `a`. That also makes a repeated scene look like one.
fn tidied(scene: Scene) -> Scene {
  var names = Names {}
  for step in scene.steps {
    names.roles.push_unique(step.role)
    if step.action is :fork(child) { names.roles.push_unique(child) }
    for descriptor in mentioned(step.action) { names.descriptors.push_unique(descriptor) }
  }

  steps =
    scene.steps.map(step => Step { role: names.role(step.role), action: names.action(step.action) })
  Scene { ..scene, steps }
}

// A scene's old names, in the order that they appear.
type Names { roles: List<Role> = [], descriptors: List<Descriptor> = [] }

fn Names.role(self, role: Role) -> Role {
  peers = @roles.filter(other => other.is_child == role.is_child)
  rank = peers.find(role) else panic("every role was collected")
  Role.all.filter(other => other.is_child == role.is_child)[rank]
}

fn Names.descriptor(self, descriptor: Descriptor) -> Descriptor {
  Descriptor.all[@descriptors.find(descriptor) else panic("every descriptor was collected")]
}

fn Names.action(self, action: Action) -> Action {
  match action {
    :open(descriptor) => :open(@descriptor(descriptor))
    :duplicate(from, to) => :duplicate(@descriptor(from), @descriptor(to))
    :fork(child) => :fork(@role(child))
    :lock(descriptor, lock) => :lock(@descriptor(descriptor), lock)
    :unlock(descriptor, kind) => :unlock(@descriptor(descriptor), kind)
    :close(descriptor) => :close(@descriptor(descriptor))
    :unlink | :exit => action
  }
}

fn mentioned(action: Action) -> List<Descriptor> {
  match action {
    :open(descriptor) | :lock(descriptor, _) | :unlock(descriptor, _) | :close(descriptor) => [
      descriptor,
    ]
    :duplicate(from, to) => [from, to]
    :fork(_) | :unlink | :exit => []
  }
}
