// Makes up scenes at random, by taking one playable step after another.
import random { Rng }
import ./model { World }
import ./scene { Action, Descriptor, Kind, Lock, Mode, Role, Scene, Step }

// The weights favor locking, since a scene with no lock has nothing to ask about.
pub table Verb | weight: F64 {
  open         | 3.0
  duplicate    | 1.0
  fork         | 1.5
  lock         | 6.0
  unlock       | 2.0
  close        | 3.0
  unlink       | 0.5
  exit         | 1.5
}

pub table verb_of(action: Action) -> Verb {
  :open(_)         => :open
  :duplicate(_, _) => :duplicate
  :fork(_)         => :fork
  :lock(_, _)      => :lock
  :unlock(_, _)    => :unlock
  :close(_)        => :close
  :unlink          => :unlink
  :exit            => :exit
}

// Returns a playable scene of `length` steps, or fewer if all of its processes exit sooner.
pub fn improvise(edit rng: Rng, length: Size) -> Scene {
  // Locks are most likely to meet if most are of one kind.
  usual_kind = pick(edit rng, Kind.all)
  var world = World.new(), steps = List<Step>()
  while steps.size < length and Role.all.any(role => world.is_running(role)) {
    verb = if steps.is_empty() { Verb.open } else { any_verb(edit rng) }
    lock = any_lock(edit rng, usual_kind)
    step = rng.choice(playable_steps(world, verb, lock)) else continue
    _ = world.apply(step)
    steps.push(step)
  }

  Scene { steps, attempt: any_lock(edit rng, usual_kind) }
}

fn playable_steps(world: World, verb: Verb, lock: Lock) -> List<Step> {
  actions: List<Action> = match verb {
    :open => Descriptor.all.map(new => Action.open(new))
    :duplicate =>
      Descriptor.all.flat_map(from => Descriptor.all.map(to => Action.duplicate(from, to)))
    :fork => Role.all.map(child => Action.fork(child))
    :lock => Descriptor.all.map(descriptor => Action.lock(descriptor, lock))
    :unlock => Descriptor.all.map(descriptor => Action.unlock(descriptor, lock.kind))
    :close => Descriptor.all.map(descriptor => Action.close(descriptor))
    :unlink => [:unlink]
    :exit => [:exit]
  }

  steps = Role.all.flat_map(role => actions.map(action => Step { role, action }))
  steps.filter(step => world.allows(step))
}

fn any_verb(edit rng: Rng) -> Verb {
  Verb.all[rng.weighted(Verb.all.map(verb => verb.weight)) else panic("the weights are positive")]
}

fn any_lock(edit rng: Rng, usual_kind: Kind) -> Lock {
  kind = if rng.chance(0.8) { usual_kind } else { pick(edit rng, Kind.all) }
  Lock { kind, mode: pick(edit rng, Mode.all) }
}

fn pick<T: Copy>(edit rng: Rng, choices: [T]) -> T {
  rng.choice(choices) else panic("there's something to choose from")
}
