// Acts a scene out with real processes, and records what they do. It never consults the model.
import io
import sockets
import ./scene { Descriptor, Frame, Holding, Lock, Outcome, Role, Scene, Step, Trace }
import ./troupe { Member, Mishap, Troupe, unexpected, with_troupe }

pub data Performance { trace: Trace, actor_pids: Map<Role, Int>, newcomer_pid: Int }

pub port Stage {
  // The scene has to be playable. After :failed, don't start another, since one of the failures is
  // that this one's helpers weren't seen to end.
  perform(scene: Scene) within forever -> performed(Performance) | failed(Text)
}

pub fn perform(scene: Scene) -> Performance {
  match Stage.perform(scene) {
    :performed(performance) => performance
    :failed(why) => fail Mishap { message: "couldn't act out a scene: {why}" }
    :timed_out | :canceled | :malformed => fail Mishap { message: "a scene was interrupted" }
  }
}

pub data RealStage {}

pub RealStage is Stage {
  fn perform(self, scene: Scene) -> Stage.perform {
    claim if result is :performed(_) { with_troupe returned _ }

    // A signal cancels the scene, so that it's cleared away before the signal ends the program.
    (ending, signal) =
      sockets.until_signal([:int, :term, :hup], 5s, () => perform_in_new_folder(scene))
    if signal is some(received) {
      Signals.exit_with_signal(received)
      return :failed("it was interrupted")
    }

    ending
  }
}

// Each scene has a folder of its own, so no other scene or game can reach its file.
fn perform_in_new_folder(scene: Scene) -> Stage.perform {
  claim if result is :performed(_) { with_troupe returned _ }

  performance = io.with_temp_folder(folder => {
    with_troupe(folder, (edit troupe) => direct(edit troupe, scene))
  }) catch e {
    return :failed("{e}")
  }

  :performed(performance)
}

// Who is on the stage. `open_fds` has the running actors, and the kernel's number for each of their
// descriptors.
type Cast { pids: Map<Role, Int> = Map(), open_fds: Map<Role, Map<Descriptor, Int>> = Map() }

fn direct(edit troupe: Troupe, scene: Scene) -> Performance {
  var cast = Cast {}, frames = List<Frame>()
  newcomer_pid = troupe.fork(:launcher, :newcomer)
  for step in scene.steps {
    if not cast.pids.has(step.role) { cast.enter(edit troupe, :launcher, step.role, Map()) }
    was_refused = not cast.act(edit troupe, step)
    holdings = cast.holdings(edit troupe)
    frames.push(Frame { was_refused, holdings, outcome: send_newcomer(edit troupe, scene.attempt) })
  }

  trace = Trace { frames, outcome: send_newcomer(edit troupe, scene.attempt) }
  Performance { trace, actor_pids: cast.pids, newcomer_pid }
}

fn Cast.enter(
  edit self,
  edit troupe: Troupe,
  parent: Member,
  role: Role,
  take inherited: Map<Descriptor, Int>,
) {
  @pids[role] = troupe.fork(parent, :actor(role))
  @open_fds[role] = inherited
}

// Returns false if the step was a lock, and was refused.
fn Cast.act(edit self, edit troupe: Troupe, step: Step) -> Bool {
  actor = Member.actor(step.role)
  edit fds = @open_fds.get(step.role) else panic("only a running process takes a step")
  match step.action {
    :open(descriptor) => fds[descriptor] = troupe.ask_for_number(actor, :open)
    :duplicate(from, to) => fds[to] = troupe.ask_for_number(actor, :duplicate(fd(fds, from)))
    :fork(child) => @enter(edit troupe, actor, child, copy fds)
    :lock(descriptor, lock) => return try_lock(edit troupe, actor, fd(fds, descriptor), lock)
    :unlock(descriptor, kind) => troupe.tell(actor, :unlock(fd(fds, descriptor), kind))
    :close(descriptor) => {
      troupe.tell(actor, :close(fd(fds, descriptor)))
      _ = fds.swap_remove(descriptor)
    }
    :unlink => troupe.tell(actor, :unlink)
    :exit => {
      troupe.exit(actor, @pids.get(step.role) else panic("a running process has an ID"))
      _ = @open_fds.swap_remove(step.role)
    }
  }

  true
}

fn fd(fds: Map<Descriptor, Int>, descriptor: Descriptor) -> Int {
  fds.get(descriptor) else panic("a step only uses a descriptor that's open")
}

// Asks the kernel which locks it lists under each open descriptor.
fn Cast.holdings(self, edit troupe: Troupe) -> Set<Holding> {
  var holdings = Set<Holding>()
  for role, fds in @open_fds {
    for descriptor, number in fds {
      reply = troupe.ask(:actor(role), :inspect(number))
      :inspected(locks, is_unlinked) = reply else fail unexpected(reply)
      for lock in locks {
        holdings.add(Holding.new(role, descriptor, lock, is_unlinked))
      }
    }
  }

  holdings
}

// The newcomer closes the file again, which drops any lock that it got. All that it can leave is an
// empty file in place of an unlinked one, and the next open would have made that anyway.
fn send_newcomer(edit troupe: Troupe, attempt: Lock) -> Outcome {
  number = troupe.ask_for_number(:newcomer, :open)
  got_in = try_lock(edit troupe, :newcomer, number, attempt)
  troupe.tell(:newcomer, :close(number))
  if got_in { :gets_in } else { :kept_out }
}

fn try_lock(edit troupe: Troupe, member: Member, number: Int, lock: Lock) -> Bool {
  reply = troupe.ask(member, :lock(number, lock))
  if reply is not :done | :refused { fail unexpected(reply) }
  reply is :done
}
