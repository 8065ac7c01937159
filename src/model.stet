// The tutor's model of how Linux locks a file on a local disk. A world may be given one mistaken
// belief, which bends a rule where the code asks `believes`. With none, it's meant to be the truth.
import ./belief { Belief }
import ./scene { Descriptor, Frame, Holding, Kind, Lock, Outcome, Role, Scene, Step, Trace }

// One process's descriptor. `opening` stands for the kernel's open file description, and is named
// after the descriptor that opened it. `file` counts the unlinks that came before that.
data Handle { role: Role, descriptor: Descriptor, opening: Descriptor, file: Int }

data HeldLock {
  lock: Lock,
  taker: Handle,
  retakers: List<Handle> = [],  // Those through which it was taken again.
  depth: Int = 1,               // Only above 1 for someone who believes that locks nest.
  is_stale: Bool = false,       // Whether it's believed that an exit left it behind.
}

pub type World {
  belief: Belief?,
  handles: List<Handle> = [],
  locks: List<HeldLock> = [],
  named_file: Int = 0,  // The file that an open would reach now.
  has_name: Bool = false,
  used_descriptors: List<Descriptor> = [],
  forked: List<Role> = [],
  exited: List<Role> = [],
  // Whether two people with the belief could disagree by now. The world then follows one of them.
  pub readonly is_unsettled: Bool = false,
}

pub fn World.new(belief: Belief? = none) -> World { World { belief } }

// Returns what the real processes should be seen to do. The scene has to be playable.
pub fn predict(scene: Scene) -> Trace {
  var world = World.new(), frames = List<Frame>()
  for step in scene.steps {
    was_refused = not world.apply(step)
    outcome = world.outcome(scene.attempt)
    frames.push(Frame { was_refused, holdings: world.holdings(), outcome })
  }

  Trace { frames, outcome: world.outcome(scene.attempt) }
}

// Returns the answer of someone who holds this belief, and is right about everything else. It's
// none if the belief's words can be applied to the scene in more than one way.
pub fn believed_outcome(scene: Scene, belief: Belief) -> Outcome? {
  world = believed_world(scene.steps, belief)
  if world.is_unsettled { return none }
  world.outcome(scene.attempt)
}

// How things stand after the steps, to someone who holds this belief.
pub fn believed_world(steps: [Step], belief: Belief) -> World {
  var world = World.new(belief)
  for step in steps { _ = world.apply(step) }
  world
}

pub fn is_playable(steps: [Step]) -> Bool {
  var world = World.new()
  for step in steps {
    if not world.allows(step) { return false }
    _ = world.apply(step)
  }

  true
}

pub fn World.is_running(self, role: Role) -> Bool {
  (not role.is_child or @forked.has(role)) and not @exited.has(role)
}

// Whether the step makes sense now. A lock that would be refused is still allowed.
pub fn World.allows(self, step: Step) -> Bool {
  role = step.role
  if not @is_running(role) { return false }

  match step.action {
    :open(descriptor) => not @used_descriptors.has(descriptor)
    :duplicate(from, to) => @has_open(role, from) and not @used_descriptors.has(to)
    :fork(child) => child.is_child and not @forked.has(child)
    :lock(descriptor, _) | :unlock(descriptor, _) | :close(descriptor) =>
      @has_open(role, descriptor)
    :unlink => @has_name
    :exit => true
  }
}

// Takes a step that's allowed. Returns false if it was a lock, and was refused.
pub fn World.apply(edit self, step: Step) -> Bool {
  role = step.role
  match step.action {
    :open(descriptor) => {
      @add_handle(Handle { role, descriptor, opening: descriptor, file: @named_file })
      @has_name = true
    }
    :duplicate(from, to) => @add_handle(Handle { ..@handle(role, from), descriptor: to })
    :fork(child) => @fork(role, child)
    :lock(descriptor, lock) => return @lock(@handle(role, descriptor), lock)
    :unlock(descriptor, kind) => @unlock(@handle(role, descriptor), kind)
    :close(descriptor) => @close(@handle(role, descriptor))
    :unlink => @unlink()
    :exit => @exit(role)
  }

  true
}

// What a newcomer finds if it opens the file by its name now.
pub fn World.outcome(self, attempt: Lock) -> Outcome {
  is_blocked = @locks.any(held => held.taker.file == @named_file and @conflict(held.lock, attempt))
  if is_blocked { :kept_out } else { :gets_in }
}

fn World.holdings(self) -> Set<Holding> {
  var holdings = Set<Holding>()
  for handle in @handles {
    for held in @locks.filter(each => handle.owns(each)) {
      is_unlinked = handle.file != @named_file
      holdings.add(Holding.new(handle.role, handle.descriptor, held.lock, is_unlinked))
    }
  }

  holdings
}

fn World.believes(self, belief: Belief) -> Bool { @belief == belief }

fn World.has_open(self, role: Role, descriptor: Descriptor) -> Bool {
  @handles.any(handle => handle.role == role and handle.descriptor == descriptor)
}

fn World.handle(self, role: Role, descriptor: Descriptor) -> Handle {
  @handles.first_where(handle => handle.role == role and handle.descriptor == descriptor)
    else panic("a step only uses a descriptor that's open")
}

fn World.add_handle(edit self, handle: Handle) {
  @handles.push(handle)
  @used_descriptors.push(handle.descriptor)
}

fn World.fork(edit self, parent: Role, child: Role) {
  inherited = @handles.filter(handle => handle.role == parent)
  @handles.append(inherited.map(handle => Handle { ..handle, role: child }))
  @forked.push(child)

  if @believes(:child_inherits_process_lock) {
    own = @locks.filter(held => held.lock.kind is :process_owned and held.taker.role == parent)
    @locks.append(own.map(held => HeldLock { ..held, taker: Handle { ..held.taker, role: child } }))
  }
}

fn World.lock(edit self, handle: Handle, lock: Lock) -> Bool {
  if @locks.any(held => @is_in_the_way(held, handle, lock)) {
    if @is_unsettled_by_refusing(handle, lock) { @is_unsettled = true }

    // To change a lock's mode, flock gives up the old lock before it tries for the new one.
    if lock.kind is :whole_file and not @believes(:refused_upgrade_keeps_lock) {
      @locks.retain(held => not handle.controls(held, lock.kind))
    }

    return false
  }

  match @locks.find_where(held => handle.controls(held, lock.kind)) {
    some(at) => {
      if @is_unsettled_by_retaking(@locks[at], handle, lock) { @is_unsettled = true }
      @locks[at].lock = lock
      @locks[at].retakers.push(handle)
      if @believes(:locks_nest) { @locks[at].depth += 1 }
    }
    none => @locks.push(HeldLock { lock, taker: handle })
  }

  true
}

fn World.is_in_the_way(self, held: HeldLock, handle: Handle, lock: Lock) -> Bool {
  held.taker.file == handle.file
    and not handle.controls(held, lock.kind)
    and @conflict(held.lock, lock)
}

// Locks of one kind never block their own holder. So a belief that all kinds are as one doesn't say
// whether a lock is refused because of one that the same holder took.
fn World.is_unsettled_by_refusing(self, handle: Handle, lock: Lock) -> Bool {
  @believes(:all_kinds_conflict) and @locks.any(held => {
    goes_by_process = lock.kind is :process_owned or held.lock.kind is :process_owned
    @is_in_the_way(held, handle, lock) and ([held.taker] + held.retakers).any(taker => {
      taker.opening == handle.opening or (goes_by_process and taker.role == handle.role)
    })
  })
}

// A belief about the process or the descriptor that took a lock doesn't say which counts, once a
// second has taken it too. Nor does a belief in nesting say what becomes of a change of mode.
fn World.is_unsettled_by_retaking(self, held: HeldLock, handle: Handle, lock: Lock) -> Bool {
  belief = @belief else return false
  match belief {
    :other_close_is_harmless => lock.kind is :process_owned and handle != held.taker
    :first_close_releases => lock.kind is not :process_owned and handle != held.taker
    :dies_with_its_taker | :any_close_releases | :only_taker_unlocks | :any_descriptor_unlocks =>
      handle.role != held.taker.role
    :locks_nest => lock != held.lock
    :guards_the_name | :child_inherits_process_lock | :exit_leaves_stale_lock | :all_kinds_conflict
      | :kinds_never_conflict | :shared_keeps_all_out | :refused_upgrade_keeps_lock => false
  }
}

fn World.unlock(edit self, handle: Handle, kind: Kind) {
  match @locks.find_where(held => handle.controls(held, kind) and held.depth > 1) {
    some(at) => @locks[at].depth -= 1
    none => @locks = @locks.filter(held => held.lock.kind != kind or not @may_unlock(handle, held))
  }
}

fn World.may_unlock(self, handle: Handle, held: HeldLock) -> Bool {
  if @believes(:only_taker_unlocks) and not handle.is_takers(held) { return false }
  if @believes(:any_descriptor_unlocks) and handle.is_takers(held) { return true }
  handle.owns(held)
}

fn World.close(edit self, handle: Handle) {
  @handles.retain(other => other != handle)
  @locks = @locks.filter(held => not @is_released_by_close(held, handle))
}

// `closed` has already been removed from the handles.
fn World.is_released_by_close(self, held: HeldLock, closed: Handle) -> Bool {
  if held.is_stale { return false }
  if held.lock.kind is :process_owned {
    return if @believes(:other_close_is_harmless) {
      closed == held.taker
    } else {
      closed.owns(held)
    }
  }

  if @believes(:first_close_releases) and closed == held.taker { return true }
  if @believes(:any_close_releases) and closed.is_takers(held) { return true }
  closed.owns(held) and not @handles.any(handle => handle.owns(held))
}

fn World.unlink(edit self) {
  if not @believes(:guards_the_name) { @named_file += 1 }
  @has_name = false
}

fn World.exit(edit self, role: Role) {
  @exited.push(role)
  handles = @handles.filter(handle => handle.role == role)
  if @believes(:exit_leaves_stale_lock) {
    for edit held in @locks {
      if handles.any(handle => handle.owns(held)) { held.is_stale = true }
    }
  }

  if @believes(:dies_with_its_taker) { @locks.retain(held => held.taker.role != role) }
  for handle in handles { @close(handle) }
}

// Whether the kernel takes a call through this handle to come from the lock's owner.
fn Handle.owns(self, held: HeldLock) -> Bool {
  match held.lock.kind {
    :process_owned => @is_takers(held)
    :whole_file | :open_file => @opening == held.taker.opening
  }
}

// Whether this is one of the descriptors that the process that took the lock has for its file.
fn Handle.is_takers(self, held: HeldLock) -> Bool {
  @role == held.taker.role and @file == held.taker.file
}

// Whether `held` is the lock that locking with this kind would replace.
fn Handle.controls(self, held: HeldLock, kind: Kind) -> Bool {
  held.lock.kind == kind and @owns(held)
}

// Whether two owners' locks on one file exclude each other.
fn World.conflict(self, one: Lock, other: Lock) -> Bool {
  are_both_shared = one.mode is :shared and other.mode is :shared
  @kinds_meet(one.kind, other.kind) and (not are_both_shared or @believes(:shared_keeps_all_out))
}

// The two kinds that fcntl takes are in each other's way, while flock's are kept apart from both.
fn World.kinds_meet(self, one: Kind, other: Kind) -> Bool {
  if @believes(:all_kinds_conflict) { return true }
  if @believes(:kinds_never_conflict) { return one == other }
  (one is :whole_file) == (other is :whole_file)
}
