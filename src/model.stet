// The tutor's model of how Linux locks a file on a local disk.
import ./scene { Descriptor, Frame, Holding, Kind, Lock, Outcome, Role, Scene, Step, Trace }

// One process's descriptor. `opening` stands for the kernel's open file description, and is named
// after the descriptor that opened it. `file` counts the unlinks that came before that.
data Handle { role: Role, descriptor: Descriptor, opening: Descriptor, file: Int }

data HeldLock { lock: Lock, taker: Handle }

pub type World {
  handles: List<Handle> = [],
  locks: List<HeldLock> = [],
  named_file: Int = 0,  // The file that an open would reach now.
  has_name: Bool = false,
  used_descriptors: List<Descriptor> = [],
  forked: List<Role> = [],
  exited: List<Role> = [],
}

pub fn World.new() -> World { World {} }

// Returns what the real processes should be seen to do. The scene has to be playable.
pub fn predict(scene: Scene) -> Trace {
  var world = World.new(), frames = List<Frame>()
  for step in scene.steps {
    was_refused = not world.apply(step)
    outcome = world.outcome(scene.attempt)
    frames.push(Frame { was_refused, holdings: world.holdings(), outcome })
  }

  Trace { frames, outcome: world.outcome(scene.attempt) }
}

pub fn is_playable(steps: [Step]) -> Bool {
  var world = World.new()
  for step in steps {
    if not world.allows(step) { return false }
    _ = world.apply(step)
  }

  true
}

pub fn World.is_running(self, role: Role) -> Bool {
  (not role.is_child or @forked.has(role)) and not @exited.has(role)
}

// Whether the step makes sense now. A lock that would be refused is still allowed.
pub fn World.allows(self, step: Step) -> Bool {
  role = step.role
  if not @is_running(role) { return false }

  match step.action {
    :open(descriptor) => not @used_descriptors.has(descriptor)
    :duplicate(from, to) => @has_open(role, from) and not @used_descriptors.has(to)
    :fork(child) => child.is_child and not @forked.has(child)
    :lock(descriptor, _) | :unlock(descriptor, _) | :close(descriptor) =>
      @has_open(role, descriptor)
    :unlink => @has_name
    :exit => true
  }
}

// Takes a step that's allowed. Returns false if it was a lock, and was refused.
pub fn World.apply(edit self, step: Step) -> Bool {
  role = step.role
  match step.action {
    :open(descriptor) => {
      @add_handle(Handle { role, descriptor, opening: descriptor, file: @named_file })
      @has_name = true
    }
    :duplicate(from, to) => @add_handle(Handle { ..@handle(role, from), descriptor: to })
    :fork(child) => @fork(role, child)
    :lock(descriptor, lock) => return @lock(@handle(role, descriptor), lock)
    :unlock(descriptor, kind) => @unlock(@handle(role, descriptor), kind)
    :close(descriptor) => @close(@handle(role, descriptor))
    :unlink => @unlink()
    :exit => @exit(role)
  }

  true
}

// What a newcomer finds if it opens the file by its name now.
pub fn World.outcome(self, attempt: Lock) -> Outcome {
  is_blocked = @locks.any(held => held.taker.file == @named_file and conflict(held.lock, attempt))
  if is_blocked { :kept_out } else { :gets_in }
}

fn World.holdings(self) -> Set<Holding> {
  var holdings = Set<Holding>()
  for handle in @handles {
    for held in @locks.filter(each => handle.owns(each)) {
      is_unlinked = handle.file != @named_file
      holdings.add(Holding { role: handle.role, lock: held.lock, is_unlinked })
    }
  }

  holdings
}

fn World.has_open(self, role: Role, descriptor: Descriptor) -> Bool {
  @handles.any(handle => handle.role == role and handle.descriptor == descriptor)
}

fn World.handle(self, role: Role, descriptor: Descriptor) -> Handle {
  @handles.first_where(handle => handle.role == role and handle.descriptor == descriptor)
    else panic("a step only uses a descriptor that's open")
}

fn World.add_handle(edit self, handle: Handle) {
  @handles.push(handle)
  @used_descriptors.push(handle.descriptor)
}

fn World.fork(edit self, parent: Role, child: Role) {
  inherited = @handles.filter(handle => handle.role == parent)
  @handles.append(inherited.map(handle => Handle { ..handle, role: child }))
  @forked.push(child)
}

fn World.lock(edit self, handle: Handle, lock: Lock) -> Bool {
  is_refused = @locks.any(held => {
    held.taker.file == handle.file
      and not handle.controls(held, lock.kind)
      and conflict(held.lock, lock)
  })

  if is_refused {
    // To change a lock's mode, flock gives up the old lock before it tries for the new one.
    if lock.kind is :whole_file { @unlock(handle, lock.kind) }
    return false
  }

  match @locks.find_where(held => handle.controls(held, lock.kind)) {
    some(at) => @locks[at].lock = lock
    none => @locks.push(HeldLock { lock, taker: handle })
  }

  true
}

fn World.unlock(edit self, handle: Handle, kind: Kind) {
  @locks.retain(held => not handle.controls(held, kind))
}

fn World.close(edit self, handle: Handle) {
  @handles.retain(other => other != handle)
  @locks = @locks.filter(held => not @is_released_by_close(held, handle))
}

// `closed` has already been removed from the handles.
fn World.is_released_by_close(self, held: HeldLock, closed: Handle) -> Bool {
  if not closed.owns(held) { return false }
  held.lock.kind is :process_owned or not @handles.any(handle => handle.owns(held))
}

fn World.unlink(edit self) {
  @named_file += 1
  @has_name = false
}

fn World.exit(edit self, role: Role) {
  for handle in @handles.filter(each => each.role == role) { @close(handle) }
  @exited.push(role)
}

// Whether the kernel takes a call through this handle to come from the lock's owner.
fn Handle.owns(self, held: HeldLock) -> Bool {
  match held.lock.kind {
    :process_owned => @role == held.taker.role and @file == held.taker.file
    :whole_file | :open_file => @opening == held.taker.opening
  }
}

// Whether `held` is the lock that a call of this kind would change or release.
fn Handle.controls(self, held: HeldLock, kind: Kind) -> Bool {
  held.lock.kind == kind and @owns(held)
}

// Whether two owners' locks on one file exclude each other. The two kinds that fcntl takes are in
// each other's way, while flock's are kept apart from both.
fn conflict(one: Lock, other: Lock) -> Bool {
  kinds_meet = (one.kind is :whole_file) == (other.kind is :whole_file)
  kinds_meet and (one.mode is :exclusive or other.mode is :exclusive)
}
