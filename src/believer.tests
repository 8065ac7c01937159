// A slow, plain student who works a scene out from a belief's words. It's written from
// `Belief.statement` and the man pages, and has to share no code with the model that it checks.
import ./belief { Belief }
import ./scene { Descriptor, Kind, Lock, Mode, Outcome, Role, Step }

// Which call counts as having taken a lock that was taken more than once.
pub type Reading = first_call | latest_call

// Opens and files are numbered in the order that they're made.
data Fd { open: Int, file: Int }
type Owner = process(Role) | open(Int)
data Slot { owner: Owner, kind: Kind, file: Int }

// A locking call that was granted.
data Call { role: Role, descriptor: Descriptor, open: Int, mode: Mode }

pub type Believer {
  belief: Belief?,
  pub readonly reading: Reading,
  fds: Map<(Role, Descriptor), Fd> = Map(),
  locks: Map<Slot, List<Call>> = Map(),
  left_behind: Set<Slot> = Set(),
  opens: Int = 0,
  file: Int = 0,
  pub readonly has_seen_two_takings: Bool = false,  // Of one lock, by calls that differ.
  pub readonly has_seen_self_block: Bool = false,   // A refusal because of the caller's own lock.
}

pub fn Believer.new(belief: Belief?, reading: Reading) -> Believer { Believer { belief, reading } }

pub fn Believer.answer(self, attempt: Lock) -> Outcome {
  newcomer = Slot { owner: :open(-1), kind: attempt.kind, file: @file }
  if @in_the_way(newcomer, attempt.mode).is_empty() { :gets_in } else { :kept_out }
}

// The descriptors through which a process has this sort of lock, on the file that has the name or
// on an older one.
pub fn Believer.holding_through(self, role: Role, lock: Lock, is_old: Bool) -> List<Descriptor> {
  @descriptors(role).filter(descriptor => {
    slot = @slot(role, descriptor, lock.kind)
    (slot.file != @file) == is_old and @locks.get(slot)?.last()?.mode == lock.mode
  })
}

// Returns false if the step is thought to be refused.
pub fn Believer.follow(edit self, step: Step) -> Bool {
  role = step.role
  match step.action {
    :open(descriptor) => {
      @opens += 1
      @fds[(role, descriptor)] = Fd { open: @opens, file: @file }
    }
    :duplicate(from, to) => @fds[(role, to)] = @fd(role, from)
    :fork(child) => @fork(role, child)
    :lock(descriptor, lock) => {
      call = Call { role, descriptor, open: @fd(role, descriptor).open, mode: lock.mode }
      return @lock(call, lock.kind)
    }
    :unlock(descriptor, kind) => @unlock(role, descriptor, kind)
    :close(descriptor) => @close(role, descriptor)
    :unlink => if @belief != :guards_the_name { @file += 1 }
    :exit => @exit(role)
  }

  true
}

fn Believer.fd(self, role: Role, descriptor: Descriptor) -> Fd {
  @fds.get((role, descriptor)) else panic("the scene is playable")
}

fn Believer.descriptors(self, role: Role) -> List<Descriptor> {
  Descriptor.all.filter(descriptor => @fds.has((role, descriptor)))
}

fn Believer.slot(self, role: Role, descriptor: Descriptor, kind: Kind) -> Slot {
  fd = @fd(role, descriptor)
  owner: Owner = if kind is :process_owned { :process(role) } else { :open(fd.open) }
  Slot { owner, kind, file: fd.file }
}

fn Believer.holds(self, role: Role, slot: Slot) -> Bool {
  @descriptors(role).any(descriptor => @slot(role, descriptor, slot.kind) == slot)
}

fn Believer.taker(self, calls: [Call]) -> Call {
  if @reading is :first_call { calls[0] } else { calls[calls.size - 1] }
}

fn Believer.release(edit self, slot: Slot) {
  _ = @locks.swap_remove(slot)
  _ = @left_behind.swap_remove(slot)
}

fn Believer.in_the_way(self, wanted: Slot, mode: Mode) -> Map<Slot, List<Call>> {
  @locks.filter((slot, calls) => {
    kinds_meet = slot.kind == wanted.kind or match @belief {
      some(:all_kinds_conflict) => true
      some(:kinds_never_conflict) => false
      else => slot.kind != :whole_file and wanted.kind != :whole_file
    }

    modes_clash = mode is :exclusive
      or calls[calls.size - 1].mode is :exclusive
      or @belief == :shared_keeps_all_out
    slot != wanted and slot.file == wanted.file and kinds_meet and modes_clash
  })
}

fn Believer.fork(edit self, parent: Role, child: Role) {
  for descriptor in @descriptors(parent) { @fds[(child, descriptor)] = @fd(parent, descriptor) }
  if @belief != :child_inherits_process_lock { return }
  for slot, calls in copy @locks {
    if slot.owner == :process(parent) { @locks[Slot { ..slot, owner: :process(child) }] = calls }
  }
}

fn Believer.lock(edit self, call: Call, kind: Kind) -> Bool {
  slot = @slot(call.role, call.descriptor, kind)
  obstacles = @in_the_way(slot, call.mode)
  for other, takings in obstacles {
    is_same_open = takings.any(taking => taking.open == call.open)
    is_same_process = takings.any(taking => taking.role == call.role)
    if is_same_open or (is_same_process and [kind, other.kind].has(:process_owned)) {
      @has_seen_self_block = true
    }
  }

  if not obstacles.is_empty() {
    if kind is :whole_file and @belief != :refused_upgrade_keeps_lock { @release(slot) }
    return false
  }

  edit calls = @locks.get_or_insert(slot, [])
  calls.push(call)
  if calls[0] != call { @has_seen_two_takings = true }
  true
}

fn Believer.unlock(edit self, role: Role, descriptor: Descriptor, kind: Kind) {
  own = @slot(role, descriptor, kind)
  for slot, calls in copy @locks {
    took_it = @taker(calls).role == role
    is_released = match @belief {
      some(:only_taker_unlocks) => slot == own and took_it
      some(:any_descriptor_unlocks) =>
        slot == own or (took_it and slot.kind == kind and slot.file == own.file)
      some(:locks_nest) => slot == own and calls.size == 1
      else => slot == own
    }

    if is_released {
      @release(slot)
    } else if slot == own and @belief == :locks_nest {
      @locks[slot] = if @reading is :first_call { calls[1..] } else { calls[..calls.size - 1] }
    }
  }
}

fn Believer.close(edit self, role: Role, descriptor: Descriptor) {
  closed = @fds.swap_remove((role, descriptor)) else panic("the scene is playable")
  for slot, calls in copy @locks {
    took_it = @taker(calls).role == role
    took_it_here = took_it and @taker(calls).descriptor == descriptor
    really_ends = match slot.owner {
      :process(owner) => owner == role and slot.file == closed.file
      :open(open) => not @fds.any((_, fd) => fd.open == open)
    }

    ends = match @belief {
      some(:other_close_is_harmless) if slot.kind is :process_owned => took_it_here
      some(:first_close_releases) => really_ends or took_it_here
      some(:any_close_releases) => really_ends or (took_it and slot.file == closed.file)
      some(:exit_leaves_stale_lock) => really_ends and not @left_behind.has(slot)
      else => really_ends
    }

    if ends { @release(slot) }
  }
}

fn Believer.exit(edit self, role: Role) {
  for slot, calls in copy @locks {
    if @holds(role, slot) { @left_behind.add(slot) }
    if @belief == :dies_with_its_taker and @taker(calls).role == role { @release(slot) }
  }

  for descriptor in @descriptors(role) { @close(role, descriptor) }
}
