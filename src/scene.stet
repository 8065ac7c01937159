// The vocabulary of a scene: what its processes do to one file, and what can be seen to happen.
import json { Json }

pub const file_name = "app.lock"

// Ann and Ben are unrelated processes that run from the start. The others have to be forked.
pub table Role | title: Str | is_child: Bool {
  ann          | "Ann"      | false
  ben          | "Ben"      | false
  cal          | "Cal"      | true
  dee          | "Dee"      | true
}

// A scene's name for a descriptor. Each open or duplicate takes a new one, and a child knows the
// descriptors that it inherits by their parent's names.
pub type Descriptor = a | b | c | d | e

// These are flock, fcntl with F_SETLK, and fcntl with F_OFD_SETLK.
pub type Kind = whole_file | process_owned | open_file

pub type Mode = shared | exclusive
pub data Lock is Json { kind: Kind, mode: Mode }

// Opening creates the file if it's missing, and locking never waits.
pub type Action =
  | open(Descriptor)
  | duplicate(from: Descriptor, to: Descriptor)
  | fork(Role)
  | lock(Descriptor, Lock)
  | unlock(Descriptor, Kind)
  | close(Descriptor)
  | unlink
  | exit

pub data Step { role: Role, action: Action }

// After the steps, a newcomer opens the file by its name and tries to take `attempt`.
pub data Scene { steps: List<Step>, attempt: Lock }

pub type Outcome = gets_in | kept_out

// A lock that a process has, either as its own or through one of its descriptors.
pub data Holding { role: Role, descriptor: Descriptor?, lock: Lock, is_unlinked: Bool }
  where (descriptor is none) == (lock.kind is :process_owned)

// For a lock that's found under this descriptor.
pub fn Holding.new(role: Role, under: Descriptor, lock: Lock, is_unlinked: Bool) -> Holding {
  descriptor = if lock.kind is :process_owned { none } else { some(under) }
  Holding { role, descriptor, lock, is_unlinked }
}

// How things stand after one step. `outcome` is what a newcomer would find at that point.
pub data Frame { was_refused: Bool, holdings: Set<Holding>, outcome: Outcome }

// All that's compared between the model and the real processes. It has a frame for each step.
pub data Trace { frames: List<Frame>, outcome: Outcome }
