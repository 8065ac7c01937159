// Common mistaken beliefs. Each changes one rule of the model, so that the model can work out what
// a student who held it would predict.

// Where several beliefs explain an answer equally well, the tutor names the earliest first. Each is
// also a topic. Students' records have the topics' names, in this order, so neither may change.
pub table Belief              | topic: Str {
  other_close_is_harmless     | "stray-close"
  dies_with_its_taker         | "forgotten-child"
  guards_the_name             | "unlink"
  first_close_releases        | "first-close"
  any_close_releases          | "any-close"
  child_inherits_process_lock | "inheritance"
  only_taker_unlocks          | "child-unlock"
  any_descriptor_unlocks      | "other-unlock"
  exit_leaves_stale_lock      | "exit"
  all_kinds_conflict          | "flock-apart"
  kinds_never_conflict        | "fcntl-kinds"
  shared_keeps_all_out        | "shared"
  locks_nest                  | "nesting"
  refused_upgrade_keeps_lock  | "upgrade"
}

pub fn Belief.of_topic(name: Str) -> Belief? {
  Belief.all.first_where(belief => belief.topic == name)
}

// Completes "You may believe that …". It has to say what the model does with the belief.
pub fn Belief.statement(self) -> Str {
  match self {
    :other_close_is_harmless => """
      a process-owned lock lasts until the descriptor that took it is closed
      """
    :dies_with_its_taker => "a lock always ends when the process that took it exits"
    :guards_the_name => """
      locks go by the file's name, so a new file with that name counts as the same file
      """
    :first_close_releases => "a lock always ends when the descriptor that took it is closed"
    :any_close_releases => """
      closing any descriptor for a file drops every kind of lock that the process took on it
      """
    :child_inherits_process_lock => """
      a child inherits its own copy of each of its parent's process-owned locks
      """
    :only_taker_unlocks => "only the process that took a lock can unlock it"
    :any_descriptor_unlocks => """
      unlocking any descriptor for a file drops every lock of that kind that the process took on it
      """
    :exit_leaves_stale_lock => "a process that exits without unlocking leaves its lock behind"
    :all_kinds_conflict => """
      locks of different kinds get in each other's way, just as locks of one kind do
      """
    :kinds_never_conflict => "locks of different kinds never get in each other's way"
    :shared_keeps_all_out => "a shared lock keeps out other shared locks"
    :locks_nest => "a lock that's taken twice has to be unlocked twice"
    :refused_upgrade_keeps_lock => """
      a process that's refused an exclusive lock always keeps its shared one
      """
  }
}

// The true rule that the belief gets wrong.
pub fn Belief.correction(self) -> Str {
  match self {
    :other_close_is_harmless => """
      A process loses its process-owned lock as soon as it closes any descriptor for that file,
      even one that never locked anything.
      """
    :dies_with_its_taker => """
      Whole-file and open-file locks belong to the open file, which a parent and its child share.
      Whichever of them took the lock, the other's descriptor keeps it alive.
      """
    :guards_the_name => """
      A lock is on the file, and not on its name. After an unlink, the next open creates a new
      file, which none of the old locks cover.
      """
    :first_close_releases => """
      Closing releases a whole-file or open-file lock only once every duplicated or inherited copy
      of its descriptor has been closed too.
      """
    :any_close_releases => """
      Only a process-owned lock is dropped by just any close. The other two kinds last while any
      descriptor still shares the open that was locked.
      """
    :child_inherits_process_lock => """
      A child inherits descriptors, but never a process-owned lock. That stays with the parent,
      and ends when the parent lets go.
      """
    :only_taker_unlocks => """
      A parent and its child share one open file, so either can unlock its whole-file or open-file
      lock, and that releases it for both.
      """
    :any_descriptor_unlocks => """
      Each open makes a separate open file, and unlocking one leaves another's whole-file or
      open-file lock in place, even within one process.
      """
    :exit_leaves_stale_lock => """
      Exiting closes all of a process's descriptors, which releases locks just as closing them by
      hand would. The file may stay, but it isn't the lock.
      """
    :all_kinds_conflict => """
      Whole-file locks are kept apart from the two kinds that fcntl takes. A program that uses
      flock and one that uses fcntl never see each other.
      """
    :kinds_never_conflict => """
      Process-owned and open-file locks conflict with each other, even within one process. Only
      whole-file locks are kept apart.
      """
    :shared_keeps_all_out => """
      Any number of shared locks can be held at once. Two locks only conflict if at least one of
      them is exclusive.
      """
    :locks_nest => """
      Locks aren't counted. Locking again only sets the mode of the lock that's already held, and
      one unlock releases it.
      """
    :refused_upgrade_keeps_lock => """
      To change a lock's mode, flock first gives up the old lock, so a refusal leaves nothing. The
      two fcntl kinds do keep the old lock.
      """
  }
}
