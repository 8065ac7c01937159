// The system calls that a helper makes. They're in C (kernel.c), since std has no process-owned
// locks, and no way to fork with bare descriptors. The library is trusted so that it runs in the
// helper's own process, which is the one that has to own the locks.
import glue
import ./scene { Kind, Lock }

pub port Kernel {
  // Opens the file to read and write, creating it if it's missing. Children inherit the descriptor.
  open(name: Str) -> Int fails glue.LibraryError
    require not name.has(0)

  duplicate(fd: Int) -> Int fails glue.LibraryError
  close(fd: Int) fails glue.LibraryError

  unlink(name: Str) fails glue.LibraryError
    require not name.has(0)

  is_unlinked(fd: Int) -> Bool fails glue.LibraryError

  // Locks all of the file without waiting. Returns false if another lock is in the way.
  try_lock(fd: Int, lock: Lock) -> Bool fails glue.LibraryError
  unlock(fd: Int, kind: Kind) fails glue.LibraryError

  // Forks, and has the child run this program's `helper` command with `input_fd` as its standard
  // input. Returns the child's process ID.
  fork_helper(input_fd: Int) -> Int fails glue.LibraryError

  // Returns a pidfd for `await_exit`. The process needn't be this one's child.
  watch(pid: Int) -> Int fails glue.LibraryError

  // Blocks until the process has exited, by when the kernel has closed all of its descriptors.
  await_exit(pidfd: Int) fails glue.LibraryError
}
