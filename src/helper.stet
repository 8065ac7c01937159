// A helper is one real process in a scene. It reads a request on each line of its input, makes the
// system call, and replies with a line. It knows nothing of the model.
import io
import json { Json }
import system
import ./kernel { Kernel }
import ./scene { Kind, Lock, Mode, file_name }

pub type Request =
  | open
  | duplicate(fd: Int)
  | close(fd: Int)
  | unlink
  | lock(fd: Int, lock: Lock)
  | unlock(fd: Int, kind: Kind)
  | inspect(fd: Int)
  | fork(input_fd: Int)
  | watch(pid: Int)
  | await_exit(pidfd: Int)
  | exit

pub type Reply =
  | done
  | refused
  | number(Int)  // A descriptor or a process ID.
  | inspected(locks: List<Lock>, is_unlinked: Bool)
  | failed(Text)

pub Request is Json
pub Reply is Json

// Serves until it's asked to exit or its input ends. It leaves its descriptors for the kernel to
// close, as a careless program would.
pub fn serve() {
  while io.read_stdin_line(system.no_limit) is some(line) {
    request = json.decode<Request>(line)
    reply = carry_out(request) catch e { Reply.failed("{e}") }
    io.write_stdout("{json.encode(reply)}\n")
    if request is :exit { return }
  }
}

fn carry_out(request: Request) -> Reply {
  match request {
    :open => return :number(Kernel.open(file_name))
    :duplicate(fd) => return :number(Kernel.duplicate(fd))
    :close(fd) => Kernel.close(fd)
    :unlink => Kernel.unlink(file_name)
    :lock(fd, lock) => if not Kernel.try_lock(fd, lock) { return :refused }
    :unlock(fd, kind) => Kernel.unlock(fd, kind)
    :inspect(fd) => {
      locks = listed_locks(io.read_text("/proc/self/fdinfo/{fd}"))
      return :inspected(locks, Kernel.is_unlinked(fd))
    }
    :fork(input_fd) => return :number(Kernel.fork_helper(input_fd))
    :watch(pid) => return :number(Kernel.watch(pid))
    :await_exit(pidfd) => Kernel.await_exit(pidfd)
    :exit => {}
  }

  :done
}

data UnknownLock { line: Text }

UnknownLock is Shown {
  fn text(self) -> Text { "the kernel lists an unknown lock: {@line}" }
}

// Reads lines such as "lock: 1: FLOCK ADVISORY WRITE 359 00:13:11691 0 EOF".
fn listed_locks(fdinfo: Str) -> List<Lock> {
  var locks = List<Lock>()
  for line in fdinfo.lines() {
    if line.starts_with("lock:") { locks.push(parse_lock(line) else fail UnknownLock { line }) }
  }

  locks
}

fn parse_lock(line: Str) -> Lock? {
  [_, _, kind, _, mode, ..] = line.words().list() else return none
  Lock { kind: try listed_kind(kind), mode: try listed_mode(mode) }
}

table listed_kind(word: Str) -> Kind? {
  "FLOCK"  => :whole_file
  "POSIX"  => :process_owned
  "OFDLCK" => :open_file
  else     => none
}

table listed_mode(word: Str) -> Mode? {
  "READ"  => :shared
  "WRITE" => :exclusive
  else    => none
}
