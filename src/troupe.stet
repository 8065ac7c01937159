// The helper processes of one scene, and the pipes to them.
//
// The tutor starts only the launcher, which never opens the scene's file. Every other helper is
// forked by the launcher or by another helper, so that all are in one tree and can be ended
// together. Each inherits all of the request pipes and listens to its own. They share one pipe for
// replies, since only one is asked at a time.
import exec
import json
import net
import streams
import system
import tasks
import ./helper { Reply, Request }
import ./scene { Role }

// This is far longer than a helper needs. It only keeps a dead or stuck one from hanging the tutor.
const patience = 10s
const first_request_fd = 3

pub type Member = launcher | newcomer | actor(Role)

pub data Mishap { message: Text }

pub Mishap is Shown {
  fn text(self) -> Text { @message }
}

pub type Troupe {
  launcher: exec.Child,
  requests: List<net.Conn>,  // In order of `Member.seat`.
  replies: net.Conn,
  lines: streams.LineReader,
}

const seat_count = 2 + Role.all.size

fn Member.seat(self) -> Int {
  match self {
    :launcher => 0
    :newcomer => 1
    :actor(role) => 2 + Int(role)
  }
}

// Lends `work` a new troupe that runs in `folder`. However the work ends, every helper is then
// killed, and this only succeeds if they were all seen to be gone.
pub fn with_troupe<T: Owned>(folder: Path, work: fn(edit Troupe) -> T fails Mishap) -> T {
  claim after Troupe.start(_) returned _ { dismiss called }
  claim if succeeds { dismiss returned _ }

  // What's stopped is the process that was started, as a whole tree.
  claim before exec.start(_, options) { options.group is :tree(_) }
  claim after exec.start returned :started(launcher) { exec.stop(launcher) called }

  var troupe = Troupe.start(folder)
  answer = work(edit troupe) catch e {
    dismiss(edit troupe)
    fail e
  }

  dismiss(edit troupe)
  answer
}

fn Troupe.start(folder: Path) -> Troupe {
  var read_ends = List<net.Conn>(), requests = List<net.Conn>()
  for _ in 0..seat_count {
    (read_end, write_end) = pipe()
    read_ends.push(read_end)
    requests.push(write_end)
  }

  // With `output: :pipe`, waiting for the launcher could close `replies` before `dismiss` reads it.
  (replies, helpers_output) = pipe()
  options = exec.Start {
    input: :conn(read_ends[Member.launcher.seat()].id()),
    output: :conn(helpers_output.id()),
    error: :inherit,
    extra_fds: read_ends.map(read_end => read_end.id()),
    first_extra_fd: first_request_fd,
    folder,
    group: :tree(0s),  // This tracks orphans too, and kills them even if the tutor is killed.
    input_permit: exec.any_input(),
  }

  launcher = match exec.start("/proc/self/exe helper", options) {
    :started(child) => child
    :not_runnable => fail Mishap { message: "the tutor can't run a copy of itself" }
    :failed(cause) => fail Mishap { message: "couldn't start a helper: {cause}" }
  }

  Troupe { launcher, requests, replies, lines: streams.LineReader.new(system.no_limit) }
}

// Returns the read end and the write end.
fn pipe() -> (net.Conn, net.Conn) {
  :ok(read_end, write_end) = Exec.pipe() else fail Mishap { message: "couldn't make a pipe" }
  (read_end, write_end)
}

// Kills the helpers, and waits until they're gone. The tree's end doesn't show that: its tracker
// gives up on a process that's slow to die, and may itself have been killed.
fn dismiss(edit troupe: Troupe) {
  claim exec.stop(troupe.launcher, :kill) called
  claim if succeeds {
    (last exec.stop(_, _, _) returned stopped and stopped is not :timed_out)
      or (last exec.wait_for_end(_) returned waited and waited is not :timed_out)
  }

  // No helper is left. Each has the reply pipe open for as long as it lives, so that has to have
  // been read to its end.
  claim if succeeds { last net.Conn.next(troupe.replies) returned none }

  _ = exec.stop(troupe.launcher, :kill, 0s)
  troupe.requests.clear()  // A helper that the kill missed exits when its input ends.
  as_cleanup(() => tasks.limit_waits(patience, () => {
    if exec.wait_for_end(troupe.launcher) is :timed_out { fail still_running() }
    while (troupe.replies.next() catch _ { fail still_running() }) is not none {}
  }))
}

fn still_running() -> Mishap {
  Mishap { message: "the helpers were killed, but haven't ended" }
}

// Returns the child's process ID.
pub fn Troupe.fork(edit self, parent: Member, child: Member) -> Int {
  @ask_for_number(parent, :fork(first_request_fd + child.seat()))
}

// Has the helper exit, and waits until the kernel has closed its descriptors. Its reply comes too
// soon to show that, and its parent may be gone, so the launcher watches it.
pub fn Troupe.exit(edit self, member: Member, pid: Int) {
  pidfd = @ask_for_number(:launcher, :watch(pid))
  @tell(member, :exit)
  @tell(:launcher, :await_exit(pidfd))
}

pub fn Troupe.tell(edit self, member: Member, request: Request) {
  reply = @ask(member, request)
  if reply is not :done { fail unexpected(reply) }
}

pub fn Troupe.ask_for_number(edit self, member: Member, request: Request) -> Int {
  reply = @ask(member, request)
  :number(number) = reply else fail unexpected(reply)
  number
}

pub fn Troupe.ask(edit self, member: Member, request: Request) -> Reply {
  has_reply = tasks.limit_waits(patience, () => {
    @requests[member.seat()].add("{json.encode(request)}\n")
    @replies.next_line(edit @lines)
  }) catch e {
    fail Mishap { message: "a helper didn't reply: {e}" }
  }

  if not has_reply { fail Mishap { message: "the helpers ended too soon" } }
  json.decode<Reply>(@lines.line()) catch e {
    fail Mishap { message: "a helper's reply can't be read: {e}" }
  }
}

// The failure for a reply that isn't the one that its request should get.
pub fn unexpected(reply: Reply) -> Mishap {
  if reply is :failed(message) { return Mishap { message } }
  Mishap { message: "a helper gave the wrong kind of reply: {reply}" }
}
