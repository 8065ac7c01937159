// The C side of kernel.stet. Each function makes one system call, or close to it, and keeps nothing.
// cc:
#include "stet.h"
#include <errno.h>
#include <fcntl.h>
#include <poll.h>
#include <signal.h>
#include <string.h>
#include <sys/file.h>
#include <sys/stat.h>
#include <sys/syscall.h>
#include <unistd.h>

static StetOutcome failed(const char *call) { return stet_fail("%s: %s", call, strerror(errno)); }

static StetOutcome kernel_open(Text name, StetOutcome ok(int64_t result)) {
  int fd = open(name.data, O_RDWR | O_CREAT, 0600);
  return fd < 0 ? failed("open") : ok(fd);
}

static StetOutcome kernel_duplicate(int64_t fd, StetOutcome ok(int64_t result)) {
  int copy = dup(fd);
  return copy < 0 ? failed("dup") : ok(copy);
}

static StetOutcome kernel_close(int64_t fd, StetOutcome ok(void)) {
  return close(fd) < 0 ? failed("close") : ok();
}

static StetOutcome kernel_unlink(Text name, StetOutcome ok(void)) {
  return unlink(name.data) < 0 ? failed("unlink") : ok();
}

static StetOutcome kernel_is_unlinked(int64_t fd, StetOutcome ok(bool result)) {
  struct stat status;
  return fstat(fd, &status) < 0 ? failed("fstat") : ok(status.st_nlink == 0);
}

// `type` is F_RDLCK, F_WRLCK or F_UNLCK.
static int set_lock(int fd, Kind kind, short type) {
  if (kind == Kind_whole_file) {
    return flock(fd, LOCK_NB | (type == F_RDLCK ? LOCK_SH : type == F_WRLCK ? LOCK_EX : LOCK_UN));
  }

  // A length of 0 covers the whole file.
  struct flock range = {.l_type = type, .l_whence = SEEK_SET, .l_start = 0, .l_len = 0};
  return fcntl(fd, kind == Kind_process_owned ? F_SETLK : F_OFD_SETLK, &range);
}

static StetOutcome kernel_try_lock(int64_t fd, Lock lock, StetOutcome ok(bool result)) {
  if (set_lock(fd, lock.kind_, lock.mode == Mode_shared ? F_RDLCK : F_WRLCK) == 0) return ok(true);
  return errno == EAGAIN || errno == EACCES ? ok(false) : failed("lock");
}

static StetOutcome kernel_unlock(int64_t fd, Kind kind, StetOutcome ok(void)) {
  return set_lock(fd, kind, F_UNLCK) < 0 ? failed("unlock") : ok();
}

static StetOutcome kernel_fork_helper(int64_t input_fd, StetOutcome ok(int64_t result)) {
  pid_t pid = fork();
  if (pid != 0) return pid < 0 ? failed("fork") : ok(pid);

  // The runtime's other threads weren't copied, so the child has to start the program afresh.
  sigset_t none;
  sigemptyset(&none);
  if (sigprocmask(SIG_SETMASK, &none, NULL) == 0 && dup2(input_fd, STDIN_FILENO) >= 0) {
    execl("/proc/self/exe", "/proc/self/exe", "helper", (char *)NULL);
  }

  _exit(127);
}

static StetOutcome kernel_watch(int64_t pid, StetOutcome ok(int64_t result)) {
  long pidfd = syscall(SYS_pidfd_open, (pid_t)pid, 0);
  return pidfd < 0 ? failed("pidfd_open") : ok(pidfd);
}

static StetOutcome kernel_await_exit(int64_t pidfd, StetOutcome ok(void)) {
  struct pollfd watched = {.fd = pidfd, .events = POLLIN};
  while (poll(&watched, 1, -1) < 0) {
    if (errno != EINTR) return failed("poll");
  }

  return ok();
}
