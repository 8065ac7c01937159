// Preloaded by the scripts here, to make flock misbehave in the way that ODD_FLOCK names.
#include <errno.h>
#include <fcntl.h>
#include <signal.h>
#include <stdio.h>
#include <stdlib.h>
#include <string.h>
#include <sys/file.h>
#include <sys/prctl.h>
#include <sys/syscall.h>
#include <unistd.h>

// The fifth call is the newcomer's last try in a scene of four steps. It first forks a child that
// holds a lock and reads no requests, and goes on once the file with that child's ID is removed.
static int linger(int fd, int operation) {
  static int calls;
  if (++calls == 5) {
    prctl(PR_SET_DUMPABLE, 1);  // So that the child can be traced without root.
    pid_t child = fork();
    if (child == 0) {
      syscall(SYS_flock, open("app.lock", O_RDWR), LOCK_SH);
      sleep(60);
      _exit(1);
    }

    char name[32];
    sprintf(name, "lingering.%d", child);
    close(open(name, O_WRONLY | O_CREAT, 0600));
    while (access(name, F_OK) == 0) usleep(1000);
  }

  return syscall(SYS_flock, fd, operation);
}

int flock(int fd, int operation) {
  const char *oddity = getenv("ODD_FLOCK");
  if (strcmp(oddity, "pretend") == 0) return 0;
  if (strcmp(oddity, "fail") == 0) return errno = ENOLCK, -1;
  if (strcmp(oddity, "die") == 0) return kill(0, SIGKILL);  // The helpers have their own group.
  if (strcmp(oddity, "linger") == 0) return linger(fd, operation);

  // Hang with the lock held, after leaving a child that's in a session of its own.
  syscall(SYS_flock, fd, operation);
  if (fork() == 0) {
    setsid();
    close(open("hanging", O_WRONLY | O_CREAT, 0600));
  }

  sleep(60);
  _exit(1);
}
