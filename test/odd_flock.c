// Preloaded by mishaps.py, to make flock misbehave in the way that ODD_FLOCK names.
#include <errno.h>
#include <fcntl.h>
#include <stdlib.h>
#include <string.h>
#include <sys/syscall.h>
#include <unistd.h>

int flock(int fd, int operation) {
  const char *oddity = getenv("ODD_FLOCK");
  if (strcmp(oddity, "pretend") == 0) return 0;
  if (strcmp(oddity, "fail") == 0) return errno = ENOLCK, -1;

  // Hang with the lock held, after leaving a child that's in a session of its own.
  syscall(SYS_flock, fd, operation);
  if (fork() == 0) {
    setsid();
    close(open("hanging", O_WRONLY | O_CREAT, 0600));
  }

  sleep(60);
  _exit(1);
}
