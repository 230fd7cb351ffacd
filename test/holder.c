// A process to inspect. It holds what its arguments say, prints "ready", and waits for its standard
// input to close. Each action is a word followed by a path. Each byte of input is a command, which
// is answered by a line.
#define _GNU_SOURCE
#include <dlfcn.h>
#include <fcntl.h>
#include <poll.h>
#include <pthread.h>
#include <stdio.h>
#include <string.h>
#include <sys/mman.h>
#include <sys/shm.h>
#include <unistd.h>

static int map(int fd, int protection) {
  return mmap(NULL, 4096, protection, MAP_SHARED, fd, 0) != MAP_FAILED && close(fd) == 0;
}

// Shared memory of each kind that /proc presents as a deleted file.
static int hold_memory(const char *name) {
  int fd = memfd_create(name, 0);
  int segment = shmget(IPC_PRIVATE, 4096, 0600);
  return write(fd, "data", 4) == 4
    && mmap(NULL, 4096, PROT_READ | PROT_EXEC, MAP_PRIVATE, fd, 0) != MAP_FAILED
    && mmap(NULL, 4096, PROT_READ | PROT_EXEC, MAP_SHARED | MAP_ANONYMOUS, -1, 0) != MAP_FAILED
    && shmat(segment, NULL, 0) != (void *)-1
    && shmctl(segment, IPC_RMID, NULL) == 0;
}

// Generated code, in a file that never has a name.
static int hold_unnamed(const char *folder) {
  int fd = open(folder, O_TMPFILE | O_RDWR, 0600);
  return write(fd, "code", 4) == 4
    && mmap(NULL, 4096, PROT_READ | PROT_EXEC, MAP_PRIVATE, fd, 0) != MAP_FAILED;
}

// Generated code, in a shared file that's made well after the process started.
static int generate(const char *path) {
  usleep(50000);
  int fd = open(path, O_CREAT | O_RDWR, 0600);
  if (ftruncate(fd, 4096) != 0) return 0;
  char *code = mmap(NULL, 4096, PROT_READ | PROT_WRITE | PROT_EXEC, MAP_SHARED, fd, 0);
  return code != MAP_FAILED && strcpy(code, "code");
}

// Opens and closes up to 20 descriptors every 10 ms, as a busy worker does.
static void *churn(void *path) {
  for (int count = 1;; count = count % 20 + 1) {
    int fds[20];
    for (int at = 0; at < count; at++) fds[at] = open(path, O_RDONLY);
    usleep(5000);
    for (int at = 0; at < count; at++) close(fds[at]);
    usleep(5000);
  }
}

static int hold(const char *action, const char *path) {
  if (strcmp(action, "load") == 0) return dlopen(path, RTLD_NOW) != NULL;
  if (strcmp(action, "open") == 0) return open(path, O_RDONLY) >= 0;
  if (strcmp(action, "map") == 0) return map(open(path, O_RDONLY), PROT_READ);
  if (strcmp(action, "jit") == 0) return map(open(path, O_RDONLY), PROT_READ | PROT_EXEC);
  if (strcmp(action, "generate") == 0) return generate(path);
  if (strcmp(action, "unnamed") == 0) return hold_unnamed(path);
  if (strcmp(action, "memory") == 0) return hold_memory(path);
  if (strcmp(action, "churn") == 0) return !pthread_create(&(pthread_t){0}, NULL, churn, (void *)path);
  return 0;
}

// Prints the caller's id, and waits for the input to close without taking any commands from it.
static void *idle(void *unused) {
  dprintf(1, "%d\n", gettid());
  poll(&(struct pollfd){.fd = 0}, 1, -1);
  _exit(0);
}

int main(int count, char **arguments) {
  for (int at = 1; at + 1 < count; at += 2) {
    if (!hold(arguments[at], arguments[at + 1])) {
      perror(arguments[at + 1]);
      return 1;
    }
  }

  puts("ready");
  fflush(stdout);
  for (int command; (command = getchar()) != EOF;) {
    if (command == 'f' && fork() == 0) idle(NULL);
    if (command == 't') pthread_create(&(pthread_t){0}, NULL, idle, NULL);
    if (command == 'e') execv(arguments[0], arguments);
    if (command == 's' && fork() == 0) {
      dprintf(1, "%d ", getpid());  // The new program ends the line.
      _exit(execv(arguments[0], arguments));
    }
  }
}
