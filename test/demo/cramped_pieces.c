// The demo, on a disk that's full after $ROOM bytes and is cleared as soon as a write has failed,
// for failed_writes.sh. It exits with 99 if the demo touches a name after that.
#define _GNU_SOURCE
#define _FILE_OFFSET_BITS 64
#include <signal.h>
#include <stdio.h>
#include <stdlib.h>
#include <sys/resource.h>
#include <sys/stat.h>
#include <unistd.h>

static struct rlimit usual_limit;
static volatile sig_atomic_t has_failed;

static void clear_disk(int signal_number) {
  (void)signal_number;
  has_failed = 1;
  setrlimit(RLIMIT_FSIZE, &usual_limit);
}

__attribute__((constructor)) static void fill_disk(void) {
  getrlimit(RLIMIT_FSIZE, &usual_limit);
  setrlimit(RLIMIT_FSIZE, &(struct rlimit){atoll(getenv("ROOM")), usual_limit.rlim_max});
}

static const char *touch(const char *path) {
  if (has_failed) _exit(99);
  return path;
}

// The demo ignores SIGXFSZ, which here has to clear the disk.
#undef SIG_IGN
#define SIG_IGN clear_disk
#define fopen(path, mode) fopen(touch(path), mode)
#define stat(path, status) stat(touch(path), status)
#include "../../hosts/c/pieces.c"
