// The demo, on a system that misinforms it about files, for holes.sh. $FAULT says how.
#define _GNU_SOURCE
#define _FILE_OFFSET_BITS 64
#include <errno.h>
#include <stdbool.h>
#include <stdlib.h>
#include <string.h>
#include <sys/stat.h>
#include <unistd.h>

static bool has_fault(const char *name) { return strcmp(getenv("FAULT"), name) == 0; }

static int odd_fstat(int fd, struct stat *status) {
  int result = fstat(fd, status);
  if (has_fault("larger_size")) status->st_size += 100000;
  if (has_fault("smaller_size")) status->st_size /= 2;
  return result;
}

static off_t odd_lseek(int fd, off_t offset, int whence) {
  if (whence == SEEK_HOLE || whence == SEEK_DATA) {
    if (has_fault("refused") || (has_fault("half_refused") && whence == SEEK_DATA)) {
      errno = EINVAL;
      return -1;
    }
    if (has_fault("ignored")) return lseek(fd, 0, SEEK_CUR);
  }
  return lseek(fd, offset, whence);
}

#define fstat odd_fstat
#define lseek odd_lseek
#include "../../hosts/c/pieces.c"
