// The demo, with the command $CHANGE run just before its read or seek number $MOMENT in the file f,
// for changes_while_reading.sh. It exits with 99 if it reaches that file's end sooner.
#define _GNU_SOURCE
#define _FILE_OFFSET_BITS 64
#include <stdbool.h>
#include <stdio.h>
#include <stdlib.h>
#include <string.h>
#include <unistd.h>

static bool is_in_f;
static int moment;

static const char *note_name(const char *path) {
  if (is_in_f && moment < atoi(getenv("MOMENT"))) _exit(99);
  is_in_f = strcmp(path, "f") == 0;
  return path;
}

static FILE *meddle(FILE *file) {
  if (is_in_f && !feof(file) && ++moment == atoi(getenv("MOMENT")) && system(getenv("CHANGE")) != 0) abort();
  return file;
}

#define fopen(path, mode) fopen(note_name(path), mode)
#define fread(bytes, size, count, file) fread(bytes, size, count, meddle(file))
#define fseeko(file, offset, whence) fseeko(meddle(file), offset, whence)
#include "../../hosts/c/pieces.c"
