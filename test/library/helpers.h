// What the C tests of the built library share.
#pragma once
#include <stdio.h>
#include <stdlib.h>
#include "chunker.h"

enum { KIB = 1024, MIB = 1024 * KIB };

static inline void expect(bool is_true, const char *what) {
  if (is_true) return;
  fprintf(stderr, "FAILED: %s\n", what);
  exit(1);
}

static inline chunker_Chunker new_chunker(chunker_Settings settings) {
  chunker_ChunkerOrSettingsProblem made = chunker_Chunker_new(&settings);
  expect(made.kind == chunker_ChunkerOrSettingsProblem_ok, "the settings are accepted");
  return made.ok;
}

static inline void push(chunker_Chunker *chunker, const void *bytes, size_t size) {
  chunker_NothingOrPushProblem pushed = chunker_Chunker_push(chunker, (chunker_Bytes){bytes, size});
  expect(pushed.kind == chunker_NothingOrPushProblem_ok, "a push is accepted");
}

// How many pieces were collected, and their total size.
typedef struct { int64_t count, size; } Collected;

static inline Collected collect(chunker_Chunker *chunker) {
  Collected collected = {0, 0};
  chunker_PieceOrNone next;
  while ((next = chunker_Chunker_next(chunker)).is_some) {
    collected.count++;
    collected.size += next.value.size;
  }
  return collected;
}
