// Pushes long streams through the built library, checks the pieces, and prints how fast it went.
#define _POSIX_C_SOURCE 200809L
#include <stdio.h>
#include <stdlib.h>
#include <string.h>
#include <time.h>
#include "helpers.h"

enum { PATTERN_SIZE = 32 * MIB };
#define GIB ((int64_t)1024 * MIB)

// A stream repeats this pattern. It's stored twice, so that a piece or a push can cross its end.
static uint8_t pattern[2 * PATTERN_SIZE];

typedef struct {
  const char *name;
  uint8_t (*byte_at)(uint64_t offset);
  int64_t size;
  int64_t file_size;
  // The hash of the cuts that version 1 made. See tests/known_cuts.tests before you change one.
  uint64_t known_hash;
} Stream;

static uint64_t mix(uint64_t n) {
  n = (n ^ n >> 31) * 0x9e3779b97f4a7c15;
  n = (n ^ n >> 29) * 0xbf58476d1ce4e5b9;
  return n ^ n >> 32;
}

static uint8_t noise(uint64_t offset) { return (uint8_t)mix(offset); }
static uint8_t zero(uint64_t offset) { (void)offset; return 0; }
static uint8_t sparse(uint64_t offset) { return mix(offset / 10000) % 2 ? noise(offset) : 0; }
static uint8_t short_runs(uint64_t offset) { return offset % 16000 == 0; }

static int64_t min(int64_t a, int64_t b) { return a < b ? a : b; }

static void check_piece(const chunker_Chunker *chunker, chunker_Piece piece) {
  const uint8_t *original = pattern + piece.offset % PATTERN_SIZE;
  if (piece.kind == chunker_Kind_data) {
    chunker_Bytes bytes = chunker_Chunker_piece_bytes(chunker);
    expect(piece.size >= 1 && piece.size <= chunker_default_settings().max_size, "a data piece fits");
    expect((int64_t)bytes.size == piece.size && !memcmp(bytes.data, original, bytes.size), "a piece has the input's bytes");
  } else {
    size_t size = (size_t)min(piece.size, PATTERN_SIZE);
    expect(original[0] == 0 && !memcmp(original, original + 1, size - 1), "a run of zeros is all zeros");
  }
}

static void restart(chunker_Chunker *chunker) {
  chunker_U8Array42 checkpoint = chunker_Chunker_checkpoint(chunker);
  chunker_drop_Chunker(chunker);
  chunker_ChunkerOrCheckpointProblem made = chunker_Chunker_resume((chunker_Bytes){checkpoint.data, sizeof checkpoint.data});
  expect(made.kind == chunker_ChunkerOrCheckpointProblem_ok, "a checkpoint is accepted");
  *chunker = made.ok;
}

// Returns a hash of all the cuts. A thorough run also checks each piece, and is interrupted often.
static uint64_t run(Stream stream, int64_t push_size, bool is_thorough) {
  chunker_Chunker chunker = new_chunker(chunker_default_settings());
  uint64_t hash = 0;
  int64_t covered = 0, interruption = 50 * MIB, offset;
  do {
    offset = chunker_Chunker_push_offset(&chunker);
    int64_t size = min(min(push_size, stream.size - offset), stream.file_size - offset % stream.file_size);
    if (offset % stream.file_size == 0) chunker_Chunker_begin_file(&chunker);
    push(&chunker, pattern + offset % PATTERN_SIZE, (size_t)size);
    if (offset == stream.size) chunker_Chunker_finish(&chunker);

    chunker_PieceOrNone next;
    while ((next = chunker_Chunker_next(&chunker)).is_some) {
      expect(next.value.offset == covered, "each piece follows the last");
      if (is_thorough) check_piece(&chunker, next.value);
      covered += next.value.size;
      hash = mix(hash + 2 * (uint64_t)covered + next.value.kind);
    }

    if (is_thorough && offset >= interruption) {
      restart(&chunker);
      interruption += 50 * MIB;
    }
  } while (offset < stream.size);

  expect(covered == stream.size, "the pieces cover the stream");
  chunker_drop_Chunker(&chunker);
  return hash;
}

int main(void) {
  // The first two go past 4 GiB, where a 32-bit offset or length would wrap.
  Stream streams[] = {
    {"one large file", noise, 5 * GIB, INT64_MAX, 0x87f363a0aeef51d9},
    {"only zeros", zero, 5 * GIB, INT64_MAX, 0x6a4d85df4ed2f950},
    {"500-byte files", noise, GIB, 500, 0x818f279f9a3620ac},
    {"sparse 3 MB files", sparse, GIB, 3000000, 0x667235f1dc15c015},
    {"short zero runs", short_runs, GIB, INT64_MAX, 0xeeb344e88eab0132},
  };

  for (size_t i = 0; i < sizeof streams / sizeof *streams; i++) {
    Stream stream = streams[i];
    for (size_t at = 0; at < PATTERN_SIZE; at++) pattern[at] = pattern[at + PATTERN_SIZE] = stream.byte_at(at);

    clock_t start = clock();
    uint64_t hash = run(stream, 128 * KIB, false);
    double seconds = (double)(clock() - start) / CLOCKS_PER_SEC;
    printf("%-18s %5.2f GB/s  %016llx\n", stream.name, (double)stream.size / seconds / 1e9, (unsigned long long)hash);
    expect(hash == stream.known_hash, "the cuts are the known ones");
    expect(run(stream, 4093, true) == hash, "other pushes, with interruptions, give the same cuts");
  }
}
