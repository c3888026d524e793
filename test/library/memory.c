// Counts the memory that the built library asks for, and compares it with README.md's limit.
#include <stddef.h>
#include <stdio.h>
#include <stdlib.h>
#include <string.h>
#include "chunker.h"

enum { KIB = 1024, MIB = 1024 * KIB, LARGEST_PUSH = 8 * MIB };

// Each block begins with its size.
typedef union { size_t size; max_align_t alignment; } Header;

static size_t held, most_held;

// Everything is run both with and without calls of `end_file`.
static bool says_files_end;

static void expect(bool is_true, const char *what) {
  if (is_true) return;
  fprintf(stderr, "FAILED: %s\n", what);
  exit(1);
}

static void *resize(void *block, size_t size) {
  Header *header = block ? (Header *)block - 1 : NULL;
  held += size - (header ? header->size : 0);
  if (held > most_held) most_held = held;
  header = realloc(header, sizeof *header + size);
  expect(header != NULL, "there's memory for the test");
  header->size = size;
  return header + 1;
}

static void *allocate(size_t size) { return resize(NULL, size); }
static void *allocate_zeros(size_t size) { return memset(allocate(size), 0, size); }

static void release(void *block) {
  if (!block) return;
  Header *header = (Header *)block - 1;
  held -= header->size;
  free(header);
}

typedef struct {
  const char *name;
  const uint8_t *bytes;  // The stream repeats these LARGEST_PUSH bytes.
  size_t size, push_size;
  size_t file_size;  // A multiple of push_size.
  chunker_Settings settings;
} Backup;

static void run(Backup backup) {
  most_held = 0;
  chunker_ChunkerOrSettingsProblem made = chunker_Chunker_new(&backup.settings);
  expect(made.kind == chunker_ChunkerOrSettingsProblem_ok, "the settings are accepted");
  chunker_Chunker *chunker = &made.ok;

  for (size_t offset = 0; offset < backup.size; offset += backup.push_size) {
    if (offset % backup.file_size == 0) chunker_Chunker_begin_file(chunker);
    chunker_Bytes bytes = {backup.bytes + offset % LARGEST_PUSH, backup.push_size};
    expect(chunker_Chunker_push(chunker, bytes).kind == chunker_NothingOrPushProblem_ok, "a push is accepted");
    if (says_files_end && (offset + backup.push_size) % backup.file_size == 0) chunker_Chunker_end_file(chunker);
    while (chunker_Chunker_next(chunker).is_some) {}
  }

  chunker_Chunker_finish(chunker);
  while (chunker_Chunker_next(chunker).is_some) {}
  chunker_drop_Chunker(chunker);

  size_t kept_bytes = 2 * ((size_t)backup.settings.max_size + backup.settings.min_zero_run) + backup.push_size;
  size_t kept_files = kept_bytes / backup.file_size + 1;
  size_t limit = 2 * (kept_bytes + 8 * kept_files);  // A list grows by doubling.
  printf("%-18s %6zu KiB, of at most %zu\n", backup.name, most_held / KIB, limit / KIB);
  expect(most_held >= backup.push_size, "the library's memory is being counted");
  expect(most_held <= limit, "the memory is within the limit");
  expect(held == 0, "dropping the chunker frees all of it");
}

// Returns the total size of the pieces that were ready.
static int64_t collect(chunker_Chunker *chunker) {
  int64_t size = 0;
  chunker_PieceOrNone next;
  while ((next = chunker_Chunker_next(chunker)).is_some) size += next.value.size;
  return size;
}

// Gives `count` holes or unchanged files of one length, with a byte after every other one if asked.
// Returns the most memory that was held.
static size_t run_unread(bool is_hole, int64_t length, int count, bool has_bytes, bool is_collecting) {
  most_held = 0;
  chunker_Settings settings = chunker_default_settings();
  chunker_ChunkerOrSettingsProblem made = chunker_Chunker_new(&settings);
  expect(made.kind == chunker_ChunkerOrSettingsProblem_ok, "the settings are accepted");
  chunker_Chunker *chunker = &made.ok;

  int64_t covered = 0;
  for (int i = 0; i < count; i++) {
    if (i % 3 == 0) chunker_Chunker_begin_file(chunker);
    if (is_hole) {
      expect(chunker_Chunker_push_hole(chunker, length).kind == chunker_NothingOrHoleProblem_ok, "a hole is accepted");
    } else {
      expect(chunker_Chunker_pass_over_file(chunker, length).kind == chunker_NothingOrPassOverProblem_ok, "a file is accepted");
    }
    if (says_files_end) chunker_Chunker_end_file(chunker);
    if (is_collecting) covered += collect(chunker);
    if (!has_bytes || i % 2 == 0) continue;
    chunker_Bytes byte = {(const uint8_t *)"x", 1};
    expect(chunker_Chunker_push(chunker, byte).kind == chunker_NothingOrPushProblem_ok, "a push is accepted");
    if (is_collecting) covered += collect(chunker);
  }

  chunker_Chunker_finish(chunker);
  covered += collect(chunker);
  expect(covered == length * count + (has_bytes ? count / 2 : 0), "the pieces cover the stream");
  chunker_drop_Chunker(chunker);
  expect(held == 0, "dropping the chunker frees all of it");
  return most_held;
}

static void check_unread(bool is_hole, bool has_bytes) {
  const int64_t tebibyte = (int64_t)MIB * MIB;
  size_t collected = run_unread(is_hole, tebibyte, 1000000, has_bytes, true);
  size_t waiting = run_unread(is_hole, tebibyte, 1000, has_bytes, false);
  printf("%-18s %6zu bytes, or %zu for each that waits\n", is_hole ? "holes" : "unchanged files", collected, waiting / 1000);
  expect(collected == run_unread(is_hole, tebibyte, 1000, has_bytes, true), "more calls take no more memory");
  expect(collected == run_unread(is_hole, MIB, 1000, has_bytes, true), "nor do longer ones");
  expect(waiting == run_unread(is_hole, MIB, 1000, has_bytes, false), "even if they wait to be collected");

  size_t kept_bytes = is_hole ? chunker_default_settings().min_zero_run + 1 : 0;
  expect(waiting <= 2 * 1000 * (kept_bytes + 32), "each one that waits is within the limit");
}

int main(void) {
  static const chunker_Allocator counting = {allocate, allocate_zeros, resize, release};
  chunker_use_allocator(&counting);

  static uint8_t noise[LARGEST_PUSH], flat[LARGEST_PUSH], zeros[LARGEST_PUSH];
  uint64_t state = 1;
  for (size_t at = 0; at < LARGEST_PUSH; at++) noise[at] = (state = state * 0x5851f42d4c957f2d + 1) >> 56;
  memset(flat, 7, sizeof flat);

  chunker_Settings usual = chunker_default_settings(), large = usual;
  large.average_size = MIB;
  large.max_size = 8 * MIB;

  Backup backups[] = {
    {"one large file", noise, 256 * MIB, 128 * KIB, SIZE_MAX, usual},
    {"no marks", flat, 256 * MIB, 128 * KIB, SIZE_MAX, usual},
    {"only zeros", zeros, 256 * MIB, 128 * KIB, SIZE_MAX, usual},
    {"files of zeros", zeros, 256 * MIB, 4 * KIB, 20 * KIB, usual},
    {"512-byte files", noise, 256 * MIB, 512, 512, usual},
    {"1-byte files", noise, 16 * MIB, 1, 1, usual},
    {"1-byte pushes", noise, 16 * MIB, 1, SIZE_MAX, usual},
    {"8 MiB pushes", noise, 256 * MIB, LARGEST_PUSH, SIZE_MAX, usual},
    {"8 MiB pieces", noise, 256 * MIB, 128 * KIB, SIZE_MAX, large},
  };

  for (int round = 0; round < 2; round++) {
    says_files_end = round == 1;
    for (size_t i = 0; i < sizeof backups / sizeof *backups; i++) run(backups[i]);

    for (int is_hole = 0; is_hole < 2; is_hole++) {
      for (int has_bytes = 0; has_bytes < 2; has_bytes++) check_unread(is_hole, has_bytes);
    }
  }
}
