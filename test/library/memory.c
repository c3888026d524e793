// Counts the memory that the built library asks for, and compares it with README.md's limit.
#include <stddef.h>
#include <stdio.h>
#include <stdlib.h>
#include <string.h>
#include "helpers.h"

enum { LARGEST_PUSH = 8 * MIB };

// Each block begins with its size.
typedef union { size_t size; max_align_t alignment; } Header;

static size_t held, most_held;

static void *resize(void *block, size_t size) {
  Header *header = block ? (Header *)block - 1 : NULL;
  held += size - (header ? header->size : 0);
  if (held > most_held) most_held = held;
  header = realloc(header, sizeof *header + size);
  expect(header != NULL, "there's memory for the test");
  header->size = size;
  return header + 1;
}

static void *allocate(size_t size) { return resize(NULL, size); }
static void *allocate_zeros(size_t size) { return memset(allocate(size), 0, size); }

static void release(void *block) {
  if (!block) return;
  Header *header = (Header *)block - 1;
  held -= header->size;
  free(header);
}

// Everything is run both ways.
typedef enum { WITHOUT_END_FILE, WITH_END_FILE } FileEnds;

typedef struct {
  const char *name;
  const uint8_t *bytes;  // The stream repeats these LARGEST_PUSH bytes.
  size_t size, push_size;
  size_t file_size;  // A multiple of push_size.
  chunker_Settings settings;
} Backup;

static void check_backup(Backup backup, FileEnds file_ends) {
  most_held = 0;
  chunker_Chunker chunker = new_chunker(backup.settings);
  for (size_t offset = 0; offset < backup.size; offset += backup.push_size) {
    if (offset % backup.file_size == 0) chunker_Chunker_begin_file(&chunker);
    push(&chunker, backup.bytes + offset % LARGEST_PUSH, backup.push_size);
    if (file_ends == WITH_END_FILE && (offset + backup.push_size) % backup.file_size == 0) chunker_Chunker_end_file(&chunker);
    collect(&chunker);
  }

  chunker_Chunker_finish(&chunker);
  collect(&chunker);
  chunker_drop_Chunker(&chunker);

  size_t kept_bytes = 2 * ((size_t)backup.settings.max_size + backup.settings.min_zero_run) + backup.push_size;
  size_t kept_files = kept_bytes / backup.file_size + 1;
  size_t limit = 2 * (kept_bytes + 8 * kept_files);  // A list grows by doubling.
  printf("%-18s %6zu KiB, of at most %zu\n", backup.name, most_held / KIB, limit / KIB);
  expect(most_held >= backup.push_size, "the library's memory is being counted");
  expect(most_held <= limit, "the memory is within the limit");
  expect(held == 0, "dropping the chunker frees all of it");
}

// A stream that's given without being read.
typedef struct {
  enum { HOLES, UNCHANGED_FILES } parts;
  bool has_bytes;  // Whether a byte is pushed after every other part.
  FileEnds file_ends;
} Unread;

typedef enum { COLLECT_AFTER_EACH_CALL, COLLECT_AT_THE_END } Collecting;

// Gives `count` parts of one length, and returns the most memory that was held.
static size_t run_unread(Unread stream, int count, int64_t length, Collecting collecting) {
  most_held = 0;
  chunker_Chunker chunker = new_chunker(chunker_default_settings());
  int64_t covered = 0;
  for (int i = 0; i < count; i++) {
    if (i % 3 == 0) chunker_Chunker_begin_file(&chunker);
    if (stream.parts == HOLES) {
      expect(chunker_Chunker_push_hole(&chunker, length).kind == chunker_NothingOrHoleProblem_ok, "a hole is accepted");
    } else {
      expect(chunker_Chunker_pass_over_file(&chunker, length).kind == chunker_NothingOrPassOverProblem_ok, "a file is accepted");
    }
    if (stream.file_ends == WITH_END_FILE) chunker_Chunker_end_file(&chunker);
    if (collecting == COLLECT_AFTER_EACH_CALL) covered += collect(&chunker).size;
    if (!stream.has_bytes || i % 2 == 0) continue;
    push(&chunker, "x", 1);
    if (collecting == COLLECT_AFTER_EACH_CALL) covered += collect(&chunker).size;
  }

  chunker_Chunker_finish(&chunker);
  covered += collect(&chunker).size;
  expect(covered == length * count + (stream.has_bytes ? count / 2 : 0), "the pieces cover the stream");
  chunker_drop_Chunker(&chunker);
  expect(held == 0, "dropping the chunker frees all of it");
  return most_held;
}

static void check_unread(Unread stream) {
  const int64_t tebibyte = (int64_t)MIB * MIB;
  size_t collected = run_unread(stream, 1000000, tebibyte, COLLECT_AFTER_EACH_CALL);
  size_t waiting = run_unread(stream, 1000, tebibyte, COLLECT_AT_THE_END);
  const char *name = stream.parts == HOLES ? "holes" : "unchanged files";
  printf("%-18s %6zu bytes, or %zu for each that waits\n", name, collected, waiting / 1000);
  expect(collected == run_unread(stream, 1000, tebibyte, COLLECT_AFTER_EACH_CALL), "more calls take no more memory");
  expect(collected == run_unread(stream, 1000, MIB, COLLECT_AFTER_EACH_CALL), "longer parts take no more memory");
  expect(waiting == run_unread(stream, 1000, MIB, COLLECT_AT_THE_END), "longer parts take no more memory while they wait");

  size_t kept_bytes = stream.parts == HOLES ? chunker_default_settings().min_zero_run + 1 : 0;
  expect(waiting <= 2 * 1000 * (kept_bytes + 32), "each part that waits is within the limit");
}

int main(void) {
  static const chunker_Allocator counting = {allocate, allocate_zeros, resize, release};
  chunker_use_allocator(&counting);

  static uint8_t noise[LARGEST_PUSH], flat[LARGEST_PUSH], zeros[LARGEST_PUSH];
  uint64_t state = 1;
  for (size_t at = 0; at < LARGEST_PUSH; at++) noise[at] = (state = state * 0x5851f42d4c957f2d + 1) >> 56;
  memset(flat, 7, sizeof flat);

  chunker_Settings usual = chunker_default_settings(), large = usual;
  large.average_size = MIB;
  large.max_size = 8 * MIB;

  Backup backups[] = {
    {"one large file", noise, 256 * MIB, 128 * KIB, SIZE_MAX, usual},
    {"no marks", flat, 256 * MIB, 128 * KIB, SIZE_MAX, usual},
    {"only zeros", zeros, 256 * MIB, 128 * KIB, SIZE_MAX, usual},
    {"files of zeros", zeros, 256 * MIB, 4 * KIB, 20 * KIB, usual},
    {"512-byte files", noise, 256 * MIB, 512, 512, usual},
    {"1-byte files", noise, 16 * MIB, 1, 1, usual},
    {"1-byte pushes", noise, 16 * MIB, 1, SIZE_MAX, usual},
    {"8 MiB pushes", noise, 256 * MIB, LARGEST_PUSH, SIZE_MAX, usual},
    {"8 MiB pieces", noise, 256 * MIB, 128 * KIB, SIZE_MAX, large},
  };

  for (FileEnds file_ends = WITHOUT_END_FILE; file_ends <= WITH_END_FILE; file_ends++) {
    for (size_t i = 0; i < sizeof backups / sizeof *backups; i++) check_backup(backups[i], file_ends);
    check_unread((Unread){.parts = UNCHANGED_FILES, .has_bytes = false, .file_ends = file_ends});
    check_unread((Unread){.parts = UNCHANGED_FILES, .has_bytes = true, .file_ends = file_ends});
    check_unread((Unread){.parts = HOLES, .has_bytes = false, .file_ends = file_ends});
    check_unread((Unread){.parts = HOLES, .has_bytes = true, .file_ends = file_ends});
  }
}
