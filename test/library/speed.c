// Times the built library. It checks that awkward data isn't cut many times more slowly than random
// data is, and that calling `end_file` after each of many tiny files isn't many times slower than not.
#include <stdio.h>
#include <stdlib.h>
#include <time.h>
#include "helpers.h"

enum { STREAM_SIZE = 16 * MIB, PUSH_SIZE = 128 * KIB };

// A stream may take this many times as long as random data does with the default sizes. Each of its
// pieces counts as PIECE_COST more bytes.
enum { SLOWEST = 20, PIECE_COST = 100 };

static uint8_t stream[STREAM_SIZE];

// Returns a random byte that isn't zero.
static uint8_t random_byte(void) {
  static uint64_t state = 1;
  state = state * 0x5851f42d4c957f2d + 1;
  return (uint8_t)(1 + (state >> 32) % 255);
}

// Cuts the front of the stream, and returns the number of pieces.
static size_t cut(chunker_Settings settings, size_t size) {
  chunker_Chunker chunker = new_chunker(settings);
  size_t count = 0;
  for (size_t at = 0; at < size; at += PUSH_SIZE) {
    bool is_last = size - at <= PUSH_SIZE;
    push(&chunker, stream + at, is_last ? size - at : PUSH_SIZE);
    if (is_last) chunker_Chunker_finish(&chunker);
    count += collect(&chunker).count;
  }

  chunker_drop_Chunker(&chunker);
  return count;
}

// Returns the processor's time for each byte. It's the best of three, since the machine may be busy.
static double time_per_byte(chunker_Settings settings) {
  double best = 0;
  for (int i = 0; i < 3; i++) {
    clock_t start = clock();
    size_t count = cut(settings, STREAM_SIZE);
    double time = (double)(clock() - start) / (double)(STREAM_SIZE + PIECE_COST * count);
    if (i == 0 || time < best) best = time;
  }
  return best;
}

// Fills the stream with random bytes and runs of zeros in turn.
static void alternate(size_t noise_size, size_t run_size) {
  for (size_t at = 0; at < STREAM_SIZE; at++) {
    stream[at] = at % (noise_size + run_size) < noise_size ? random_byte() : 0;
  }
}

// Repeats a record of 64 bytes that ends with a mark, so that the pieces are as short as can be.
static void repeat_a_mark(chunker_Settings settings) {
  chunker_Settings probe = settings;
  probe.min_size = 64;
  probe.average_size = settings.average_size - settings.min_size + 64;
  do {
    for (size_t at = 0; at <= 64; at++) stream[at] = random_byte();
  } while (cut(probe, 65) == 1);

  for (size_t at = 64; at < STREAM_SIZE; at++) stream[at] = stream[at - 64];
}

// Returns the processor's time to cut files of one size, saying where each begins or where it ends.
static double time_for_files(size_t file_size, bool says_files_end) {
  double best = 0;
  for (int i = 0; i < 3; i++) {
    clock_t start = clock();
    chunker_Chunker chunker = new_chunker(chunker_default_settings());
    for (size_t at = 0; at + file_size <= 4 * MIB; at += file_size) {
      if (!says_files_end) chunker_Chunker_begin_file(&chunker);
      push(&chunker, stream + at, file_size);
      if (says_files_end) chunker_Chunker_end_file(&chunker);
      collect(&chunker);
    }

    chunker_drop_Chunker(&chunker);
    double time = (double)(clock() - start);
    if (i == 0 || time < best) best = time;
  }
  return best;
}

static double usual_time;
static bool is_any_slow;

static void check(const char *name, chunker_Settings settings) {
  double ratio = time_per_byte(settings) / usual_time;
  printf("%-18s sizes %5u %5u %7u, runs from %7u: %6.1f times as long\n", name, settings.min_size,
         settings.average_size, settings.max_size, settings.min_zero_run, ratio);
  if (ratio > SLOWEST) is_any_slow = true;
}

int main(void) {
  alternate(1, 0);
  usual_time = time_per_byte(chunker_default_settings());

  // A group that's waiting mustn't be searched again for each of its files.
  for (size_t file_size = 1000; file_size >= 1; file_size /= 10) {
    double ratio = time_for_files(file_size, true) / time_for_files(file_size, false);
    printf("ending files of %4zu bytes: %4.1f times as long\n", file_size, ratio);
    expect(ratio <= SLOWEST, "saying that tiny files end isn't many times slower");
  }

  // min_size, average_size and max_size.
  static const uint32_t sizes[][3] = {
    {16 * KIB, 64 * KIB, 256 * KIB},
    {64, 64 * KIB, 256 * KIB},
    {256, KIB, 4 * MIB},
    {2 * KIB, 8 * KIB, 4 * MIB},
    {64, MIB, 4 * MIB},
  };

  for (size_t i = 0; i < sizeof sizes / sizeof *sizes; i++) {
    chunker_Settings settings = {.min_size = sizes[i][0], .average_size = sizes[i][1], .max_size = sizes[i][2]};
    uint32_t runs[] = {16, 16 * KIB, settings.max_size};
    for (size_t k = 0; k < sizeof runs / sizeof *runs; k++) {
      size_t run = settings.min_zero_run = runs[k];
      alternate(run, run - 1);
      check("nearly long runs", settings);
      alternate(1, run - 1);
      check("nearly all zeros", settings);
      alternate(1, run);
      check("just long runs", settings);
      repeat_a_mark(settings);
      check("a repeated mark", settings);
    }
  }

  expect(!is_any_slow, "no stream is many times slower than random data");
}
