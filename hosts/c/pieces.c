// Lists the pieces of some files, as a backup client would find them.
//
//   pieces [--resume CHECKPOINT] FILE...
//
// Each line has a piece's kind, offset, size and fingerprint, and then a checkpoint. Given that
// checkpoint and the same files, this prints the lines that came after it.
#define _POSIX_C_SOURCE 200809L
#define _FILE_OFFSET_BITS 64
#include <errno.h>
#include <inttypes.h>
#include <stdio.h>
#include <stdlib.h>
#include <string.h>
#include <sys/stat.h>
#include "chunker.h"

static _Noreturn void die(const char *subject, const char *problem) {
  fprintf(stderr, "pieces: %s: %s\n", subject, problem);
  exit(1);
}

// FNV-1a stands in for the cryptographic hash that a real client needs.
static uint64_t fingerprint(chunker_Bytes bytes) {
  uint64_t hash = 0xcbf29ce484222325;
  for (size_t i = 0; i < bytes.size; i++) hash = (hash ^ bytes.data[i]) * 0x100000001b3;
  return hash;
}

static void print_ready_pieces(chunker_Chunker *chunker) {
  chunker_PieceOrNone next;
  while ((next = chunker_Chunker_next(chunker)).is_some) {
    chunker_Piece piece = next.value;
    if (piece.kind == chunker_Kind_data) {
      printf("data %" PRId64 " %" PRId64 " %016" PRIx64 " ", piece.offset, piece.size,
             fingerprint(chunker_Chunker_piece_bytes(chunker)));
    } else {
      printf("zeros %" PRId64 " %" PRId64 " - ", piece.offset, piece.size);
    }

    // A real client saves this only when every piece so far has been uploaded.
    chunker_U8Array42 checkpoint = chunker_Chunker_checkpoint(chunker);
    for (size_t i = 0; i < chunker_checkpoint_size; i++) printf("%02x", checkpoint.data[i]);
    putchar('\n');
  }
}

// Moves past the first `count` bytes of a file, or all that it has, and returns how many that was.
// A pipe, a device or a file that the system makes up may report any size, so that's only a hint.
static int64_t skip_bytes(FILE *file, const char *path, int64_t count) {
  struct stat status;
  if (fstat(fileno(file), &status) != 0) die(path, strerror(errno));

  // Seek as far as the size allows, if there really is a byte there.
  int64_t skipped = 0, guess = count < status.st_size ? count : status.st_size;
  if (guess > 0 && fseeko(file, guess - 1, SEEK_SET) == 0) {
    if (getc(file) != EOF) skipped = guess;
    else if (fseeko(file, 0, SEEK_SET) != 0) die(path, strerror(errno));
  }

  while (skipped < count && getc(file) != EOF) skipped++;
  if (ferror(file)) die(path, strerror(errno));
  return skipped;
}

// Pushes a file, apart from its first `skip` bytes. Returns how many are still to be skipped.
static int64_t push_file(chunker_Chunker *chunker, const char *path, int64_t skip) {
  FILE *file = fopen(path, "rb");
  if (!file) die(path, strerror(errno));

  int64_t skipped = skip_bytes(file, path, skip);
  chunker_Chunker_begin_file(chunker);
  static uint8_t block[128 * 1024];
  size_t size;
  while ((size = fread(block, 1, sizeof block, file)) > 0) {
    if (chunker_Chunker_push(chunker, (chunker_Bytes){block, size}).kind != chunker_NothingOrPushProblem_ok) {
      die(path, "the stream is too long");
    }
    print_ready_pieces(chunker);
  }

  if (ferror(file)) die(path, strerror(errno));
  fclose(file);
  return skip - skipped;
}

static chunker_Chunker start(void) {
  chunker_Settings settings = chunker_default_settings();
  chunker_ChunkerOrSettingsProblem made = chunker_Chunker_new(&settings);
  if (made.kind != chunker_ChunkerOrSettingsProblem_ok) die("the settings", "they are out of order");
  return made.ok;
}

static chunker_Chunker resume(const char *hex) {
  uint8_t checkpoint[chunker_checkpoint_size];
  if (strlen(hex) != 2 * sizeof checkpoint || hex[strspn(hex, "0123456789abcdef")] != '\0') {
    die("the checkpoint", "it is damaged");
  }
  for (size_t i = 0; i < sizeof checkpoint; i++) sscanf(hex + 2 * i, "%2hhx", &checkpoint[i]);

  chunker_ChunkerOrCheckpointProblem made = chunker_Chunker_resume((chunker_Bytes){checkpoint, sizeof checkpoint});
  if (made.kind != chunker_ChunkerOrCheckpointProblem_ok) {
    bool is_damaged = made.failed == chunker_CheckpointProblem_damaged;
    die("the checkpoint", is_damaged ? "it is damaged" : "it is from another version");
  }
  return made.ok;
}

int main(int argc, char **argv) {
  bool is_resuming = argc > 1 && strcmp(argv[1], "--resume") == 0;
  int first_file = is_resuming ? 3 : 1;
  if (first_file >= argc) {
    fputs("usage: pieces [--resume CHECKPOINT] FILE...\n", stderr);
    return 2;
  }

  chunker_Chunker chunker = is_resuming ? resume(argv[2]) : start();
  int64_t skip = chunker_Chunker_push_offset(&chunker);
  for (int i = first_file; i < argc; i++) skip = push_file(&chunker, argv[i], skip);
  if (skip > 0) die("the files", "they end before the checkpoint");

  chunker_Chunker_finish(&chunker);
  print_ready_pieces(&chunker);
  chunker_drop_Chunker(&chunker);
  if (fflush(stdout) != 0 || ferror(stdout)) die("the output", "it couldn't be written");
  return 0;
}
