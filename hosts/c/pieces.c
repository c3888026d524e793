// Lists the pieces of some files, as a backup client would find them.
//
//   pieces [--resume CHECKPOINT] [--unchanged] FILE [[--unchanged] FILE]...
//
// Each line has a piece's kind, offset, size and fingerprint, and then a checkpoint. Given that
// checkpoint and the same list of names, this prints the lines that came after it, whatever has
// happened since to the files that it had finished. A file that's marked `--unchanged` is one
// line, and isn't read, unless it's tiny, isn't a regular file or is the one that's resumed inside.
// Nor are the holes of any file, if the system can say where they are. A file's lines are written
// out before the next name is touched, unless it's tiny and its group may still grow. It stops
// at the first write that fails, so its last line may be cut short, but none before that is missing.
//
// It exits with 1 if anything failed, with 2 for a usage error, and otherwise with 3 if a regular
// file's size or modification time changed while it was read.
#define _GNU_SOURCE  // For SEEK_HOLE and SEEK_DATA.
#define _FILE_OFFSET_BITS 64
#include <errno.h>
#include <inttypes.h>
#include <signal.h>
#include <stdio.h>
#include <stdlib.h>
#include <string.h>
#include <sys/stat.h>
#include <unistd.h>
#include "chunker.h"

// Where the next byte is: in which file of the list, counting from 0, and after how many of its
// bytes. The stream's offset can't say that, since the files before it may change in size.
typedef struct { int64_t file, bytes; } Place;

typedef struct {
  const char *path;
  bool is_unchanged;
  // Its size as it was given to the chunker, or INT64_MAX until its end has been seen.
  int64_t size;
} File;

typedef struct {
  chunker_Chunker chunker;
  File *files;
  int file_count;
  // The place after the latest piece. The reading is ahead of it, perhaps by many files.
  Place place;
  bool has_changed_file;
} Backup;

// A checkpoint that's printed is the library's, and then three little-endian numbers: the two of a
// Place, and a fingerprint of all the rest, which any one changed byte alters.
enum {
  FILE_AT = chunker_checkpoint_size,
  BYTES_AT = FILE_AT + 8,
  CHECK_AT = BYTES_AT + 8,
  SAVED_SIZE = CHECK_AT + 8,
};

enum { PUSH_SIZE = 128 * 1024 };

// Call this after each use of stdout. A write that fails drops bytes, and nothing may follow the gap.
static void check_output(void) {
  if (!ferror(stdout)) return;
  fputs("pieces: the output: it couldn't be written\n", stderr);
  _Exit(1);  // `exit` would write what's still in the buffer.
}

static void flush_output(void) {
  fflush(stdout);
  check_output();
}

static void report(const char *subject, const char *problem) {
  fflush(stdout);  // If both streams go to one place, the message mustn't land inside a line.
  fprintf(stderr, "pieces: %s: %s\n", subject, problem);
  check_output();
}

static _Noreturn void die(const char *subject, const char *problem) {
  report(subject, problem);
  exit(1);
}

// FNV-1a stands in for the cryptographic hash that a real client needs.
static uint64_t fingerprint(chunker_Bytes bytes) {
  uint64_t hash = 0xcbf29ce484222325;
  for (size_t i = 0; i < bytes.size; i++) hash = (hash ^ bytes.data[i]) * 0x100000001b3;
  return hash;
}

static void store_number(uint8_t *bytes, uint64_t number) {
  for (int i = 0; i < 8; i++) bytes[i] = number >> 8 * i;
}

static uint64_t load_number(const uint8_t *bytes) {
  uint64_t number = 0;
  for (int i = 0; i < 8; i++) number |= (uint64_t)bytes[i] << 8 * i;
  return number;
}

static void print_checkpoint(const Backup *backup) {
  uint8_t saved[SAVED_SIZE];
  chunker_U8Array42 checkpoint = chunker_Chunker_checkpoint(&backup->chunker);
  memcpy(saved, checkpoint.data, chunker_checkpoint_size);
  store_number(saved + FILE_AT, backup->place.file);
  store_number(saved + BYTES_AT, backup->place.bytes);
  store_number(saved + CHECK_AT, fingerprint((chunker_Bytes){saved, CHECK_AT}));

  char hex[2 * SAVED_SIZE + 1] = {0};
  for (size_t i = 0; i < SAVED_SIZE; i++) {
    hex[2 * i] = "0123456789abcdef"[saved[i] >> 4];
    hex[2 * i + 1] = "0123456789abcdef"[saved[i] & 15];
  }
  puts(hex);
  check_output();
}

// Moves the place past a piece. If that ends a file, it stops at the next name, even an empty file's.
// A piece never has the last byte that was pushed until `end_file`, so such a file's size is known.
static void pass_piece(Backup *backup, chunker_Piece piece) {
  Place *place = &backup->place;
  place->bytes += piece.size;
  while (place->bytes > 0 && place->bytes >= backup->files[place->file].size) {
    place->bytes -= backup->files[place->file++].size;
  }
}

static void print_ready_pieces(Backup *backup) {
  chunker_Chunker *chunker = &backup->chunker;
  chunker_PieceOrNone next;
  while ((next = chunker_Chunker_next(chunker)).is_some) {
    chunker_Piece piece = next.value;
    if (piece.kind == chunker_Kind_data) {
      printf("data %" PRId64 " %" PRId64 " %016" PRIx64 " ", piece.offset, piece.size,
             fingerprint(chunker_Chunker_piece_bytes(chunker)));
    } else {
      const char *kind = piece.kind == chunker_Kind_zeros ? "zeros" : "unchanged";
      printf("%s %" PRId64 " %" PRId64 " - ", kind, piece.offset, piece.size);
    }
    check_output();

    // A real client saves the checkpoint only when every piece so far has been uploaded.
    pass_piece(backup, piece);
    print_checkpoint(backup);
  }
}

static struct stat status_of(FILE *file, const char *path) {
  struct stat status;
  if (fstat(fileno(file), &status) != 0) die(path, strerror(errno));
  return status;
}

// Whether a regular file's size or modification time differs from when it was opened.
static bool has_changed(FILE *file, const char *path, struct stat opened) {
  if (!S_ISREG(opened.st_mode)) return false;
  struct stat now = status_of(file, path);
  return now.st_size != opened.st_size || now.st_mtim.tv_sec != opened.st_mtim.tv_sec ||
         now.st_mtim.tv_nsec != opened.st_mtim.tv_nsec;
}

// Reads at most `limit` bytes, which last until the next call.
static chunker_Bytes read_block(FILE *file, int64_t limit) {
  static uint8_t block[PUSH_SIZE];
  return (chunker_Bytes){block, fread(block, 1, limit < PUSH_SIZE ? limit : PUSH_SIZE, file)};
}

// Moves past the first `count` bytes of a file, and refuses one that has no byte after them.
// A pipe, a device or a file that the system makes up may report any size, so that's only a hint.
static void skip_bytes(FILE *file, const char *path, struct stat status, int64_t count) {
  // Seek as far as the size allows, if there really is a byte there.
  int64_t skipped = 0, guess = count < status.st_size ? count : status.st_size;
  if (guess > 0 && fseeko(file, guess - 1, SEEK_SET) == 0) {
    if (getc(file) != EOF) skipped = guess;
    else if (fseeko(file, 0, SEEK_SET) != 0) die(path, strerror(errno));
  }

  while (skipped < count && !feof(file) && !ferror(file)) skipped += read_block(file, count - skipped).size;
  int byte = skipped == count ? getc(file) : EOF;
  if (ferror(file)) die(path, strerror(errno));
  if (byte == EOF) die(path, "it no longer has a byte at the checkpoint's place");
  ungetc(byte, file);
}

typedef struct { int64_t start, end; } Hole;

// Returns a file's first hole from `from` on. If the system knows of none, it's one that no file reaches.
static Hole find_hole(FILE *file, const char *path, struct stat status, int64_t from) {
  const Hole no_hole = {INT64_MAX, INT64_MAX};
#ifdef SEEK_HOLE
  int fd = fileno(file);
  if (!S_ISREG(status.st_mode) || from >= status.st_size) return no_hole;

  // It takes longer to ask than to read a small file that's all on the disk. A large one may have
  // room set aside that was never written, and that counts as a hole.
  if (status.st_size <= PUSH_SIZE && status.st_size <= 512 * status.st_blocks) return no_hole;

  // Asking moves the descriptor, which `file` expects to find where it left it.
  off_t position = lseek(fd, 0, SEEK_CUR);
  Hole hole = {.start = lseek(fd, from, SEEK_HOLE)};
  if (position < 0 || hole.start < 0) return no_hole;
  if (hole.start < status.st_size) hole.end = lseek(fd, hole.start, SEEK_DATA);

  // A hole with no data after it goes on to the file's size, if there really is a byte there.
  uint8_t last;
  if (hole.end < 0 && errno == ENXIO && pread(fd, &last, 1, status.st_size - 1) == 1 && last == 0) {
    hole.end = status.st_size;
  }

  if (lseek(fd, position, SEEK_SET) < 0) die(path, strerror(errno));
  if (from <= hole.start && hole.start < hole.end) return hole;
#else
  (void)file, (void)path, (void)status, (void)from;
#endif
  return no_hole;
}

// Pushes the next `count` bytes of a file. Returns false if it ends first.
static bool push_bytes(Backup *backup, FILE *file, const char *path, int64_t count) {
  while (count > 0) {
    chunker_Bytes block = read_block(file, count);
    if (block.size == 0) return false;
    if (chunker_Chunker_push(&backup->chunker, block).kind != chunker_NothingOrPushProblem_ok) {
      die(path, "the stream is too long");
    }
    print_ready_pieces(backup);
    count -= block.size;
  }
  return true;
}

// Pushes a file from this place to its end.
static void push_file(Backup *backup, Place from) {
  chunker_Chunker *chunker = &backup->chunker;
  const char *path = backup->files[from.file].path;
  FILE *file = fopen(path, "rb");
  if (!file) die(path, strerror(errno));
  struct stat opened = status_of(file, path);

  if (from.bytes > 0) skip_bytes(file, path, opened, from.bytes);
  int64_t file_start = chunker_Chunker_push_offset(chunker) - from.bytes;
  backup->files[from.file].size = INT64_MAX;
  chunker_Chunker_begin_file(chunker);
  for (int64_t at = from.bytes; at < INT64_MAX;) {
    Hole hole = find_hole(file, path, at == from.bytes ? opened : status_of(file, path), at);
    if (!push_bytes(backup, file, path, hole.start - at)) break;
    if (chunker_Chunker_push_hole(chunker, hole.end - hole.start).kind != chunker_NothingOrHoleProblem_ok) {
      die(path, "the stream is too long");
    }
    print_ready_pieces(backup);
    at = hole.end;
    if (fseeko(file, at, SEEK_SET) != 0) die(path, strerror(errno));
  }

  if (ferror(file)) die(path, strerror(errno));

  // The piece with the file's last byte waits for `end_file`, so its line comes after this.
  if (has_changed(file, path, opened)) {
    report(path, "it changed while it was read");
    backup->has_changed_file = true;
  }

  fclose(file);
  backup->files[from.file].size = chunker_Chunker_push_offset(chunker) - file_start;
}

// Gives a whole file by its size, without opening it. Returns false if it has to be read after all.
static bool pass_over_file(Backup *backup, File *file) {
  struct stat status;
  if (stat(file->path, &status) != 0) die(file->path, strerror(errno));
  if (!S_ISREG(status.st_mode)) return false;

  // The library knows what's tiny with this stream's settings.
  chunker_NothingOrPassOverProblem passed = chunker_Chunker_pass_over_file(&backup->chunker, status.st_size);
  if (passed.kind != chunker_NothingOrPassOverProblem_ok) {
    if (passed.failed == chunker_PassOverProblem_too_long) die(file->path, "the stream is too long");
    return false;
  }

  file->size = status.st_size;
  print_ready_pieces(backup);
  return true;
}

// Writes out a file's last lines, since the next file may block or be missing.
static void end_file(Backup *backup) {
  chunker_Chunker_end_file(&backup->chunker);
  print_ready_pieces(backup);
  flush_output();
}

static void start(Backup *backup) {
  chunker_Settings settings = chunker_default_settings();
  chunker_ChunkerOrSettingsProblem made = chunker_Chunker_new(&settings);
  if (made.kind != chunker_ChunkerOrSettingsProblem_ok) die("the settings", "they are out of order");
  backup->chunker = made.ok;
  backup->place = (Place){0, 0};
}

static void resume(Backup *backup, const char *hex) {
  uint8_t saved[SAVED_SIZE];
  if (strlen(hex) != 2 * SAVED_SIZE || hex[strspn(hex, "0123456789abcdef")] != '\0') {
    die("the checkpoint", "it is damaged, or from another version");
  }
  for (size_t i = 0; i < SAVED_SIZE; i++) sscanf(hex + 2 * i, "%2hhx", &saved[i]);
  if (load_number(saved + CHECK_AT) != fingerprint((chunker_Bytes){saved, CHECK_AT})) {
    die("the checkpoint", "it is damaged");
  }

  chunker_ChunkerOrCheckpointProblem made = chunker_Chunker_resume((chunker_Bytes){saved, chunker_checkpoint_size});
  if (made.kind != chunker_ChunkerOrCheckpointProblem_ok) {
    bool is_damaged = made.failed == chunker_CheckpointProblem_damaged;
    die("the checkpoint", is_damaged ? "it is damaged" : "it is from another version");
  }
  backup->chunker = made.ok;

  uint64_t file = load_number(saved + FILE_AT), bytes = load_number(saved + BYTES_AT);
  if (bytes > (uint64_t)chunker_Chunker_push_offset(&backup->chunker)) die("the checkpoint", "it is damaged");

  // The place is just past the list if the piece ended the last file.
  uint64_t count = backup->file_count;
  if (bytes > 0 ? file >= count : file > count) die("the files", "there are too few for the checkpoint");
  backup->place = (Place){file, bytes};
}

// Lists the files that the arguments name. Returns false if a mark has no name after it.
static bool list_files(Backup *backup, char **args, int count) {
  bool is_marked = false;
  for (int i = 0; i < count; i++) {
    bool is_mark = strcmp(args[i], "--unchanged") == 0;
    if (is_mark && is_marked) return false;
    if (!is_mark) backup->files[backup->file_count++] = (File){.path = args[i], .is_unchanged = is_marked};
    is_marked = is_mark;
  }
  return !is_marked;
}

int main(int argc, char **argv) {
  // A write to a closed pipe or past a size limit then fails like any other, and is reported.
  signal(SIGPIPE, SIG_IGN);
  signal(SIGXFSZ, SIG_IGN);

  bool is_resuming = argc > 1 && strcmp(argv[1], "--resume") == 0;
  int first_file = is_resuming ? 3 : 1;
  Backup backup = {.files = calloc(argc, sizeof *backup.files)};
  if (!backup.files) die("the files", strerror(errno));
  if (first_file >= argc || !list_files(&backup, argv + first_file, argc - first_file)) {
    fputs("usage: pieces [--resume CHECKPOINT] [--unchanged] FILE [[--unchanged] FILE]...\n", stderr);
    free(backup.files);
    return 2;
  }

  if (is_resuming) resume(&backup, argv[2]);
  else start(&backup);

  // The files before the place are finished, and aren't even opened.
  for (Place from = backup.place; from.file < backup.file_count; from = (Place){from.file + 1, 0}) {
    File *file = &backup.files[from.file];
    bool is_passed_over = file->is_unchanged && from.bytes == 0 && pass_over_file(&backup, file);
    if (!is_passed_over) push_file(&backup, from);
    end_file(&backup);
  }

  chunker_Chunker_finish(&backup.chunker);
  print_ready_pieces(&backup);
  chunker_drop_Chunker(&backup.chunker);
  free(backup.files);
  flush_output();
  return backup.has_changed_file ? 3 : 0;
}
