// Lists the pieces of some files, as a backup client would find them.
//
//   pieces [--resume CHECKPOINT] [--unchanged] FILE [[--unchanged] FILE]...
//
// Each line has a piece's kind, offset, size and fingerprint, and then a checkpoint. Given that
// checkpoint and the same list of names, this prints the lines that came after it, whatever has
// happened since to the files that it had finished. A file that's flagged `--unchanged` is one
// line, and isn't read, unless it's tiny, isn't a regular file or is the one that's resumed inside.
// Nor are the holes of any file, if the system can say where they are. A file's lines are written
// out before the next name is touched, unless it's tiny and its group may still grow. It stops
// at the first write that fails, so its last line may be cut short, but none before that is missing.
//
// It exits with 1 if anything failed, with 2 for a usage error, and otherwise with 3 if a regular
// file's size or modification time changed while it was read.
#define _GNU_SOURCE  // For SEEK_HOLE and SEEK_DATA.
#define _FILE_OFFSET_BITS 64
#include <errno.h>
#include <inttypes.h>
#include <signal.h>
#include <stdio.h>
#include <stdlib.h>
#include <string.h>
#include <sys/stat.h>
#include <unistd.h>
#include "chunker.h"

// Where the next byte is: in which file of the list, counting from 0, and after how many of its
// bytes. The stream's offset can't say that, since the files before it may change in size.
typedef struct { int64_t index, bytes; } Place;

// One of the list of files to back up.
typedef struct {
  const char *path;
  bool is_unchanged;
  // Its size as it was given to the chunker, which isn't known until its end has been seen.
  bool is_size_known;
  int64_t size;
} Entry;

typedef struct {
  FILE *handle;
  const char *path;
  // What the system said of it when it was opened, and when it was last asked.
  struct stat first_status, status;
} OpenFile;

typedef struct { int64_t start, end; } Hole;

typedef struct {
  chunker_Chunker chunker;
  Entry *entries;
  int entry_count;
  // The place after the latest piece. The reading is ahead of it, perhaps by many files.
  Place place;
  bool has_changed_file;
} Backup;

// A checkpoint that's printed is the library's, and then three little-endian numbers: the two of a
// Place, and a fingerprint of all the rest, which any one changed byte alters.
enum {
  INDEX_AT = chunker_checkpoint_size,
  BYTES_AT = INDEX_AT + 8,
  CHECK_AT = BYTES_AT + 8,
  SAVED_SIZE = CHECK_AT + 8,
};

enum { PUSH_SIZE = 128 * 1024 };

// The system refuses a read at this offset, where it would otherwise report the file's end.
static const int64_t MAX_FILE_SIZE = INT64_MAX;

// Call this after each use of stdout. A write that fails drops bytes, and nothing may follow the gap.
static void check_output(void) {
  if (!ferror(stdout)) return;
  fputs("pieces: the output: it couldn't be written\n", stderr);
  _Exit(1);  // `exit` would write what's still in the buffer.
}

static void flush_output(void) {
  fflush(stdout);
  check_output();
}

static void report(const char *subject, const char *problem) {
  fflush(stdout);  // If both streams go to one place, the message mustn't land inside a line.
  fprintf(stderr, "pieces: %s: %s\n", subject, problem);
  check_output();
}

static _Noreturn void die(const char *subject, const char *problem) {
  report(subject, problem);
  exit(1);
}

// FNV-1a stands in for the cryptographic hash that a real client needs.
static uint64_t fingerprint(chunker_Bytes bytes) {
  uint64_t hash = 0xcbf29ce484222325;
  for (size_t i = 0; i < bytes.size; i++) hash = (hash ^ bytes.data[i]) * 0x100000001b3;
  return hash;
}

static void store_number(uint8_t *bytes, uint64_t number) {
  for (int i = 0; i < 8; i++) bytes[i] = number >> 8 * i;
}

static uint64_t load_number(const uint8_t *bytes) {
  uint64_t number = 0;
  for (int i = 0; i < 8; i++) number |= (uint64_t)bytes[i] << 8 * i;
  return number;
}

static void print_checkpoint(const Backup *backup) {
  uint8_t saved[SAVED_SIZE];
  chunker_U8Array42 checkpoint = chunker_Chunker_checkpoint(&backup->chunker);
  memcpy(saved, checkpoint.data, chunker_checkpoint_size);
  store_number(saved + INDEX_AT, backup->place.index);
  store_number(saved + BYTES_AT, backup->place.bytes);
  store_number(saved + CHECK_AT, fingerprint((chunker_Bytes){saved, CHECK_AT}));

  char hex[2 * SAVED_SIZE + 1] = {0};
  for (size_t i = 0; i < SAVED_SIZE; i++) {
    hex[2 * i] = "0123456789abcdef"[saved[i] >> 4];
    hex[2 * i + 1] = "0123456789abcdef"[saved[i] & 15];
  }
  puts(hex);
  check_output();
}

// Moves the place past a piece. If that ends a file, it stops at the next name, even an empty file's.
// A piece never has the last byte that was pushed until `end_file`, so such a file's size is known.
static void pass_piece(Backup *backup, chunker_Piece piece) {
  Place *place = &backup->place;
  place->bytes += piece.size;
  while (place->bytes > 0) {
    const Entry *entry = &backup->entries[place->index];
    if (!entry->is_size_known || place->bytes < entry->size) break;
    *place = (Place){place->index + 1, place->bytes - entry->size};
  }
}

static void print_ready_pieces(Backup *backup) {
  chunker_Chunker *chunker = &backup->chunker;
  chunker_PieceOrNone next;
  while ((next = chunker_Chunker_next(chunker)).is_some) {
    chunker_Piece piece = next.value;
    if (piece.kind == chunker_Kind_data) {
      printf("data %" PRId64 " %" PRId64 " %016" PRIx64 " ", piece.offset, piece.size,
             fingerprint(chunker_Chunker_piece_bytes(chunker)));
    } else {
      const char *kind = piece.kind == chunker_Kind_zeros ? "zeros" : "unchanged";
      printf("%s %" PRId64 " %" PRId64 " - ", kind, piece.offset, piece.size);
    }
    check_output();

    // A real client saves the checkpoint only when every piece so far has been uploaded.
    pass_piece(backup, piece);
    print_checkpoint(backup);
  }
}

static void update_status(OpenFile *file) {
  if (fstat(fileno(file->handle), &file->status) != 0) die(file->path, strerror(errno));
}

static void open_file(OpenFile *file, const char *path) {
  file->path = path;
  file->handle = fopen(path, "rb");
  if (!file->handle) die(path, strerror(errno));
  update_status(file);
  file->first_status = file->status;
}

// Whether a regular file's size or modification time differs from when it was opened.
static bool has_changed(OpenFile *file) {
  const struct stat *first = &file->first_status, *now = &file->status;
  if (!S_ISREG(first->st_mode)) return false;
  update_status(file);
  return now->st_size != first->st_size || now->st_mtim.tv_sec != first->st_mtim.tv_sec ||
         now->st_mtim.tv_nsec != first->st_mtim.tv_nsec;
}

// Reads at most `limit` bytes, which last until the next call.
static chunker_Bytes read_block(OpenFile *file, int64_t limit) {
  static uint8_t block[PUSH_SIZE];
  return (chunker_Bytes){block, fread(block, 1, limit < PUSH_SIZE ? limit : PUSH_SIZE, file->handle)};
}

// A read that fails looks like the file's end, so call this once the reading has stopped.
static void check_reads(const OpenFile *file) {
  if (ferror(file->handle)) die(file->path, strerror(errno));
}

static void seek_to(OpenFile *file, int64_t offset) {
  if (fseeko(file->handle, offset, SEEK_SET) != 0) die(file->path, strerror(errno));
}

// Moves past the first `count` bytes of a file, and refuses one that has no byte after them.
// A pipe, a device or a file that the system makes up may report any size, so that's only a hint.
static void skip_bytes(OpenFile *file, int64_t count) {
  FILE *handle = file->handle;

  // Seek as far as the size allows, if there really is a byte there.
  int64_t skipped = 0, guess = count < file->status.st_size ? count : file->status.st_size;
  if (guess > 0 && fseeko(handle, guess - 1, SEEK_SET) == 0) {
    if (getc(handle) != EOF) skipped = guess;
    else seek_to(file, 0);
  }

  while (skipped < count && !feof(handle) && !ferror(handle)) skipped += read_block(file, count - skipped).size;
  int byte = skipped == count ? getc(handle) : EOF;
  check_reads(file);
  if (byte == EOF) die(file->path, "it no longer has a byte at the checkpoint's place");
  ungetc(byte, handle);
}

// Finds a file's first hole from `from` on, going by its latest status. Returns false if the system
// knows of none.
static bool find_hole(const OpenFile *file, int64_t from, Hole *hole) {
#ifdef SEEK_HOLE
  int64_t size = file->status.st_size;
  if (!S_ISREG(file->status.st_mode) || from >= size) return false;

  // It takes longer to ask than to read a small file that's all on the disk. A large one may have
  // room set aside that was never written, and that counts as a hole.
  if (size <= PUSH_SIZE && size <= 512 * file->status.st_blocks) return false;

  // Asking moves the descriptor, which the handle expects to find where it left it.
  int fd = fileno(file->handle);
  off_t position = lseek(fd, 0, SEEK_CUR);
  *hole = (Hole){.start = lseek(fd, from, SEEK_HOLE)};
  if (position < 0 || hole->start < 0) return false;
  if (hole->start < size) hole->end = lseek(fd, hole->start, SEEK_DATA);

  // A hole with no data after it goes on to the file's size, if there really is a byte there.
  uint8_t last;
  if (hole->end < 0 && errno == ENXIO && pread(fd, &last, 1, size - 1) == 1 && last == 0) hole->end = size;

  if (lseek(fd, position, SEEK_SET) < 0) die(file->path, strerror(errno));
  return from <= hole->start && hole->start < hole->end;
#else
  (void)file, (void)from, (void)hole;
  return false;
#endif
}

// Pushes the next `count` bytes of a file. Returns false if it ends first.
static bool push_bytes(Backup *backup, OpenFile *file, int64_t count) {
  while (count > 0) {
    chunker_Bytes block = read_block(file, count);
    if (block.size == 0) return false;
    if (chunker_Chunker_push(&backup->chunker, block).kind != chunker_NothingOrPushProblem_ok) {
      die(file->path, "the stream is too long");
    }
    print_ready_pieces(backup);
    count -= block.size;
  }
  return true;
}

// Gives the hole that the reading has reached, and moves past it.
static void push_hole(Backup *backup, OpenFile *file, Hole hole) {
  if (chunker_Chunker_push_hole(&backup->chunker, hole.end - hole.start).kind != chunker_NothingOrHoleProblem_ok) {
    die(file->path, "the stream is too long");
  }
  print_ready_pieces(backup);
  seek_to(file, hole.end);
}

// Gives a file's bytes and holes from `at`, which the reading has reached, to its end.
static void push_rest(Backup *backup, OpenFile *file, int64_t at) {
  Hole hole;
  while (find_hole(file, at, &hole)) {
    if (!push_bytes(backup, file, hole.start - at)) return;
    push_hole(backup, file, hole);
    at = hole.end;

    // The file may have changed size by now. For the first search, it had only just been opened, so
    // a file with no holes is spared this call.
    update_status(file);
  }
  push_bytes(backup, file, MAX_FILE_SIZE - at);
}

// Closes a file, and reports it if reading it failed or it has changed. The piece with its last byte
// waits for `end_file`, so that line comes after the report.
static void close_file(Backup *backup, OpenFile *file) {
  check_reads(file);
  if (has_changed(file)) {
    report(file->path, "it changed while it was read");
    backup->has_changed_file = true;
  }
  fclose(file->handle);
}

static void record_size(Entry *entry, int64_t size) {
  entry->is_size_known = true;
  entry->size = size;
}

// Reads a file, apart from the bytes before `from`, which an earlier run has dealt with.
static void read_file(Backup *backup, Entry *entry, int64_t from) {
  int64_t file_start = chunker_Chunker_push_offset(&backup->chunker) - from;
  OpenFile file;
  open_file(&file, entry->path);
  if (from > 0) skip_bytes(&file, from);
  chunker_Chunker_begin_file(&backup->chunker);
  push_rest(backup, &file, from);
  close_file(backup, &file);
  record_size(entry, chunker_Chunker_push_offset(&backup->chunker) - file_start);
}

// Gives a whole file by its size, without opening it. Returns false if it has to be read after all.
static bool pass_over_file(Backup *backup, Entry *entry) {
  struct stat status;
  if (stat(entry->path, &status) != 0) die(entry->path, strerror(errno));
  if (!S_ISREG(status.st_mode)) return false;

  // The library knows what's tiny with this stream's settings.
  chunker_NothingOrPassOverProblem passed = chunker_Chunker_pass_over_file(&backup->chunker, status.st_size);
  if (passed.kind != chunker_NothingOrPassOverProblem_ok) {
    if (passed.failed == chunker_PassOverProblem_too_long) die(entry->path, "the stream is too long");
    return false;
  }

  record_size(entry, status.st_size);
  print_ready_pieces(backup);
  return true;
}

// Writes out a file's last lines, since the next file may block or be missing.
static void end_file(Backup *backup) {
  chunker_Chunker_end_file(&backup->chunker);
  print_ready_pieces(backup);
  flush_output();
}

static void start(Backup *backup) {
  chunker_Settings settings = chunker_default_settings();
  chunker_ChunkerOrSettingsProblem made = chunker_Chunker_new(&settings);
  if (made.kind != chunker_ChunkerOrSettingsProblem_ok) die("the settings", "they are out of order");
  backup->chunker = made.ok;
  backup->place = (Place){0, 0};
}

static void resume(Backup *backup, const char *hex) {
  uint8_t saved[SAVED_SIZE];
  if (strlen(hex) != 2 * SAVED_SIZE || hex[strspn(hex, "0123456789abcdef")] != '\0') {
    die("the checkpoint", "it is damaged, or from another version");
  }
  for (size_t i = 0; i < SAVED_SIZE; i++) sscanf(hex + 2 * i, "%2hhx", &saved[i]);
  if (load_number(saved + CHECK_AT) != fingerprint((chunker_Bytes){saved, CHECK_AT})) {
    die("the checkpoint", "it is damaged");
  }

  chunker_ChunkerOrCheckpointProblem made = chunker_Chunker_resume((chunker_Bytes){saved, chunker_checkpoint_size});
  if (made.kind != chunker_ChunkerOrCheckpointProblem_ok) {
    bool is_damaged = made.failed == chunker_CheckpointProblem_damaged;
    die("the checkpoint", is_damaged ? "it is damaged" : "it is from another version");
  }
  backup->chunker = made.ok;

  uint64_t index = load_number(saved + INDEX_AT), bytes = load_number(saved + BYTES_AT);
  if (bytes > (uint64_t)chunker_Chunker_push_offset(&backup->chunker)) die("the checkpoint", "it is damaged");

  // The place is just past the list if the piece ended the last file.
  uint64_t count = backup->entry_count;
  if (bytes > 0 ? index >= count : index > count) die("the files", "there are too few for the checkpoint");
  backup->place = (Place){index, bytes};
}

// Lists the files that the arguments name. Returns false if an `--unchanged` has no name after it.
static bool list_files(Backup *backup, char **args, int count) {
  bool follows_flag = false;
  for (int i = 0; i < count; i++) {
    bool is_flag = strcmp(args[i], "--unchanged") == 0;
    if (is_flag && follows_flag) return false;
    if (!is_flag) backup->entries[backup->entry_count++] = (Entry){.path = args[i], .is_unchanged = follows_flag};
    follows_flag = is_flag;
  }
  return !follows_flag;
}

int main(int argc, char **argv) {
  // A write to a closed pipe or past a size limit then fails like any other, and is reported.
  signal(SIGPIPE, SIG_IGN);
  signal(SIGXFSZ, SIG_IGN);

  bool is_resuming = argc > 1 && strcmp(argv[1], "--resume") == 0;
  int first_file = is_resuming ? 3 : 1;
  Backup backup = {.entries = calloc(argc, sizeof *backup.entries)};
  if (!backup.entries) die("the files", strerror(errno));
  if (first_file >= argc || !list_files(&backup, argv + first_file, argc - first_file)) {
    fputs("usage: pieces [--resume CHECKPOINT] [--unchanged] FILE [[--unchanged] FILE]...\n", stderr);
    free(backup.entries);
    return 2;
  }

  if (is_resuming) resume(&backup, argv[2]);
  else start(&backup);

  // The files before the place are finished, and aren't even opened.
  for (Place from = backup.place; from.index < backup.entry_count; from = (Place){from.index + 1, 0}) {
    Entry *entry = &backup.entries[from.index];
    bool is_passed_over = entry->is_unchanged && from.bytes == 0 && pass_over_file(&backup, entry);
    if (!is_passed_over) read_file(&backup, entry, from.bytes);
    end_file(&backup);
  }

  chunker_Chunker_finish(&backup.chunker);
  print_ready_pieces(&backup);
  chunker_drop_Chunker(&backup.chunker);
  free(backup.entries);
  flush_output();
  return backup.has_changed_file ? 3 : 0;
}
