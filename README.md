# chunker

This is a library for a backup client that's written in C. It cuts the client's files into *pieces*, at
places that are chosen by their content. Data that hasn't changed then tends to give the same pieces as
last time, even if it has moved, so the backup service only has to store the few that are new.

You read the files and push their bytes, one file after another, as a single *stream*. The library gives
back the pieces, for you to fingerprint and upload, and small *checkpoints*, from which you can resume an
interrupted backup. It does no input or output of its own.

It's proved that the pieces rebuild your data exactly. For streams of up to 256 TiB, it's also proved that
neither the sizes of your pushes nor an interruption moves a cut. How much you save after an edit is only
tested. [What's proved](#whats-proved) and [What's only tested](#whats-only-tested) give the details and
the limits. Before you rely on the library, read the [two warnings](#two-warnings) too.

## A first example

In this folder, build the library and `pieces`, which is a demo that lists the pieces of some files.

    stet release chunker.stet --lib c -o dist/c
    cc -O2 -iquote dist/c hosts/c/pieces.c dist/c/libchunker.a -o dist/pieces

Now make a file, and a copy that has ten more bytes in the middle. Print the kind, offset, size and
fingerprint of each of their pieces.

```sh
seq 1 50000 >dist/monday
sed '25000s/$/ is edited/' dist/monday >dist/tuesday
dist/pieces dist/monday | cut -d' ' -f1-4
echo
dist/pieces dist/tuesday | cut -d' ' -f1-4
```

```output
data 0 39582 fb19ec8b6635241e
data 39582 73152 1d6536965fe2d2c4
data 112734 26628 7eb7aa34e7063ba8
data 139362 26032 517359815e4d588e
data 165394 50844 f318074420b012ae
data 216238 39869 2d06a14749d0ef85
data 256107 32480 7615ac99cd253e3f
data 288587 307 d435bd11700b8cbb

data 0 39582 fb19ec8b6635241e
data 39582 73152 1d6536965fe2d2c4
data 112734 26638 da1dc4b5a9d0f937
data 139372 26032 517359815e4d588e
data 165404 50844 f318074420b012ae
data 216248 39869 2d06a14749d0ef85
data 256117 32480 7615ac99cd253e3f
data 288597 307 d435bd11700b8cbb
```

Only the third piece is new. The five after it begin ten bytes later, but have the same sizes and
fingerprints. So Tuesday's backup uploads 26,638 of the file's 288,904 bytes.

## Calling it from C

Make a chunker, call `begin_file` before each file, and push that file's bytes in blocks of any size.
After each push, *collect* the pieces that are ready, by calling `next` until it returns none. After the
last file, call `finish` and collect the rest. A long run of zeros comes back as just a length.

```c
#include <stdio.h>
#include "chunker.h"

static void collect(chunker_Chunker *chunker) {
  chunker_PieceOrNone next;
  while ((next = chunker_Chunker_next(chunker)).is_some) {
    if (next.value.kind == chunker_Kind_data) {
      // These bytes last until the next call that changes the chunker.
      chunker_Bytes bytes = chunker_Chunker_piece_bytes(chunker);
      printf("%zu bytes of data\n", bytes.size);
    } else {
      printf("%lld zeros\n", (long long)next.value.size);
    }
  }
}

int main(void) {
  chunker_Settings settings = chunker_default_settings();
  chunker_ChunkerOrSettingsProblem made = chunker_Chunker_new(&settings);
  if (made.kind != chunker_ChunkerOrSettingsProblem_ok) return 1;
  chunker_Chunker *chunker = &made.ok;

  static const uint8_t file[100000] = "hello";
  chunker_Chunker_begin_file(chunker);
  chunker_Bytes bytes = {file, sizeof file};
  if (chunker_Chunker_push(chunker, bytes).kind != chunker_NothingOrPushProblem_ok) return 1;
  collect(chunker);

  chunker_Chunker_finish(chunker);
  collect(chunker);
  chunker_drop_Chunker(chunker);
}
```

Save that as client.c, build it with `cc -iquote dist/c client.c dist/c/libchunker.a -o dist/client`, and
run `dist/client`. It prints this:

```output
5 bytes of data
99995 zeros
```

The header, dist/c/chunker.h, describes each call. This page mostly leaves out their prefix, so `next`
means `chunker_Chunker_next`.

Use a chunker on one thread at a time. Separate chunkers share nothing. Running out of memory aborts
the process, unless the call is inside `chunker_TRY`, which chunker_rt.h describes.

## Where it cuts

A rolling checksum of the piece's last 64 bytes picks out places to cut, which are called *marks*. It also
picks four times as many *fallbacks*, for a piece that would grow too long without a mark.

A file that's shorter than `tiny_file_size` is *tiny*. Tiny files that come one after another share a
piece, which is called a *group*, so that you don't have to store a piece for each.

- A *long run* of zeros, which is at least `min_zero_run` of them in a row in one file, is one piece. It
  may be of any length, but stops at the end of its file.
- Other pieces of a file that isn't tiny end at the first mark, long run or end of the file. If there's
  none within the maximum size, the piece ends at its last fallback, or failing that, at the maximum.
- A tiny file is never split. A group ends with the first file that has a mark, or before a file that
  isn't tiny. If the next tiny file wouldn't fit, it ends with the last file that has a fallback, or
  failing that, with the last that fits.

So a piece may be below the minimum size, at a file's edge or before a long run. Only the maximum is absolute.

Each setting is a number of bytes, in a `uint32_t`. `chunker_Chunker_new` refuses any that are outside
these limits.

| Setting | Default | Meaning |
|-|-|-|
| `min_size` | 16 KiB | The checksum never cuts a piece shorter than this. At least 1. |
| `average_size` | 64 KiB | The mean size of a large file's pieces, if the maximum is well above it. From `min_size` to `max_size`. |
| `max_size` | 256 KiB | No data piece is longer. |
| `min_zero_run` | 16 KiB | This many zeros in a row in one file are a long run. From 1 to `max_size`. |
| `tiny_file_size` | 16 KiB | A shorter file is tiny. At most `min_zero_run`, and 0 turns grouping off. |

Two kinds of settings are accepted, but work badly:

- **A `min_size` below 64.** A long stretch of one byte value can then be cut into pieces of a few
  dozen bytes, at under 1 MB/s.
- **An `average_size` close to `min_size`.** The cuts take longer to recover after an insertion or a
  deletion, and if the two are equal they never do. If they're less than 8 apart, nearly empty data
  is also slow where `min_zero_run` is far above them. Keep the average at least twice the minimum.

## Two warnings

### The sizes can reveal a known file

The checksum has no secret key, so a file that isn't tiny is cut into the same sizes in every backup that
has the same settings. **The sizes of the pieces can therefore reveal that a known file is in a backup,**
even if the pieces are encrypted.

### Files where one record makes the rest new

In some files, **deleting or inserting one record can make every piece after it new,** even with the default
settings. Curing that would move the cuts of stored backups, so it stays.

- **Which files it hits.** Those whose records all have one length, below `min_size`, and share text that
  happens to have a mark, such as a log with lines of fixed width, or a table with the same header in each
  record. Every record then has a mark, so the cuts just count records, and seldom return to their old
  places. With the defaults, each 64 bytes in a row of the shared text have a mark about once in 49,000.
  That's rare for short lines, but about 1 format in 50 if the records share 1 KiB. A long list of tiny
  files of one size can be hit in the same way, with each file as a record.
- **What it costs.** You upload and store the file again from the edit to its end, and so all of it if
  the first record goes, each time that happens. No data is lost. Appending records, or changing one
  where it stands, still costs little.
- **How to recognize it.** Nearly all of the file's pieces have the same size, which is a whole number of
  records, and is `min_size` or less than one record more. If a record has several marks, a few sizes close
  to that may take turns. Most files' pieces vary widely, around `average_size`.

For example:

    seq -f '%07.0f INFO health check passed for the upstream service on port 2415, nothing to do' 100000 >log
    sed 1d log >log2
    dist/pieces log2 | cut -d' ' -f3 | sort -n | uniq -c

Of log2's 524 pieces, 521 have 16,426 bytes, which is 191 lines. None is a piece of log, so removing 86
bytes costs all 8.6 MB. With port 2414 there's no mark in the shared text, and one piece of 88 is new.

## When a file ends

A file's last pieces are held back until up to `max_size + min_zero_run` more bytes have been given,
which is 272 KiB with the defaults. **`end_file`** says that the current file has ended, and collecting
then gives the pieces up to its end. Use it if the next file may be slow to open, or may not open at
all, and you want to upload this one and report it as safe first.

```c
#include <stdio.h>
#include "chunker.h"

int main(void) {
  chunker_Settings settings = chunker_default_settings();
  chunker_ChunkerOrSettingsProblem made = chunker_Chunker_new(&settings);
  if (made.kind != chunker_ChunkerOrSettingsProblem_ok) return 1;
  chunker_Chunker *chunker = &made.ok;

  static const uint8_t file[100000] = "hello";
  chunker_Bytes bytes = {file, sizeof file};
  if (chunker_Chunker_push(chunker, bytes).kind != chunker_NothingOrPushProblem_ok) return 1;
  chunker_Chunker_end_file(chunker);
  int64_t file_end = chunker_Chunker_push_offset(chunker);

  chunker_PieceOrNone next;
  while ((next = chunker_Chunker_next(chunker)).is_some) {
    printf("store %lld\n", (long long)next.value.size);
    if (next.value.offset + next.value.size >= file_end) puts("safe");
  }

  // A real client opens its next file here, and calls `finish` after the last.
  chunker_drop_Chunker(chunker);
}
```

```output
store 5
store 99995
safe
```

- The call works for a file that ends in zeros or a hole, and for one that has just been passed over,
  as in "A second backup". The pieces stay ready if you give more before you collect them.
- The stream goes on, and the next byte begins a new file, with or without `begin_file`.
- It's never refused. It does nothing if it's repeated, after `finish`, or before any byte has been
  given to a new or resumed stream.
- **A tiny file may still wait,** because the call never moves a cut. Its group comes once nothing
  that follows could change where it ends: usually when a file with a mark has ended, the group is
  full, or a file turns out not to be tiny, and at the latest after `finish`. So report a file as safe
  when you've stored the piece with its last byte, and not just because you've made the call.

## A second backup

Two calls give part of the stream without reading it, and can be mixed freely with pushes.

- **`pass_over_file`** gives a whole file by its size. It comes back as one `unchanged` piece with no
  bytes, which may be longer than the maximum, and you reuse the file's pieces from an earlier backup.
  It ends any file that was being pushed, and the next byte begins a new one. No other piece changes.
- **`push_hole`** gives the current file's next bytes as a *hole*, which is a count of zeros. The pieces
  are those that pushing the zeros would give, so a short run comes back as data.

Here the file from the example above hasn't changed, and there's a new one with a hole of 1 TiB.

```c
#include <stdio.h>
#include "chunker.h"

// What the first backup stored for its file, with offsets from the file's start.
static const chunker_Piece earlier[] = {{chunker_Kind_data, 0, 5}, {chunker_Kind_zeros, 5, 99995}};

static void record(chunker_Piece piece, int64_t base) {
  const char *kind = piece.kind == chunker_Kind_data ? "data" : "zeros";
  printf("%s %lld %lld\n", kind, (long long)(base + piece.offset), (long long)piece.size);
}

static void collect(chunker_Chunker *chunker) {
  chunker_PieceOrNone next;
  while ((next = chunker_Chunker_next(chunker)).is_some) {
    if (next.value.kind == chunker_Kind_unchanged) {
      for (int i = 0; i < 2; i++) record(earlier[i], next.value.offset);
    } else {
      record(next.value, 0);
    }
  }
}

int main(void) {
  chunker_Settings settings = chunker_default_settings();  // The same as the first backup's.
  chunker_ChunkerOrSettingsProblem made = chunker_Chunker_new(&settings);
  if (made.kind != chunker_ChunkerOrSettingsProblem_ok) return 1;
  chunker_Chunker *chunker = &made.ok;

  chunker_Chunker_begin_file(chunker);
  chunker_Bytes head = {(const uint8_t *)"head", 4};
  if (chunker_Chunker_push(chunker, head).kind != chunker_NothingOrPushProblem_ok) return 1;
  if (chunker_Chunker_push_hole(chunker, 1LL << 40).kind != chunker_NothingOrHoleProblem_ok) return 1;
  collect(chunker);

  // If this fails with chunker_PassOverProblem_tiny, a real client pushes the file instead.
  if (chunker_Chunker_pass_over_file(chunker, 100000).kind != chunker_NothingOrPassOverProblem_ok) return 1;
  collect(chunker);

  chunker_Chunker_finish(chunker);
  collect(chunker);
  chunker_drop_Chunker(chunker);
}
```

```output
data 0 4
zeros 4 1099511627776
data 1099511627780 5
zeros 1099511627785 99995
```

The library sees only the size of a file that you pass over, so it can't check either of these, and nor
does `pieces`:

- **You have to know that the file is unchanged.** If it isn't, your backup has its old contents.
- **You have to know that the earlier backup had the same settings and checkpoint version,** which is
  a checkpoint's first byte. Otherwise it may have cut the file elsewhere, or grouped it with others.

A call that's refused changes nothing, and gives the first of these reasons that applies.

| Reason | Call | When |
|-|-|-|
| `finished` | Both, and `push` | After `finish`. |
| `negative` | `push_hole` | The count is below 0. A count of 0 is like an empty push. |
| `no_bytes` | `pass_over_file` | The size is below 1. |
| `tiny` | `pass_over_file` | The file is tiny, so it shares its piece. Push it. |
| `too_long` | Both, and `push` | The stream would pass 2^63 - 1 bytes. |
| `inside_file` | `pass_over_file` | You resumed inside a file, and haven't yet given any more of it. |

## Resuming a backup

Straight after `next` returns a piece, take three things. Save them together, with a check against
damage, once that piece and all before it are safely stored.

- **The library's checkpoint,** which is the 42 bytes of `chunker_Chunker_checkpoint`. It holds none
  of the data. It does hold the settings, so a resumed stream can't change them.
- **Which file of your list comes next.** That's the one that the piece ended inside, or if it ended
  with a file's last byte, the next in the list.
- **The place in that file,** which is how many of its bytes are in the pieces so far.

Work out the last two from the piece's end and the number of bytes that you pushed from each file.
They aren't where you're reading, which may be many files ahead. No piece has the last byte that you
pushed until you call `end_file` or `finish`, so you always know by then whether a piece ended its
file. Here the bytes of a hole or an unchanged file count as pushed.

To resume, pass the 42 bytes to `chunker_Chunker_resume`. Push that file from that place to its present
end, and then the rest of the list as usual. The offsets go on from those of the first run.

- **Don't find the place by counting the stream's offset through the files.** The earlier ones are
  *finished*, and may have grown, shrunk or gone since. Don't open them.
- **Refuse to resume** if the piece ended inside a file that no longer has a byte at that place, or if
  the list is too short to hold the piece. The library can't tell, and if you give it no more of an
  unfinished file, it joins the next file on.
- **Nothing notices an edit before the place in the unfinished file, or a different list of names.**
  Neither the library nor `pieces` does, so your client has to check for those.

A checkpoint can also be taken after `next` returns none, but in a long run of zeros it may then be later
than the latest piece's end. Its place is the `chunker_Chunker_push_offset` of a chunker resumed from it.

## The demo

    pieces [--resume CHECKPOINT] [--unchanged] FILE [[--unchanged] FILE]...

[hosts/c/pieces.c](hosts/c/pieces.c) is a small client that uses every call above, with the default
settings. For each piece it prints a line with the kind, offset, size and fingerprint, and then a
checkpoint of 132 characters, which holds all that "Resuming a backup" says to keep. Its fingerprint
only stands in for the cryptographic hash that a real client needs.

After each file it calls `end_file` and writes out its lines, so they're there if the next file blocks or
is missing. A group of tiny files may still be waiting, as "When a file ends" says.

| Exit code | Meaning |
|-|-|
| 0 | All went well. |
| 1 | Something failed, and standard error says what. |
| 2 | The arguments were wrong, and standard error has the usage. |
| 3 | Nothing failed, but a file changed while it was read. |

### Resuming

Given a line's checkpoint and the same names, `pieces --resume CHECKPOINT FILE...` prints the lines that
came after that one. If it refuses to resume, it says why, prints no piece and exits with 1.
To resume inside a pipe, or any input that can't seek, give it from its start again. Getting to the
place then costs about what reading that far does.

**If the last line doesn't end with a newline, drop it before you resume,** and use the checkpoint of the
line before. A line can be cut short like that if a write fails or the run is killed. If there's no whole
line, run the same command again.

### Unchanged files and holes

The flag `--unchanged` applies to the one name after it, as in `pieces a --unchanged b c`. That file
isn't read, and its line is `unchanged OFFSET SIZE -` and a checkpoint. But it's read as usual if it's
reported as tiny or empty, isn't a regular file, or is the one that the run resumes inside. **Nothing
checks that the file really is unchanged.** You may flag different files when you resume.

Where the system can say where a file's holes are, they aren't read either.

### When a write fails

At the first write that fails, `pieces` says so on standard error and exits with 1, without touching
another name. That includes a full pipe that doesn't block, and one whose reader has gone. What it has
written is always the front of the full listing, so you can resume from its last whole line.

### When a file changes

If a regular file's size or modification time differs between opening it and reaching its end, `pieces`
names it on standard error as changed, before it writes the line with its last byte. Those lines may
describe contents that the file never had, so back it up again. The run goes on, and exits with 3, or
with 1 if anything failed. It's the opened file that counts, so deleting or replacing its name is no change.

- Pipes, devices and files that are passed over aren't checked.
- **A change that keeps both the size and the time isn't noticed,** nor is one that's undone, with the
  time put back, before the file's end is reached.
- **Nor is a change that falls between a run and its resumption,** or one that a run was interrupted
  too soon to report. A resumed run doesn't repeat an earlier run's warnings, so keep those.

## Speed and memory

With the defaults and pushes of 128 KiB, one core of a 2.1 GHz Xeon cuts about 1.5 GB/s of random
data or of 500-byte files, and about 5 GB/s of zeros ([test/library/large.c](test/library/large.c)).

Calling `end_file` and collecting after each tiny file costs a few dozen nanoseconds a file.

A chunker holds back up to `max_size + min_zero_run` bytes before it chooses a cut. If you collect the
pieces after each push, it keeps at most twice that, plus one push, and 8 bytes for each file in
those. Its lists grow by doubling and don't shrink, so it may allocate up to twice what it has kept
at once. That's about 1 MB with those settings, however long the stream is, and 5 MB if every file
is a single byte. Pushes are copied, so push a large file in blocks.

However long it is, a hole costs at most what a push of `min_zero_run + 1` bytes does, and an
unchanged file keeps no bytes. Each also takes up to 32 bytes until it's collected. Any number of them
may wait, but with the defaults a long hole then keeps 16 KiB, so collect as you go. If you collect
after each call, memory doesn't grow with the number of calls.

## What's proved

These rules are about the library, and hold for all settings. `pieces` is only tested.

The rules about where cuts fall, which pieces wait and what a resumed backup gives have two limits.

- **They cover streams of up to 256 TiB,** counting holes and unchanged files. Longer ones are only
  tested.
- **They assume that you tell the truth about your files.** You call `begin_file` or `end_file` between
  one file and the next, and never inside one. Next to an unchanged file you needn't. After resuming,
  you give the rest of the same stream.

**Your data** (chunker.stet, laws.stet, checkpoints.stet)
- The pieces, in order, are exactly the bytes that were pushed, the holes' zeros and the unchanged
  files, and after `finish` none is held back. Until you call `next` again, `piece_bytes` gives the
  latest piece's bytes, even after a push.
- No piece is empty, and no data piece is longer than the maximum.
- The pieces depend only on the settings, the bytes and where files begin, and not on the sizes of the
  pushes, on when the pieces are collected or on whether `end_file` is called.
- Resuming from a checkpoint, whenever it was made, gives the same remaining pieces as an
  uninterrupted run. A checkpoint with any one byte changed is refused, and so is anything that
  doesn't have this version's layout, valid settings and the right CRC.
- A checkpoint that's taken straight after a piece resumes at that piece's end, and only `next`
  changes it. Any other resumes where the pieces so far end, or inside a long run of zeros that begins there.
- A piece with the last byte that you've given comes only if that byte ends a file. That it also waits
  for `end_file` or `finish` is only tested.
- No call panics, given enough memory, and `next` always returns.

**When a file ends** (chunker.stet, laws.stet)
- After `end_file`, `next` returns all the pieces of that file and of those before it, even if you give
  more before you collect. The exception is tiny files, and at most one piece's worth of those may wait.
- The checkpoint after a piece that ends a file resumes at the start of the next file, even if none of
  that one had been given.
- `end_file` changes nothing if it's repeated, after `finish`, or before any byte has been given.

**What you don't read** (chunker.stet, laws.stet)
- Whether zeros are given as a hole or as bytes never changes a piece.
- An unchanged file comes back in its place, as one piece by itself. Every other piece is the one that
  a backup that read everything has there, with the same bytes.
- The file's earlier pieces are those that reading it again would give, if its bytes, the settings and
  the library are the same. Nothing checks that they are.
- The checkpoint after an unchanged file is the one that would follow its last piece, if more of the
  stream comes after it. At the stream's end that's only tested.
- `push_hole` and `pass_over_file` are refused just when the table in "A second backup" says, with that
  reason, and then change nothing.

**What you upload** (savings.stet), of the pieces that aren't `unchanged`
- A tiny file is never split.
- A file that isn't tiny shares no piece with another, and is cut the same way whatever is around it.
- An edit to such a file can't change a data piece that begins at least `max_size + min_zero_run` bytes
  before it. Once a cut after the edit falls at the same place in the content as before, so do the rest.
- Every long run of zeros comes back whole, as one length, and nothing shorter comes back as a length.

**Settings** (accepted.stet, laws.stet)
- `new` accepts exactly the settings that the table in "Where it cuts" allows. `resume` accepts every
  checkpoint that a chunker makes, and none with settings that the table rules out.

**Where it cuts** (cuts.stet, marks.stet)
- Each cut is the one that "Where it cuts" gives for the next `max_size + min_zero_run` bytes, which
  are the most that a chunker looks at. That includes the checksum and how often it gives marks and
  fallbacks, but takes its table of 256 random numbers as given.

**Memory** (chunker.stet)
- If you collect the pieces after each call, a chunker keeps at most twice `max_size + min_zero_run`
  bytes plus one push. It also remembers at most one file's start for each of those bytes, and at most
  two long holes or unchanged files.
- A hole counts as a push of at most `min_zero_run + 1` bytes, and an unchanged file keeps no bytes.

## What's only tested

- **Cuts don't move between releases.** tests/known_cuts.tests holds the cuts that version 1 makes in
  known streams, with the default sizes and three others. They cover the defaults and the checksum's
  table too. If they have to change, it's up to the programmer to raise the checkpoints' version.
- **Looking at the whole stream would give the same cuts.** They are compared with a plain model on
  generated streams, from the smallest sizes to above the defaults.
- **An ended group of tiny files waits no longer than it has to.** That's compared with the model too.
  Another test shows that pieces come no sooner for a client that never calls `end_file`.
- **Pieces have about the average size, and after an edit the cuts soon fall where they did.** Both
  depend on the data, and neither holds for the "Files where one record makes the rest new". The numbers
  in that section's example are tested too.
- **Other damage to a checkpoint is noticed,** beyond the kinds above. Its CRC-32 is no defense against
  forgery, and a forged one is accepted even if no stream could lead to it.
- **What's allocated stays within the limits in "Speed and memory", and dropping a chunker frees it.**
  It's counted in the built library, at real sizes.
- **The time for a hole or an unchanged file doesn't depend on its length.** The tests give lengths of
  up to 2^63 - 1, and a million of 1 TiB each.
- **Awkward data isn't many times slower than random data.** Four kinds of it are timed with 15
  settings, none of the two kinds that work badly. So is calling `end_file` after each of many tiny files.
- **The built library works from C.** It's run on streams of up to 5 GiB, and on this page's examples.
- **The demo does what this page says.** That includes finding the file and the place to resume at,
  which is the client's job. It's resumed from every line of its listings, also after files have grown,
  shrunk or gone. It's given pipes, sparse files, files that are missing, block or change as they're read,
  and an output that fails.

To check all of this, run `stet prove --thorough` and then `stet test --thorough --scripts`.
