# Notes

## Open questions
SPEC.md is a brief, so these are decisions that its owner may want to change. All but the last move
cuts or refuse settings, so changing one after backups exist costs their deduplication.

- **Should a `min_size` below 64 be refused?** It's accepted. A piece's first 63 checksums then depend
  on where it begins, so a stretch of one byte value can have a fallback just after every cut and
  nothing more. With a minimum of 1 and the other defaults, bytes of 0x96 are cut into 43-byte pieces
  at 0.4 MB/s. The alternatives are to refuse it, or to allow no fallback in those 63 places.
- **Should an `average_size` close to `min_size` be refused?** It's accepted, though it defeats rule 5.
  With an average of 64 KiB, a deletion changes about 1 piece if the minimum is 16 KiB, 19 if it's
  60 KiB, and the whole rest of the file if it's 64 KiB. The alternative is to require twice the
  minimum, which would rule out blocks of a fixed size.
- **What sizes are meant?** They are settings. By default a data piece is 16 to 256 KiB and about
  64 KiB, a file is tiny below 16 KiB, and a zero run is long from 16 KiB.
- **May a piece be below the minimum size?** Yes, where a file ends, or a large file or a long zero
  run begins. Honoring those places comes first. Only the maximum is absolute.
- **Does a zero run go on across a file boundary?** No, so a file's pieces don't depend on its
  neighbors. Tiny files are grouped as data even if they are all zeros.
- **Must a checkpoint notice that the files have changed since?** It doesn't. It holds none of the
  data, and the client, which does the reading, has to push the same stream again. If an earlier file
  has changed in size, a client that seeks by offset alone, as hosts/c/pieces.c does, repeats or
  loses bytes with no warning. The alternative is for a checkpoint to hold a hash of the bytes at its
  place, which would catch such a shift, though not every edit.

## Rules that must always hold
1. **I get my data back.** The pieces, in order, are exactly the bytes that I pushed.
2. **Every piece fits.** No data piece is larger than the maximum size, and no piece is empty.
3. **How I read doesn't matter.** The same bytes and file starts give the same cuts, however I
   split them into pushes and whenever I collect the pieces.
4. **An interruption costs nothing.** Resuming from a checkpoint gives the same remaining cuts as a
   run that was never interrupted. If no file has changed, `pieces` prints exactly the remaining
   lines. A damaged checkpoint is refused.
5. **I don't pay twice for what hasn't changed.** A file that isn't tiny is cut the same way
   whatever is around it, and a small edit tends to change only the pieces near it.
6. **I don't upload long runs of zeros.** Each one comes back whole, as a length.
7. **An upgrade doesn't move my cuts unannounced.** The same settings and stream give the same cuts
   in every release whose checkpoints have the same version.
8. **A finished file is behind me.** What happens to a file after the backup has finished with it
   never changes what a resumed backup gives. It's finished once its last byte is in the checkpoint's
   piece or an earlier one.
9. **My settings keep working.** The settings that are accepted are exactly those that README.md's
   table allows, and the checkpoints that are made with them resume.

## Other rules
- Empty files, and saying twice that a file begins, have no effect on the cuts.
- `begin_file` is ignored before the first push. A new stream always begins with a file, and a
  checkpoint records whether its place does, so a client may call it on reopening a file halfway.
- A checkpoint carries its settings, and a resumed stream can't change them. One from a version of
  the library that may cut differently is refused: as `other_version` if it has the same size and
  kind of CRC, and otherwise as `damaged`.
- Resuming from the checkpoint of a stream that was finished and fully collected gives no pieces,
  unless more is pushed. That begins a new file.
- An empty file has no last byte, so `pieces --resume` passes over one that's before the end of the
  checkpoint's piece, and reads one that's after it, even straight after. It doesn't read a finished
  pipe, so whatever writes to one mustn't wait for that.
- `pieces --resume` refuses the library's 42 bytes by themselves. With no names at all, it prints its
  usage and exits with 2.
- A push is refused, and changes nothing, after `finish` or if the stream would pass 2^63 - 1 bytes.
- The checksum has no secret key, so the sizes of the pieces can reveal that a known file is in a
  backup, even if they're encrypted.
