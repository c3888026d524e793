# Notes

## Open questions
SPEC.md is a brief, so these are decisions that its owner may want to change. All but the last move
cuts, so changing one after backups exist costs their deduplication.

- **What sizes are meant?** They are settings. By default a data piece is 16 to 256 KiB and about
  64 KiB, a file is tiny below 16 KiB, and a zero run is long from 16 KiB.
- **May a piece be below the minimum size?** Yes, where a file ends, or a large file or a long zero
  run begins. Honoring those places comes first. Only the maximum is absolute.
- **Does a zero run go on across a file boundary?** No, so a file's pieces don't depend on its
  neighbors. Tiny files are grouped as data even if they are all zeros.
- **Must a checkpoint notice that the files have changed since?** It doesn't. It holds none of the
  data, and the client, which does the reading, has to push the same stream again.

## Rules that must always hold
1. **I get my data back.** The pieces, in order, are exactly the bytes that I pushed.
2. **Every piece fits.** No data piece is larger than the maximum size, and no piece is empty.
3. **How I read doesn't matter.** The same bytes and file starts give the same cuts, however I
   split them into pushes and whenever I collect the pieces.
4. **An interruption costs nothing.** Resuming from a checkpoint gives the same remaining cuts as a
   run that was never interrupted. A damaged checkpoint is refused.
5. **I don't pay twice for what hasn't changed.** A file that isn't tiny is cut the same way
   whatever is around it, and a small edit tends to change only the pieces near it.
6. **I don't upload long runs of zeros.** Each one comes back whole, as a length.
7. **An upgrade doesn't move my cuts unannounced.** The same settings and stream give the same cuts
   in every release whose checkpoints have the same version.

## Other rules
- Empty files, and saying twice that a file begins, have no effect on the cuts.
- `begin_file` is ignored before the first push. A new stream always begins with a file, and a
  checkpoint records whether its place does, so a client may call it on reopening a file halfway.
- A checkpoint carries its settings, and a resumed stream can't change them. One from a version of
  the library that may cut differently is refused, as `other_version`.
- Resuming from the checkpoint of a stream that was finished and fully collected gives no pieces,
  unless more is pushed. That begins a new file.
- A push is refused, and changes nothing, after `finish` or if the stream would pass 2^63 - 1 bytes.
- The checksum has no secret key, so the sizes of the pieces can reveal that a known file is in a
  backup, even if they're encrypted.
