# Notes

## Rules that must always hold
1. **I get my data back.** The pieces, in order, are exactly the bytes that I pushed, with the
   zeros of each hole, and each unchanged file in its place.
2. **Every piece fits.** No data piece is larger than the maximum size, and no piece is empty.
3. **How I read doesn't matter.** The same bytes and file starts give the same cuts, however I
   split them into pushes, whenever I collect the pieces, and whether or not I say that files end.
4. **An interruption costs nothing.** Resuming from a checkpoint gives the same remaining cuts as a
   run that was never interrupted. If no file has changed, `pieces` prints exactly the remaining
   lines. A damaged checkpoint is refused.
5. **I don't pay twice for what hasn't changed.** A file that isn't tiny is cut the same way
   whatever is around it, and a small edit tends to change only the pieces near it. README.md
   warns of the files of equal records where it doesn't, and their cuts stay as they are.
6. **I don't upload long runs of zeros.** Each one comes back whole, as a length.
7. **An upgrade doesn't move my cuts unannounced.** The same settings and stream give the same cuts
   in every release whose checkpoints have the same version.
8. **A finished file is behind me.** What happens to a file after the backup has finished with it
   never changes what a resumed backup gives. It's finished once its last byte is in the checkpoint's
   piece or an earlier one.
9. **My settings keep working.** The settings that are accepted are exactly those that README.md's
   table allows, and the checkpoints that are made with them resume.
10. **Passing over a file changes no other piece.** With that file's earlier pieces put in its place,
    I get exactly the pieces of a backup that read everything.
11. **A hole is only zeros.** Whether I give zeros as a hole or as bytes never changes a piece.
12. **What I don't read costs me little.** The time and memory for a hole or an unchanged file have a
    bound that doesn't depend on its length. If I collect after each call, memory doesn't grow with
    the number of calls.
13. **I don't pay for a call that I don't make.** If I never call `end_file`, I get the same pieces at
    the same moments as before there was such a call, and as fast.
14. **A file's last checkpoint leads to the next file.** The checkpoint after a piece that ends a file
    resumes at the start of the next file, even if I hadn't begun that one yet.
15. **A failed write leaves no gap.** Whatever goes wrong with the output of `pieces`, what it has
    written is the front of the full listing, so resuming from the last whole line completes my backup.
16. **I'm told if a file changed as it was read.** `pieces` never exits with 0 if a regular file's size
    or modification time changed while it read that file. README.md says which changes it can't see.
17. **No call forces out a group of tiny files.** Cuts that don't move matter more, and finishing the
    stream gives the group.

## Other rules
- A `min_size` below 64, and an `average_size` close to `min_size`, are accepted, with README.md's
  warnings. Blocks of a fixed size have their uses.
- By default a data piece is 16 to 256 KiB and about 64 KiB, a file is tiny below 16 KiB, and a zero
  run is long from 16 KiB.
- A piece may be below the minimum size at a file's edge or before a long run of zeros. Only the
  maximum is absolute.
- A run of zeros stops at a file boundary, so a file's pieces don't depend on its neighbors. Tiny
  files are grouped as data even if they are all zeros.
- A checkpoint holds none of the data, and doesn't notice changed contents. That's the client's job.
- Empty files, and saying twice that a file begins, have no effect on the cuts.
- `begin_file` is ignored before the first push. A new stream always begins with a file, and a
  checkpoint records whether its place does, so a client may call it on reopening a file halfway.
- A checkpoint carries its settings, and a resumed stream can't change them. One from a version of
  the library that may cut differently is refused: as `other_version` if it has the same size and
  kind of CRC, and otherwise as `damaged`.
- Resuming from the checkpoint of a stream that was finished and fully collected gives no pieces,
  unless more is pushed. That begins a new file.
- An empty file has no last byte, so `pieces --resume` passes over one that's before the end of the
  checkpoint's piece, and reads one that's after it, even straight after. It doesn't read a finished
  pipe, so whatever writes to one mustn't wait for that.
- `pieces --resume` refuses the library's 42 bytes by themselves. With no names at all, it prints its
  usage and exits with 2.
- A push, a hole or an unchanged file is refused, and changes nothing, after `finish` or if the stream
  would pass 2^63 - 1 bytes. So is a negative hole, and an unchanged file whose size is below 1, that's
  tiny, or that comes after resuming inside a file and before any more of that file.
- A call that could be refused for several reasons gives the first of: finished, a bad size or count,
  too long, inside a file. A size below 1 is a different reason from a tiny file.
- An unchanged file's piece waits for the next byte, hole or unchanged file, or for `end_file` or
  `finish`, as any piece with the stream's last byte does. `begin_file` doesn't release such a piece.
- After `end_file`, a group of tiny files waits only while what comes next could move its end, or while
  it would have the last byte of a later file that isn't said to have ended.
- `pieces` doesn't say that a file has ended if reading it failed.
- `pieces` doesn't open a marked file that it passes over, so it needs no permission to read it. It
  follows a symbolic link. `--unchanged` twice in a row is a usage error, since the first has no name.
- The checksum has no secret key, so the sizes of the pieces can reveal that a known file is in a
  backup, even if they're encrypted.
