# Notes

## Rules that must always hold
- **I get my data back.** The pieces, in order, are exactly the bytes that I pushed, with the zeros of
  each hole, and each unchanged file in its place.
- **Every piece fits.** No data piece is larger than the maximum size, and no piece is empty.
- **How I read doesn't matter.** The same bytes and file starts give the same pieces, however I split
  them into pushes, whenever I collect the pieces, whether I give zeros as a hole or as bytes, and
  whether or not I say that files end. So no call but `finish` forces out a group of tiny files. If I
  pass over a file and put its earlier pieces in its place, I get exactly the pieces of a backup that
  read everything.
- **An interruption costs nothing.** Resuming from a checkpoint gives the same remaining cuts as a run
  that was never interrupted, and if no file has changed, `pieces` prints exactly the remaining lines.
  The checkpoint after a piece that ends a file resumes at the start of the next file, even if I hadn't
  begun that one yet. Once a file's last byte is in the checkpoint's piece or an earlier one, what
  happens to that file never changes what the resumed backup gives. A damaged checkpoint is refused.
- **I don't pay twice for what hasn't changed.** A file that isn't tiny is cut the same way whatever is
  around it. A small edit tends to change only the pieces near it, except in the files of equal records
  that README.md warns of.
- **I don't upload long runs of zeros.** Each one comes back whole, as a length.
- **An upgrade keeps my settings and my cuts.** The settings that are accepted are exactly those that
  README.md's table allows, and the checkpoints that are made with them resume. The same settings and
  stream give the same cuts in every release whose checkpoints have the same version.
- **What I don't read costs me little.** The time and memory for a hole or an unchanged file have a
  bound that doesn't depend on its length. If I collect after each call, memory doesn't grow with the
  number of calls.
- **A failed write leaves no gap.** Whatever goes wrong with the output of `pieces`, what it has written
  is the front of the full listing, so resuming from the last whole line completes my backup.
- **I'm told if a file changed as it was read.** `pieces` never exits with 0 if a regular file's size or
  modification time changed while it read that file. README.md says which changes it can't see.

## Other rules

### The library
- Tiny files are grouped as data even if they are all zeros.
- Empty files, and saying twice that a file begins, have no effect on the cuts.
- `begin_file` is ignored before the first push. A new stream always begins with a file, and a
  checkpoint records whether its place does, so a client may call it on reopening a file halfway.
- A checkpoint from a version of the library that may cut differently is refused as `other_version` if
  it has the same size and kind of CRC, and otherwise as `damaged`.
- Resuming from the checkpoint of a stream that was finished and fully collected gives no pieces,
  unless more is pushed. That begins a new file.
- An unchanged file's piece waits for the next byte, hole or unchanged file, or for `end_file` or
  `finish`. `begin_file`, an empty push and a hole of 0 don't release it.
- After `end_file`, a group of tiny files waits only while what comes next could move its end, or while
  it would have the last byte of a later file that isn't said to have ended.

### The demo
- An empty file has no last byte, so `pieces --resume` skips one that's before the end of the
  checkpoint's piece, and reads one that's after it, even straight after.
- `pieces --resume` doesn't read a finished pipe, so whatever writes to one mustn't wait for that.
- `pieces --resume` refuses the library's 42 bytes by themselves.
- It's a usage error to give no names, or `--unchanged` with no name after it, as when it's given twice
  in a row.
- `pieces` doesn't say that a file has ended if reading it failed.
- `pieces` doesn't open a file that it passes over, so it needs no permission to read it. It follows a
  symbolic link.
