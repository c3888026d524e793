# Reviews

## 2027-01-07, at 88cf487

I found no bug in the library, and one small one in the demo. The examples use the files from
`seq 1 50000 >a`, `seq 50001 100000 >b` and `seq 100001 150000 >c`, and the default settings.

### Bug: resuming inside a pipe can take nine times as long as starting again

    image() { head -c 64G /dev/zero; cat a; }
    image | pieces /dev/stdin >out
    image | pieces --resume "$(head -1 out | cut -d' ' -f5)" /dev/stdin

- **The right answer:** the remaining lines, in no more time than the whole backup took, which was
  17 s. A pipe has to be read again, but the bytes before the place needn't be cut or fingerprinted.
  A mostly empty disk image that's piped in is an ordinary backup, and NOTES.md's rule 4 says that an
  interruption costs nothing.
- **What it did:** it printed the right lines, after 2 min 35 s. With 8 GiB it took 18 s against 1.8,
  and near the end of 2 GiB of random data 5.3 s against 4.1. Resuming in a regular file took 2 ms.

### For the owner to decide

README.md or NOTES.md names each of these gaps. I tried them, and each could hurt a user.

1. **A tiny file's piece can still wait after `end_file`,** though the ticket makes no exception.
   After `echo hi >tiny`, `pieces tiny missing` prints nothing. Nor do 262 files made by
   `yes | head -c 1000` before a missing one. This is NOTES.md's open question.
2. **Resuming doesn't notice an edit before the place, or another list.** Take line 10's checkpoint
   from `pieces a b c`, and put a line at the top of b. The resumed run exits with 0, and the backup
   holds a b that never existed, with four bytes twice. Resuming with `a c b` also exits with 0, and
   joins the front of b to the end of c.
3. **`--unchanged` is taken on trust.** After b is rewritten at the same size, its line is the same.
4. **A client that resumes inside a file and gives no more of it gets no error.** Its `end_file` and
   `begin_file` are both ignored, so the next file is joined on. I resumed 399,999 bytes into a run of
   zeros, made both calls and pushed a file of 100 zeros, and got one piece, `zeros 0 400099`.
   README.md tells the client to refuse such a resume, and `pieces` does.
5. **Long holes that aren't collected keep 16 KiB each.** 50,000 of them took 800 MB.
6. **Sizes give a known file away.** b's pieces are 61825, 172279, 43978 and 21919 bytes in anyone's
   backup. And a checkpoint that I forged, with good checks, gave a piece of 5 zeros that b doesn't have.
7. **Settings that work badly are accepted.** With a `min_size` of 1, a fill of 0x96 is cut at 0.7 MB/s.
   With `min_size` equal to `average_size`, all pieces have one size, whatever the content.

### What I tried, with no fault found

- **The released library against my own model in C,** on a million generated streams with small
  settings and 1,500 with the defaults. Each was given three ways, mixing pushes, holes, unchanged
  files, `end_file`, late collection and resuming, with sizes at each rule's edge and offsets up to
  2^63 - 1. Pieces, bytes and checkpoints agreed, and only tiny files waited after `end_file`.
- **Time,** on 3,000 mixes of settings, repetitive or nearly empty data, file sizes and push sizes,
  leaving out the two kinds of settings that work badly. None was out of line. The largest settings work.
- **The demo,** on 400 lists of empty, tiny, sparse, preallocated and repeated files, with and without
  marks. I resumed from all 12,500 lines with the finished files gone. I also gave it links, a
  directory, files in /proc, a named pipe that blocks, its own output, a full or closed output, holes of
  1 TiB, a file cut short and damaged checkpoints.

### What's called proved

README.md said that it's proved that no piece has the last byte given until `end_file` or `finish`.
Less is proved: that such a byte ends a file. In a copy, I let `pass_over_file` release its piece at
once. Every claim was still proved, and two tests failed. The committed code keeps the rule.

## 2027-01-07, at 2fb27d2

This looked where the review above didn't. The code is the same, so that review's bug is still open. I
found no bug in the library, and one more in the demo. The files a, b and c are as above.

### Bug: after a failed write, the demo prints checkpoints that lead past the lost lines

In bash, with a size limit standing in for a disk that fills up and is then cleared:

    mkfifo p q
    (trap '' XFSZ; ulimit -S -f 1; exec pieces a p q >out) &
    sleep 1; prlimit --pid $! --fsize=unlimited; cat b >p; sleep 1; kill $!
    pieces --resume "$(tail -1 out | cut -d' ' -f5)" a b c >>out

- **The right answer:** resuming from the last whole line completes the backup, so no checkpoint should
  follow a line that was lost. SPEC.md says that the pieces rebuild the input, and README.md says to save
  a checkpoint only once its piece and all before it are stored. NOTES.md lets the demo report the
  failure late, but doesn't say that it leaves a gap.
- **What it did:** out has 16 lines of the 18. `data 288587 307` and `data 288894 61825` are missing, and
  line 7 is garbled. Neither run printed a warning, and the resumed one exited with 0. A longer failure
  lost 761 of the 2,604 lines for `seq 1 20000000`, and a non-blocking pipe with a slow reader lost 1,177.
  That last run wasn't interrupted, so it reported the failure and exited with 1. But it had printed the
  backup's last line, which leaves nothing to resume.

### For the owner to decide

1. **In some ordinary files, deleting one record changes every later piece.** README.md says only that
   recovery "depends on the data". It happens when the records have one length, and the text that they
   share happens to have a mark. All pieces are then about `min_size`, and the cuts don't recover.

       seq -f '%07.0f INFO health check passed for the upstream service on port 2415, nothing to do' 1000000 >log
       sed 1d log >log2

   All 5,236 pieces of log2 are new, which is 86 MB. With port 2414, one piece of 89 KB is. I searched for
   that port, and 20 of the 65,535 have a mark. But the odds grow with the shared text: 8 of 500 random
   formats with a fixed 1 KiB header in each 4 KiB record did the same. Lines of varying length were fine.
   A cure would move cuts, so the choice may be just to warn of it.
2. **chunker.h misleads about a checkpoint in a long run of zeros.** It says that a checkpoint is "for the
   place after the last piece that `next` returned", and "can be made at any time". Only README.md gives
   the exception. I pushed the first 500,000 bytes of "head", a million zeros and "tail", collected
   `data 0 4`, and then took a checkpoint. It resumes at 499,999. Pushing from the piece's end, as that
   comment suggests, gave `zeros 4 1499995` and no error.
3. **`pieces` doesn't notice a file that changes while it's read,** and no page says so. It exits with 0,
   and may list contents that never existed. A sparse file of 40 MiB and 4 bytes that I cut to 30 MiB,
   well ahead of the reading, was listed as 40 MiB. When I wrote into its hole and then into the data
   before that, both ahead of the reading, the lines matched neither the old file nor the new.

### What I tried, with no fault found

- **What an edit costs on real data:** 30 edits each in compilers and shared libraries, a tar file, JSON,
  a log, UTF-16 and counters, and deleting a tiny file from four real folders. No edit cost over 320 KiB.
  Nearly empty or padded pages, which have few marks, cost up to 4.3 MiB.
- **The released library as a C client meets it,** on 2,000 generated streams. The pieces and checkpoints
  were the same with each chunker moved in memory and passed among eight threads at every step, and with
  pushes that lie against unmapped pages and are overwritten at once. Null empty pushes work. Failing
  each allocation in turn inside `chunker_TRY`, 3,432 in all, gave the right status and leaked nothing.
  Valgrind found no bad access, leak or race in a sample. A C++ caller works, as do C99 and static builds.
- **One argument changed at a time:** a single push of 4.25 GiB, collecting one piece per push, and
  collecting nothing until after 27 million files. The cuts were the same, and no run took over 9 s.
- **The demo,** killed 204 times at random moments and resumed from its last whole line, and with a file
  replaced, deleted or appended to while it was read.
