# Reviews

## 2027-01-07, at 88cf487

I found no bug in the library, and one small one in the demo. The examples use the files from
`seq 1 50000 >a`, `seq 50001 100000 >b` and `seq 100001 150000 >c`, and the default settings.

### Bug: resuming inside a pipe can take nine times as long as starting again

    image() { head -c 64G /dev/zero; cat a; }
    image | pieces /dev/stdin >out
    image | pieces --resume "$(head -1 out | cut -d' ' -f5)" /dev/stdin

- **The right answer:** the remaining lines, in no more time than the whole backup took, which was
  17 s. A pipe has to be read again, but the bytes before the place needn't be cut or fingerprinted.
  A mostly empty disk image that's piped in is an ordinary backup, and NOTES.md's rule 4 says that an
  interruption costs nothing.
- **What it did:** it printed the right lines, after 2 min 35 s. With 8 GiB it took 18 s against 1.8,
  and near the end of 2 GiB of random data 5.3 s against 4.1. Resuming in a regular file took 2 ms.

### For the owner to decide

README.md or NOTES.md names each of these gaps. I tried them, and each could hurt a user.

1. **A tiny file's piece can still wait after `end_file`,** though the ticket makes no exception.
   After `echo hi >tiny`, `pieces tiny missing` prints nothing. Nor do 262 files made by
   `yes | head -c 1000` before a missing one. This is NOTES.md's open question.
2. **Resuming doesn't notice an edit before the place, or another list.** Take line 10's checkpoint
   from `pieces a b c`, and put a line at the top of b. The resumed run exits with 0, and the backup
   holds a b that never existed, with four bytes twice. Resuming with `a c b` also exits with 0, and
   joins the front of b to the end of c.
3. **`--unchanged` is taken on trust.** After b is rewritten at the same size, its line is the same.
4. **A client that resumes inside a file and gives no more of it gets no error.** Its `end_file` and
   `begin_file` are both ignored, so the next file is joined on. I resumed 399,999 bytes into a run of
   zeros, made both calls and pushed a file of 100 zeros, and got one piece, `zeros 0 400099`.
   README.md tells the client to refuse such a resume, and `pieces` does.
5. **Long holes that aren't collected keep 16 KiB each.** 50,000 of them took 800 MB.
6. **Sizes give a known file away.** b's pieces are 61825, 172279, 43978 and 21919 bytes in anyone's
   backup. And a checkpoint that I forged, with good checks, gave a piece of 5 zeros that b doesn't have.
7. **Settings that work badly are accepted.** With a `min_size` of 1, a fill of 0x96 is cut at 0.7 MB/s.
   With `min_size` equal to `average_size`, all pieces have one size, whatever the content.

### What I tried, with no fault found

- **The released library against my own model in C,** on a million generated streams with small
  settings and 1,500 with the defaults. Each was given three ways, mixing pushes, holes, unchanged
  files, `end_file`, late collection and resuming, with sizes at each rule's edge and offsets up to
  2^63 - 1. Pieces, bytes and checkpoints agreed, and only tiny files waited after `end_file`.
- **Time,** on 3,000 mixes of settings, repetitive or nearly empty data, file sizes and push sizes,
  leaving out the two kinds of settings that work badly. None was out of line. The largest settings work.
- **The demo,** on 400 lists of empty, tiny, sparse, preallocated and repeated files, with and without
  marks. I resumed from all 12,500 lines with the finished files gone. I also gave it links, a
  directory, files in /proc, a named pipe that blocks, its own output, a full or closed output, holes of
  1 TiB, a file cut short and damaged checkpoints.

### What's called proved

README.md said that it's proved that no piece has the last byte given until `end_file` or `finish`.
Less is proved: that such a byte ends a file. In a copy, I let `pass_over_file` release its piece at
once. Every claim was still proved, and two tests failed. The committed code keeps the rule.
