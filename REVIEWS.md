# Reviews

## 2027-01-09, at 013772f

No bug was found.

### For the owner to decide
README.md or NOTES.md already names each of these.
1. **Most second-ball gutters still get a whole cycle.** `1 2 3` and then `gutter` takes 10.6 s, with
   no `gutter` step, where the ticket says 2.0 s and leaves the pins as they stand. This is the open
   question in NOTES.md, and it isn't a rare case: with `gutter` for each of the 3,927 misses in
   `bowl --games 10000 --faults 0`, not one cycle is saved.
2. **A file whose lines end in carriage returns alone can be scored wrongly, with no warning.**
   `1 2 3\r4 5\r6\r7\r` is one ball that takes seven pins, and not four balls. If the file starts
   with a comment, as `bowl`'s output does, all of it is that comment: 100,000 games come to
   `0 games, 0 frames, 0 balls`. Both exit with 0. CR LF is read rightly.
3. **Faults on a rack's last ball are accepted and never mentioned.** For `1 2 3` and then
   `4 5 off-spot:7 slip:8 early-cam`, `jams` says `0 calls for help`. A trainee who wrote a slipped
   cam there isn't told why nothing stopped, and the next ball finds it mended.
4. **`watch` can say that the lane is ready, and then stop.** For `X upside-down:1,2,3,4,5` it prints
   `14.2 s, ready: the lane is ready for the next ball`, and then five stops, from 14.2 s to 17.4 s.
   The bowler is waiting for those pins, but nothing that's printed says so.

### What was tried
- The given cases, and 6,000 generated inputs with 1.1 million balls, against a separate reader and
  scorer that share no code with the program. They had fouls, gutter balls, several faults on a ball,
  unfinished games, words in any order, tabs, CR LF, long comments that look like balls, and damaged
  lines. The sheets, titles, counts, stops, exit codes and bad lines' numbers all agreed.
- For those inputs, apart from the longest: each chart column and each picture has 21 pins, the two
  agree on the counts and on when each stop comes, and the last picture has the right rack. The bin
  loses pins only at a load, the summary's time is the sum of the charts', and `--ball` shows the
  same chart as a whole run.
- Empty input, 20 million balls, a 300 MB line, UTF-16, escape codes, two byte order marks, and
  options at and past their limits.
- A file that's reached by a link, or is replaced, overwritten or cut short while it's read. The
  same games twice, and the output piped back in or appended to the input. Input that comes a line at
  a time and ends in a bad one, a slow reader, 1 to 16 cores, and a processor without AVX-512.

## 2027-01-09, a second review, at 49323ac

No bug was found. This review looked where the one above didn't, and that one's four points stand.

### For the owner to decide
Both follow the input rules in README.md, and both give a score that wasn't meant, with exit code 0.
1. **A `/` on a rack's first ball is scored as a strike.** No score sheet has one there, so it most
   likely means that a line is missing. Without its `-` line, examples/lesson.txt is still a whole
   game, and scores 215 in place of 195. Refusing that `/` would point to the place.
2. **Counts that are copied from a score sheet can pass for pin numbers.** The lines `7`, `/`, `9`,
   `-`, `8`, `1` are marked `1 /`, `1 -`, `1 1`, and score 14 where the bowler had 37. The help says
   "the pins that fell", and doesn't say that `7` is the 7 pin.

### What was tried
- 300,000 balls, thick with faults, fouls and gutter balls, against a separate machine that runs a
  tick at a time and carries its state from ball to ball. Every chart cell, step and stop agreed, as
  did the running time, and the deck, table, bin slots, wheel, belt, pit and angles in 2.9 million
  pictures from `watch` and `jams`. That machine was written from this program's sequence and cams,
  so it checks the look-ups and the drawing, and not the design or the side view's outlines.
- The fast reader, on every line of up to four characters from `0129X-/#.:`, space and CR, and of up
  to six from `0129` and space. The 36,544 bad ones were each refused with the right line number, on
  both sides of a section's edge. The good ones, and every set of pins with five line endings, gave
  the right pins at 64 offsets. Also 30 odd lines by hand, such as `- slip:7,` and `010`.
- The gutter ticket's promise that other input prints what it did, as fast, against a build of
  c1428b2. All five commands printed the same bytes for 15,000 games. Times were the same or up to
  6% longer, and `score -q`, `chart` and `watch` ran within about 1% as many instructions.
- Typing at a terminal: each ball is answered at once, and Ctrl-D or a bad line ends the run. Pipes
  that don't block, a byte order mark that comes a byte at a time, and stopping and resuming a run.
- A named pipe, a folder, a closed or partly read standard input, file names that start with `-` or
  aren't UTF-8, and output that reaches a file size limit.
- 300,000 lines of one kind, for eight kinds. The worst, with 11 faults on each ball, took 0.13 s
  and 24 MB at most.
