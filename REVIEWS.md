# Reviews

## 2027-01-09, at 013772f

No bug was found.

### For the owner to decide
README.md or NOTES.md already names each of these.
1. **Most second-ball gutters still get a whole cycle.** `1 2 3` and then `gutter` takes 10.6 s, with
   no `gutter` step, where the ticket says 2.0 s and leaves the pins as they stand. This is the open
   question in NOTES.md, and it isn't a rare case: with `gutter` for each of the 3,927 misses in
   `bowl --games 10000 --faults 0`, not one cycle is saved.
2. **A file whose lines end in carriage returns alone can be scored wrongly, with no warning.**
   `1 2 3\r4 5\r6\r7\r` is one ball that takes seven pins, and not four balls. If the file starts
   with a comment, as `bowl`'s output does, all of it is that comment: 100,000 games come to
   `0 games, 0 frames, 0 balls`. Both exit with 0. CR LF is read rightly.
3. **Faults on a rack's last ball are accepted and never mentioned.** For `1 2 3` and then
   `4 5 off-spot:7 slip:8 early-cam`, `jams` says `0 calls for help`. A trainee who wrote a slipped
   cam there isn't told why nothing stopped, and the next ball finds it mended.
4. **`watch` can say that the lane is ready, and then stop.** For `X upside-down:1,2,3,4,5` it prints
   `14.2 s, ready: the lane is ready for the next ball`, and then five stops, from 14.2 s to 17.4 s.
   The bowler is waiting for those pins, but nothing that's printed says so.

### What was tried
- The given cases, and 6,000 generated inputs with 1.1 million balls, against a separate reader and
  scorer that share no code with the program. They had fouls, gutter balls, several faults on a ball,
  unfinished games, words in any order, tabs, CR LF, long comments that look like balls, and damaged
  lines. The sheets, titles, counts, stops, exit codes and bad lines' numbers all agreed.
- For those inputs, apart from the longest: each chart column and each picture has 21 pins, the two
  agree on the counts and on when each stop comes, and the last picture has the right rack. The bin
  loses pins only at a load, the summary's time is the sum of the charts', and `--ball` shows the
  same chart as a whole run.
- Empty input, 20 million balls, a 300 MB line, UTF-16, escape codes, two byte order marks, and
  options at and past their limits.
- A file that's reached by a link, or is replaced, overwritten or cut short while it's read. The
  same games twice, and the output piped back in or appended to the input. Input that comes a line at
  a time and ends in a bad one, a slow reader, 1 to 16 cores, and a processor without AVX-512.
