# Bowling Pin Machine

This program simulates a pinsetter, for a trainee mechanic who needs to see what happens behind a
bowling lane. A sweep, a lifting wheel, a distributor and a setting table circulate 21 pins, in
ticks of 0.2 s. You say what each ball knocked over and what went wrong, and it prints scores, timing
charts and explanations of jams.

## An example

Build the program, and write a line for each ball. Here the bowler gets a strike, then a spare, and
then nine pins. The second ball slides the 4 pin off its spot.

```sh
stet build -o tmp/pinsetter
cat > tmp/balls.txt <<END
X
1 2 3 5 6 8 9 10 off-spot:4
/
1 2 3 4 5 6 8
7 9
END
```

The `score` command prints the score sheet.

```sh
tmp/pinsetter score tmp/balls.txt
```

```text
Game 1: 46 so far
|  1  |  2  |  3  |  4  |  5  |  6  |  7  |  8  |  9  |   10  |
| X   | 8 / | 7 2 |     |     |     |     |     |     |       |
|  20 |  37 |  46 |     |     |     |     |     |     |       |

0 games, 3 frames, 5 balls, 1 call for help. The machine ran for 0:01:04.
```

The `jams` command explains that call for help.

```sh
tmp/pinsetter jams tmp/balls.txt
```

```text
Ball 2 (game 1, frame 2) knocks over pins 1 2 3 5 6 8 9 10

4.6 s, STOPPED in step reach: off_spot
  Symptom  The table stopped at 135 degrees, before it got to the bottom.
  Cause    The ball slid pin 4 out of the grippers' reach.
  Danger   The table would have driven down on a pin's head.
  Repair   Stand each such pin on its spot, and restart.

        [ bin:  4 ]<--------.o.o.o<(o)     deck       table       bin
                             belt  (o)    o x x x    . . . .    . . . .
                                   (o)     ? x x      . . .      o . .
                                   (o)      x x        . .        o o
                                   (.)       x          .          o
                                   (.)
    #   [=================]        (.)
    #     x   x  ix   ix           (.)    sweep shaft at 60 degrees
  ~~~~~~~~~~~~~~~~~~~~~~~~~pit: 0  wheel  table shaft at 135 degrees

o pin   n nudged   ? off its spot   x fallen   v upside down   . empty
From the side, # is the sweep, [==] the table and i a row of pins. The bowler is to the left.

0 games, 3 frames, 5 balls, 1 call for help. The machine ran for 0:01:04.
```

## The commands

The file examples/lesson.txt is a whole game that has one of each fault. Try each command on it.

```sh
tmp/pinsetter score examples/lesson.txt            # score sheets; -q for just the summary
tmp/pinsetter jams examples/lesson.txt             # why the machine stopped, and the repair
tmp/pinsetter watch examples/lesson.txt --ball 2   # a picture at each step of a cycle
tmp/pinsetter chart examples/lesson.txt --ball 9   # motors, cams and pins, tick by tick
tmp/pinsetter bowl --games 1000 --faults 5 --seed 7 | tmp/pinsetter score -q
```

With no file a command reads standard input, and with no `--ball` it shows every ball. `bowl` makes
up games in which about `--faults` percent of the balls have a fault, and about `--fouls` percent are
fouls. The exit code is 1 for a bad line of input, and 2 for a bad command line or a failed read or
write. A jam isn't an error.

## The input

Each line is a ball: the numbers of the pins that fell, `X` for all that were standing, or `-` for
none. On a rack's second ball, `/` also means all. On a first ball it's a bad line, foul or not, and
that includes a tenth-frame ball after a strike or a spare. `#` starts a comment. When one game ends,
the next begins.

A number names a pin: 7 is the 7 pin, not seven pins. Counts that are copied from a score sheet can
pass for pin numbers, and are scored as such.

Only a line feed ends a line, so a file whose lines end in carriage returns alone can't be read. A
line is bad if a carriage return in it has something other than white space both before it and after
it, even in a comment. Any other carriage return counts as a space, so CR LF works.

A line can also have faults, and a fault can name several pins, as in `slip:7,10`.

| Fault | What happens | What the machine does |
|-|-|-|
| `nudged:7` | The pin slides, but stays in its gripper's reach | Puts it back where it stood |
| `off-spot:7` | The pin slides out of reach | Stops as the table meets its head |
| `slip:7` | The pin's gripper lets go of it | Stops before the sweep can take it |
| `upside-down:7` | The fallen pin goes up the wheel the wrong way round | Stops as it wedges in the chute |
| `early-cam` | A slipped cam starts the sweep while the table is low | The interlock cuts both motors |

A rack's last ball is its second, or the one that ends the game, even if that's a bonus ball at ten
pins. Only an upside-down pin can jam it: the table stays up while the sweep rakes. If such a ball
has `off-spot`, `slip` or `early-cam`, `watch` says so under its title. `nudged` alone doesn't bring
that note, and `jams` lists only calls for help.

After a stop, a mechanic makes the repair and the cycle goes on. The whole control sequence is the
table in src/sequence.stet, and the cams are in src/shafts.stet. The kinds of cycle, and what the
machine does in each, are in src/kinds.stet.

Add `foul` anywhere on a line if the bowler stepped over the foul line, as in `1 2 3 foul`. It scores
nothing, and the sheet marks it `F`. Unless it's the last ball at its rack, the second is then bowled
at all ten pins. The table keeps the pins that were left, waits for a full bin, and takes only those
for its empty grippers. A foul isn't a fault, and needs no help.

Write `gutter` in place of `-` if the ball left the lane. It scores as `-` does, and may be a foul,
but can't have faults. The machine doesn't cycle: it spends 2.0 s in the step `gutter`, while the
wheel and the distributor run on. The exception is a rack's last ball that finds a pin down or
nudged. The next ball needs ten pins on their spots, so that one has the whole cycle of a `-`.

## What's proved

The compiler has proved each of these for any balls, including fouls and gutter balls, and for any
of those faults. The proofs start once a line has been read, and stop before the text is laid out.

### The machine
- No pin is ever lost or gained. There are always 21, and each ball, tick and repair takes every pin
  along its route (src/pins.stet) to a place that no other pin has. The pit is a heap, so a pin
  there has no position.
- The sweep and the table never touch. That's proved of their outlines at each tick, which are the
  tables of heights and distances in src/shafts.stet. There's no motion between ticks.
- After a first ball, the standing pins are back where they stood, nudged or not, except that one
  that was out of reach is on its spot. After a strike or a rack's last ball, ten pins stand on
  their spots.
- After any foul, ten pins stand. The pins that a first ball leaves are never swept away, even if
  it's a foul. They go back as above, and the new ones stand on their spots.
- The machine stops once for each upside-down pin. Unless the ball is its rack's last, it also stops
  once if any pin is out of reach, once if any is dropped, and once for a slipped cam. It stops for
  nothing else, and every cycle ends.
- A gutter ball never calls for help. If ten pins stand on their spots, the machine is ready 2.0 s
  after it sees the ball. All that time the pins stand, and the sweep and the table are at home.
- Between balls the sweep and the table are at home, and as many pins stand as the scoreboard says.

### The scoreboard
- The rules of bowling, which are written out in src/rules.stet, decide which ball is the last at a
  rack and when a game ends. The score sheets are cut into games at the same places.
- Each frame gets the running total that the rules give, or a blank while a ball that counts toward
  it is still to come.
- What a foul knocks over never changes a score. It counts as a ball that took no pins, also as a
  bonus.
- Writing `gutter` for `-` never changes a score. It can come at any rack, and leaves the game and
  the pins as `-` does.
- A line that's read as `/` is never played as a strike. It's refused on a rack's first ball, and on
  the second it's a spare or a foul.

### The shortcuts
To be fast, the commands don't run the machine a tick at a time. They look each cycle up in tables,
and cut a long input into *batches* of lines, which the cores share. The code that fills the tables
isn't proved. Instead `stet prove` checks every entry (src/proofs), and the proofs go on from there.
- The lane that the commands run (src/lane.stet) gives each ball the pins left standing, the time
  and the calls for help that the machine does. Its totals add those up and count the fouls. Between
  balls, the same slots of the bin are empty as in the machine. src/model.stet says what a run of
  balls has to come to.
- It plays every ball up to the first that can't have happened, and fails there. Which pins and
  faults a ball can have is taken from `Ball.is_possible`, which the code uses too.
- A core may play a batch early, from a *guess* at how the lane will stand. That never changes the
  totals or the jams.
- Playing a batch always ends, and the lane's own code crashes only if the input is too long to
  count.
- Pictures and charts are drawn from a *film*, which is the record of one ball's cycle
  (src/film.stet). Each of its ticks has 21 pins, with the sweep clear of the table, and the last has
  the rack that the machine sets.
- A film has as many stops as its ball has calls for help, each for a fault that the ball has.

That `score` and `jams` start each batch at its first ball isn't proved, but is checked on every call.

## What's only tested

- **Reading.** What a line means, the reason given for a bad one, and its number are only tested.
  The fast reader is compared with the parser. It hands each ball on in two forms, for the sheets
  and for the machine, and all that's proved is that those agree. Generated games test that a
  carriage return never hides a ball or joins two, and that a `/` is marked as a spare or refused.
- **The machine's design.** Tests check the order and timing of its steps, which pin is the
  upside-down one, and that the outlines do touch when the sweep is over the deck and the table is
  low.
- **The text.** Tests check a sheet's layout, that each total is printed under its frame, and the
  score in a heading such as `Game 1: 195`. They check the marks, including that `gutter` has the
  mark of `-`, and the summary, the charts, the pictures and the explanations. A chart has its own
  tables of pin counts, which the proof of a film's 21 pins doesn't cover. Each cycle's story is
  checked never to say that the lane is ready while a stop is still to come.
- **The rest of a film.** Where the pins and the shafts are at each tick, and when each stop comes,
  are compared with the machine for every recorded cycle, with and without each fault. So are the
  bin's slots, for every set of pins that a foul can take, through its cycle and the next ball's.
- **The commands.** They hand each batch to the lane and the sheets, and print in order from several
  cores. Their whole output is compared with that of src/plain, a slow version, on real and
  generated input, and so are each cycle's chart and pictures. A script makes their reads and writes
  fail.
- **Made-up games.** `bowl` is only tested, and so is the scoreboard that it shares with src/plain
  (src/game.stet).

`stet prove` checks the proofs, and `stet test --scripts` runs the tests.

## How it's fast

Between balls the conveyors can stand in only 196 ways, apart from which of the bin's slots a foul
has emptied. So the machine is run a tick at a time when the program is built, from each of those
with each kind of ball, and the commands look its cycles up (src/cycles.stet, src/reels.stet). The
scoreboard is a table too (src/turns.stet). Lines are read with vector instructions (src/skim.stet),
reports are copied from ready-made pieces, and a long input is shared among the cores
(src/tally.stet, src/gallery.stet).

These times are for the games that `bowl` writes, on four cores at 2.6 GHz with AVX-512. A hundred
thousand games are a million frames.

| Command | Games | Output | To /dev/null | To a file | Peak memory |
|-|-|-|-|-|-|
| `score -q` | 100,000 | a line | 5 ms | 6 ms | 4 MB |
| `score` | 100,000 | 21 MB | 6 ms | 9 ms | 5 MB |
| `jams` | 100,000 | 24 MB | 6 ms | 9 ms | 5 MB |
| `chart` | 10,000 | 307 MB | 9 ms | 47 ms | 7 MB |
| `watch` | 10,000 | 1.1 GB | 17 ms | 160 ms | 8 MB |

With `STET_CORES=1` they take about 3 MB, and up to three times as long to /dev/null. Without
AVX-512, `watch` draws half as fast. One foul in a hundred balls adds up to about a tenth to a time.
