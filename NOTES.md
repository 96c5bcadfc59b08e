# Notes

## Open questions about the spec
None.

## Rules that must always hold
1. Every pin is in exactly one place: none is lost, and none appears from nowhere.
2. The sweep and the table never enter the same space.
3. Unless a ball is the last at its rack, the pins that it leaves are put back where they stood, or
   the machine stops and calls for help. They're never swept away, even after a foul.
4. After a strike or a rack's last ball, ten pins stand, each on its spot. After any foul, ten pins
   stand.
5. The machine never hangs, and never calls for help when nothing is wrong. A gutter ball never
   calls for help.
6. The scoreboard shows the score that the rules of ten-pin bowling give. What a foul knocks over
   never changes a score, and a `/` is never scored as a strike.
7. Writing `gutter` for `-` never changes a score sheet.
8. A carriage return never hides a ball, or joins two into one.
9. `watch` never says that the lane is ready while one of that ball's stops is still to come.

## Other rules
These are the ones that neither SPEC.md nor README.md gives.

### Reading the input
- `x` means the same as `X`. Either can be a strike or a spare, and the scoreboard decides which.
- A line says what fell in just one way: pin numbers, or a single `X`, `/`, `-` or `gutter`. That
  holds for a foul's line too, which is checked as any other is. `foul` may be repeated.
- The reason for a line that mixes `gutter` with another of those ways, or repeats it, names
  `gutter`.
- With any of the five faults, `nudged` included, a gutter ball's reason is
  `a gutter ball can't have faults`, whichever pins are standing.
- The reason for a `/` on a first ball is `/ is a spare, and this is a rack's first ball`.
- The reason `a carriage return can't end a line: use line feeds` comes before any other that its
  line has. White space is a space, a tab, a form feed or a carriage return, in a comment too.
- The help and the message for an unknown word mention `gutter` and `foul`.
- A bad line ends the run. What was printed for the lines before it stays printed.

### The machine
- Its angles, sizes and speeds are invented, and aren't service data for a real pinsetter.
- The next ball is bowled as soon as the machine is ready, and repairs take no time, so the running
  time is the machine's own. It includes the time of a gutter ball.
- Upside-down pins leave the pit first. The bowler waits for each to reach the top of the wheel, so
  every jam comes during the ball whose line has the fault.
- Unless a strike ends the game, the table still comes down to feel for pins, so a slipped cam jams
  it. A slipped cam is back in its place for the next ball, even if it caused no jam.
- A foul on a rack's last ball has the cycle that it would have had anyway. Any other has a miss's
  if no pin fell, and a strike's if all did. Otherwise it has a first ball's until `back` ends, and
  goes on to `load`.
- The distributor fills the slots that a foul emptied in its usual order. It goes on through the
  next ball, even a gutter ball, and into the next frame.

### What's printed
- The score "so far" leaves out any frame that's unfinished or waiting for a bonus.
- Taking all ten pins on the ball after a foul, at the same rack, is a spare.
- A foul's title names the pins that fell, and ends `, and is a foul`. A gutter ball has the title
  of a `-`. The summary counts fouls only if there were any.
- Only the `!` marks a stop in a chart. The motor rows show what runs in the 0.2 s after the restart.
- A picture shows just which of the bin's slots are empty, also after a foul.
- `watch` has other words for a `load` that begins with pins in the table.
- If a stop comes as `ready` begins or later, `watch` heads that step
  `ready: the cycle is over, but the bowler waits for an upside-down pin.`
- `watch` gives its note about a last ball's faults once, between blank lines, whether or not the
  ball also has an upside-down pin.
- `bowl` picks its fouls whether or not they have a fault, and never writes `gutter`.
- If the output's reader goes away, as after `| head`, the run ends quietly with 141.
