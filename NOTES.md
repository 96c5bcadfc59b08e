# Notes

## Open questions about the spec
None.

## Rules that must always hold
1. Every pin is in exactly one place: none is lost, and none appears from nowhere.
2. The sweep and the table never enter the same space.
3. After a first ball, the standing pins are put back where they stood, or the machine stops and
   calls for help.
4. After a strike or a second ball, I get ten pins, each on its spot.
5. The machine never calls for help when nothing is wrong, and never hangs.
6. The scoreboard shows the score that the rules of ten-pin bowling give.
7. What a foul knocks over never changes any score.
8. After any foul, ten pins stand. Unless it was the last ball at its rack, the pins that it left
   are put back as after any first ball, and never swept away.
9. Through a foul cycle too, every pin is in exactly one place, and the sweep never meets the table.
10. Writing `gutter` for `-` never changes a score sheet.
11. A gutter ball never calls for help.
12. A `/` is never scored as a strike.
13. A carriage return never hides a ball, or joins two into one.
14. `watch` never says that the lane is ready while one of that ball's stops is still to come.

## Other rules
- The ball that ends a game is the last at its rack, even if it's also the first. The machine clears
  what it leaves, and sets ten for the next game.
- After a call for help, a mechanic makes the repair that the explanation describes and the cycle
  carries on, so one input can hold many jams.
- The machine has 21 pins. Its angles, sizes and speeds are invented, and aren't service data for a
  real pinsetter.
- Only the `!` marks a stop in a chart. The motor rows show what runs in the 0.2 s after the restart.
- The reason `a carriage return can't end a line: use line feeds` comes before any other that its
  line has. White space is a space, a tab, a form feed or a carriage return, in a comment too.
- Upside-down pins leave the pit first.
- The next ball is bowled as soon as the machine is ready, and repairs take no time, so the running
  time is the machine's own.
- The bowler also waits for any upside-down pin to reach the top of the wheel, so every jam comes
  during the ball whose line has the fault. If a stop comes as `ready` begins or later, `watch` heads
  that step `ready: the cycle is over, but the bowler waits for an upside-down pin.`
- Only an upside-down pin can jam the last ball at a rack. Other faults are accepted there and do no
  harm, since the table doesn't pick anything up. A strike isn't such a ball unless it ends the
  game: the table still comes down to feel for pins, so a slipped cam jams it.
- `watch` explains such an `off-spot`, `slip` or `early-cam` once, between blank lines after the
  title, whether or not the ball also has an upside-down pin. `jams` lists only calls for help.
- A slipped cam is back in its place for the next ball, even if it caused no jam.
- The mechanic stands an off-spot pin on its own spot. A dropped pin goes back where it stood.
- `X` and `x` mean "every pin that's standing", on either ball. The scoreboard decides whether that's
  a strike or a spare.
- `/` means the same on a rack's second ball, also after `-`, `gutter` or a foul. On a first ball,
  foul or not, it's a bad line: `/ is a spare, and this is a rack's first ball`. A tenth-frame ball
  after a strike or a spare is a first ball.
- The score "so far" leaves out any frame that's unfinished or waiting for a bonus.
- A bad line ends the run. What was printed for the lines before it stays printed.
- If the output's reader goes away, as after `| head`, the run ends quietly with 141.

### Fouls
- `foul` may stand anywhere on a line, any number of times. The line must still say what fell, and is
  checked as any other is. A foul isn't a fault, and never calls for help by itself.
- A foul scores as a ball that took no pins, also as a bonus, and is marked `F`. Unless it's the last
  at its rack, the next ball is that rack's second, at ten pins, and taking them all is a spare.
- A foul on the last ball at a rack has the cycle that it would have had anyway. Any other has a
  miss's if no pin fell, and a strike's if all did.
- Otherwise its cycle is a first ball's until `back` ends. Then `load` waits for a full bin, and
  takes only the pins for the table's empty grippers. A nudged pin stays nudged, and the new pins
  stand on their spots. Faults stop it as they do any first ball.
- The distributor fills the empty slots in its usual order. Pictures show just which are empty, also
  during the next ball.
- A foul's title names the pins that fell, and ends `, and is a foul`. `watch` has other words for a
  `load` that begins with pins in the table. The summary counts fouls only if there were any.
- `bowl --fouls N` makes about N percent of the balls fouls, whether or not they have a fault. With
  0, a seed gives the games that it gave before there were fouls.

### Gutter balls
- `gutter` says that nothing fell. It can't be repeated, or mixed with pin numbers, `X`, `/` or `-`,
  and the reason for such a line names it. It may have `foul` beside it.
- With any of the five faults, `nudged` included, the reason is `a gutter ball can't have faults`,
  whichever pins are standing.
- It's scored, marked and titled as `-` is, or as `- foul`.
- If ten pins stand on their spots, the machine goes from `ready` to `gutter`, foul or not, and is
  `ready` again 2.0 s later. The sweep and the table stay at home, the wheel and the distributor run
  on, and the summary counts the time.
- A gutter ball that's the last at its rack, and finds a pin down or nudged, has the whole cycle of a
  `-`, with no `gutter` step.
- The slots that a foul emptied go on filling through a gutter ball, and into the next frame.
- The help and the message for an unknown word mention `gutter` and `foul`. `bowl` never writes
  `gutter`.
