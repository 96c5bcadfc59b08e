# Notes

## Open questions about the spec
- **Is the last ball of a game a "first ball"?** A bonus ball in the tenth frame can be the first
  at its rack and leave pins standing. Nobody will bowl at those, so the machine clears them and
  sets ten for the next game.
- **What happens after a call for help?** The spec stops there. Here a mechanic makes the repair
  that the explanation describes and the cycle carries on, so one input can hold many jams.
- **Which machine is it?** The spec names no make, stock or timings. This one has 21 pins, and its
  angles, sizes and speeds are invented. They aren't service data for a real pinsetter.
- **Should a stop show in a chart's motor rows?** Repairs take no time, so those rows show what runs
  in the 0.2 s after the restart, and only the `!` marks the stop. They could be off in that column.
- **Does a carriage return by itself end a line?** Here it counts as a space. So a file with only
  those is one line, and may be scored as one ball or one comment. It could be refused, or split.

## Rules that must always hold
1. Every pin is in exactly one place: none is lost, and none appears from nowhere.
2. The sweep and the table never enter the same space.
3. After a first ball, the standing pins are put back where they stood, or the machine stops and
   calls for help.
4. After a strike or a second ball, I get ten pins, each on its spot.
5. The machine never calls for help when nothing is wrong, and never hangs.
6. The scoreboard shows the score that the rules of ten-pin bowling give.

## Other rules
- The next ball is bowled as soon as the machine is ready, and repairs take no time, so the running
  time is the machine's own.
- The bowler also waits for any upside-down pin to reach the top of the wheel, so every jam comes
  during the ball whose line has the fault.
- Only an upside-down pin can jam the last ball at a rack. Other faults are accepted there and do no
  harm, since the table doesn't pick anything up. A strike isn't such a ball unless it ends the
  game: the table still comes down to feel for pins, so a slipped cam jams it.
- A slipped cam is back in its place for the next ball, even if it caused no jam.
- The mechanic stands an off-spot pin on its own spot. A dropped pin goes back where it stood.
- `X`, `x` and `/` all mean "every pin that's standing", on either ball. The scoreboard decides
  whether that's a strike or a spare.
- The score "so far" leaves out any frame that's unfinished or waiting for a bonus.
- A bad line ends the run. What was printed for the lines before it stays printed.
- If the output's reader goes away, as after `| head`, the run ends quietly with 141.
