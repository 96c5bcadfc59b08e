# Notes

## Open questions about the spec
- **Is the last ball of a game a "first ball"?** A bonus ball in the tenth frame can be the first
  at its rack and leave pins standing. Nobody will bowl at those, so the machine clears them and
  sets ten for the next game.
- **What happens after a call for help?** The spec stops there. Here a mechanic makes the repair
  that the explanation describes and the cycle carries on, so one input can hold many jams.
- **Which machine is it?** The spec names no make, stock or timings. This one has 21 pins, and its
  angles, sizes and speeds are invented. They aren't service data for a real pinsetter.

## Rules that must always hold
1. Every pin is in exactly one place: none is lost, and none appears from nowhere.
2. The sweep and the table never enter the same space.
3. After a first ball, the standing pins are put back where they stood, or the machine stops and
   calls for help.
4. After a strike or a second ball, I get ten pins, each on its spot.
5. The machine never calls for help when nothing is wrong, and never hangs.
6. The scoreboard shows the score that the rules of ten-pin bowling give.
