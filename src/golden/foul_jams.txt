Ball 1 (game 1, frame 1) knocks over pins 1 2 3 7, and is a foul

4.6 s, STOPPED in step reach: off_spot
  Symptom  The table stopped at 135 degrees, before it got to the bottom.
  Cause    The ball slid pin 4 out of the grippers' reach.
  Danger   The table would have driven down on a pin's head.
  Repair   Stand each such pin on its spot, and restart.

        [ bin: 10 ]<--------o.....<(.)     deck       table       bin
                             belt  (.)    x o o n    . . . .    o o o o
                                   (.)     ? o o      . . .      o o o
                                   (.)      x x        . .        o o
                                   (.)       x          .          o
                                   (.)
    #   [=================]        (.)
    #     x   x  i    ix           (.)    sweep shaft at 60 degrees
  ~~~~~~~~~~~~~~~~~~~~~~~~~pit: 0  wheel  table shaft at 135 degrees

5.4 s, STOPPED in step lift: dropped_pin
  Symptom  The table gripped pins 4 5 6 8 9 10, and now holds pins 4 5 6 9 10.
  Cause    The grippers let go of pin 8.
  Danger   The sweep would have taken a pin that the bowler left standing.
  Repair   Hang each dropped pin in its gripper as it was, and restart.

        [ bin: 10 ]<--------o.....<(.)     deck       table       bin
                             belt  (.)    x x . .    . . o n    o o o o
                                   (.)     . . .      o o o      o o o
                                   (.)      x x        . .        o o
                                   (.)       x          .          o
                                   (.)
    #   [=================]        (.)
    #     x   x  i    ix           (.)    sweep shaft at 60 degrees
  ~~~~~~~~~~~~~~~~~~~~~~~~~pit: 0  wheel  table shaft at 195 degrees

14.2 s, STOPPED in step ready: upside_down
  Symptom  A pin is wedged in the chute at the top of the wheel.
  Cause    It went into its pocket upside down, and the chute takes pins only base first.
  Danger   The table would have set a pin on its head.
  Repair   Turn the pin over, and restart.

        [ bin:  7 ]<--------......<(v)     deck       table       bin
                             belt  (o)    o o o n    . . . .    . o o o
    #   [=================]        (o)     o o o      . . .      o o o
    #                              (o)      o o        . .        . .
                                   (.)       o          .          o
                                   (.)
                                   (.)
         i   i   i    i            (.)    sweep shaft at 0 degrees
  ~~~~~~~~~~~~~~~~~~~~~~~~~pit: 0  wheel  table shaft at 0 degrees

o pin   n nudged   ? off its spot   x fallen   v upside down   . empty
From the side, # is the sweep, [==] the table and i a row of pins. The bowler is to the left.

0 games, 1 frame, 2 balls, 2 fouls, 3 calls for help. The machine ran for 0:00:25.
