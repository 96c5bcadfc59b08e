Ball 1 (game 1, frame 1) knocks over pins 1 2 3 4 5 6 8

4.6 s, STOPPED in step reach: off_spot
  Symptom  The table stopped at 135 degrees, before it got to the bottom.
  Cause    The ball slid pin 7 out of the grippers' reach.
  Danger   The table would have driven down on a pin's head.
  Repair   Stand each such pin on its spot, and restart.

        [ bin: 10 ]<--------o.....<(.)     deck       table       bin
                             belt  (.)    ? x o o    . . . .    o o o o
                                   (.)     x x x      . . .      o o o
                                   (.)      x x        . .        o o
                                   (.)       x          .          o
                                   (.)
    #   [=================]        (.)
    #     x   x   x   ix           (.)    sweep shaft at 60 degrees
  ~~~~~~~~~~~~~~~~~~~~~~~~~pit: 0  wheel  table shaft at 135 degrees

5.4 s, STOPPED in step lift: dropped_pin
  Symptom  The table gripped pins 7 9 10, and now holds pin 7.
  Cause    The grippers let go of pins 9 10.
  Danger   The sweep would have taken a pin that the bowler left standing.
  Repair   Hang each dropped pin in its gripper as it was, and restart.

        [ bin: 10 ]<--------o.....<(.)     deck       table       bin
                             belt  (.)    . x x x    o . . .    o o o o
                                   (.)     x x x      . . .      o o o
                                   (.)      x x        . .        o o
                                   (.)       x          .          o
                                   (.)
    #   [=================]        (.)
    #     x   x   x   ix           (.)    sweep shaft at 60 degrees
  ~~~~~~~~~~~~~~~~~~~~~~~~~pit: 0  wheel  table shaft at 195 degrees

5.8 s, STOPPED in step rake: interlock
  Symptom  Both motors cut out: sweep at 75 degrees, table at 225.
  Cause    The table_clear cam has slipped, and started the sweep 60 degrees early.
  Danger   In another 0.2 s the sweep would have hit the table.
  Repair   Crank the table up to home, reset the cam, and restart.

        [ bin: 10 ]<--------o.....<(.)     deck       table       bin
                             belt  (.)    . x . .    o . o o    o o o o
                                   (.)     x x x      . . .      o o o
                                   (.)      x x        . .        o o
                                   (.)       x          .          o
                                   (.)
       #[=================]        (.)
       #  x   x   x   ix           (.)    sweep shaft at 75 degrees
  ~~~~~~~~~~~~~~~~~~~~~~~~~pit: 0  wheel  table shaft at 225 degrees

13.4 s, STOPPED in step ready: upside_down
  Symptom  A pin is wedged in the chute at the top of the wheel.
  Cause    It went into its pocket upside down, and the chute takes pins only base first.
  Danger   The table would have set a pin on its head.
  Repair   Turn the pin over, and restart.

        [ bin: 10 ]<--------o.....<(v)     deck       table       bin
                             belt  (v)    o . o o    . . . .    o o o o
    #   [=================]        (o)     . . .      . . .      o o o
    #                              (o)      . .        . .        o o
                                   (o)       .          .          o
                                   (o)
                                   (o)
                      i            (.)    sweep shaft at 0 degrees
  ~~~~~~~~~~~~~~~~~~~~~~~~~pit: 0  wheel  table shaft at 0 degrees

14.2 s, STOPPED in step ready: upside_down
  Symptom  A pin is wedged in the chute at the top of the wheel.
  Cause    It went into its pocket upside down, and the chute takes pins only base first.
  Danger   The table would have set a pin on its head.
  Repair   Turn the pin over, and restart.

        [ bin: 10 ]<--------o....o<(v)     deck       table       bin
                             belt  (o)    o . o o    . . . .    o o o o
    #   [=================]        (o)     . . .      . . .      o o o
    #                              (o)      . .        . .        o o
                                   (o)       .          .          o
                                   (o)
                                   (.)
                      i            (.)    sweep shaft at 0 degrees
  ~~~~~~~~~~~~~~~~~~~~~~~~~pit: 0  wheel  table shaft at 0 degrees

o pin   n nudged   ? off its spot   x fallen   v upside down   . empty
From the side, # is the sweep, [==] the table and i a row of pins. The bowler is to the left.

0 games, 1 frame, 2 balls, 5 calls for help. The machine ran for 0:00:25.
