Ball 2 (game 1, frame 1) knocks over all ten pins

10.4 s, STOPPED in step park: upside_down
  Symptom  A pin is wedged in the chute at the top of the wheel.
  Cause    It went into its pocket upside down, and the chute takes pins only base first.
  Danger   The table would have set a pin on its head.
  Repair   Turn the pin over, and restart.

        [ bin:  1 ]<--------......<(v)     deck       table       bin
                             belt  (o)    o o o o    . . . .    . . . .
        [=================]        (o)     o o o      . . .      . . .
    #                              (o)      o o        . .        . .
    #                              (o)       o          .          o
                                   (o)
                                   (o)
         i   i   i    i            (o)    sweep shaft at 345 degrees
  ~~~~~~~~~~~~~~~~~~~~~~~~~pit: 2  wheel  table shaft at 345 degrees

o pin   n nudged   ? off its spot   x fallen   v upside down   . empty
From the side, # is the sweep, [==] the table and i a row of pins. The bowler is to the left.

0 games, 2 frames, 4 balls, 1 call for help. The machine ran for 0:00:27.
