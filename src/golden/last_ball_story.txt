Ball 2 (game 1, frame 1) knocks over pins 4 5

Only an upside-down pin can jam a rack's last ball: the table stays up while the sweep rakes.

0.0 s, guard: the sweep drops, to guard the machine from another ball.
        [ bin: 10 ]<--------o.....<(o)     deck       table       bin
                             belt  (o)    ? o o o    . . . .    o o o o
    #   [=================]        (o)     x x o      . . .      o o o
    #                              (.)      . .        . .        o o
                                   (.)       .          .          o
                                   (.)
                                   (.)
                 ix   i            (.)    sweep shaft at 0 degrees
  ~~~~~~~~~~~~~~~~~~~~~~~~~pit: 0  wheel  table shaft at 0 degrees

0.8 s, settle: the machine waits for rocking pins to fall.
        [ bin: 10 ]<--------o....o<(o)     deck       table       bin
                             belt  (o)    ? o o o    . . . .    o o o o
        [=================]        (.)     x x o      . . .      o o o
                                   (.)      . .        . .        o o
                                   (.)       .          .          o
                                   (.)
    #                              (.)
    #            ix   i            (.)    sweep shaft at 60 degrees
  ~~~~~~~~~~~~~~~~~~~~~~~~~pit: 0  wheel  table shaft at 0 degrees

2.8 s, rake: the sweep rakes the deck into the pit.
        [ bin: 10 ]<--------ooo.o.<(.)     deck       table       bin
                             belt  (.)    ? o o o    . . . .    o o o o
        [=================]        (.)     x x o      . . .      o o o
                                   (.)      . .        . .        o o
                                   (.)       .          .          o
                                   (.)
    #                              (.)
    #            ix   i            (.)    sweep shaft at 60 degrees
  ~~~~~~~~~~~~~~~~~~~~~~~~~pit: 0  wheel  table shaft at 0 degrees

4.2 s, back: the deck is clear, and the sweep comes back.
        [ bin: 10 ]<--------oooo..<(.)     deck       table       bin
                             belt  (.)    . . . .    . . . .    o o o o
        [=================]        (.)     . . .      . . .      o o o
                                   (.)      . .        . .        o o
                                   (.)       .          .          o
                                   (.)
                        #          (.)
                        #          (.)    sweep shaft at 165 degrees
  ~~~~~~~~~~~~~~~~~~~~~~~~~pit: 7  wheel  table shaft at 0 degrees

5.6 s, load: the table is empty, and waits for ten pins from the bin.
        [ bin: 10 ]<--------oooo..<(.)     deck       table       bin
                             belt  (.)    . . . .    . . . .    o o o o
        [=================]        (.)     . . .      . . .      o o o
                                   (.)      . .        . .        o o
                                   (.)       .          .          o
                                   (.)
    #                              (v)
    #                              (o)    sweep shaft at 270 degrees
  ~~~~~~~~~~~~~~~~~~~~~~~~~pit: 5  wheel  table shaft at 0 degrees

5.8 s, set: the table takes its pins down.
        [ bin:  0 ]<--------oooo..<(.)     deck       table       bin
                             belt  (.)    . . . .    o o o o    . . . .
        [=================]        (.)     . . .      o o o      . . .
         i   i   i    i            (.)      . .        o o        . .
                                   (.)       .          o          .
                                   (.)
    #                              (v)
    #                              (o)    sweep shaft at 270 degrees
  ~~~~~~~~~~~~~~~~~~~~~~~~~pit: 5  wheel  table shaft at 0 degrees

8.2 s, rise: the table has let go, and rises.
        [ bin:  4 ]<--------......<(.)     deck       table       bin
                             belt  (.)    o o o o    . . . .    . . . .
                                   (.)     o o o      . . .      o . .
                                   (v)      o o        . .        o o
                                   (o)       o          .          o
                                   (o)
    #   [=================]        (o)
    #    i   i   i    i            (o)    sweep shaft at 270 degrees
  ~~~~~~~~~~~~~~~~~~~~~~~~~pit: 2  wheel  table shaft at 180 degrees

8.6 s, park: the sweep and the table go home.
        [ bin:  4 ]<--------......<(.)     deck       table       bin
                             belt  (.)    o o o o    . . . .    . . . .
                                   (.)     o o o      . . .      o . .
                                   (v)      o o        . .        o o
                                   (o)       o          .          o
                                   (o)
    #   [=================]        (o)
    #    i   i   i    i            (o)    sweep shaft at 270 degrees
  ~~~~~~~~~~~~~~~~~~~~~~~~~pit: 2  wheel  table shaft at 210 degrees

10.4 s, STOPPED in step park: upside_down
  Symptom  A pin is wedged in the chute at the top of the wheel.
  Cause    It went into its pocket upside down, and the chute takes pins only base first.
  Danger   The table would have set a pin on its head.
  Repair   Turn the pin over, and restart.

        [ bin:  4 ]<--------......<(v)     deck       table       bin
                             belt  (o)    o o o o    . . . .    . . . .
    #   [=================]        (o)     o o o      . . .      o . .
    #                              (o)      o o        . .        o o
                                   (o)       o          .          o
                                   (o)
                                   (o)
         i   i   i    i            (.)    sweep shaft at 0 degrees
  ~~~~~~~~~~~~~~~~~~~~~~~~~pit: 0  wheel  table shaft at 345 degrees

10.6 s, ready: the lane is ready for the next ball.
        [ bin:  4 ]<--------......<(o)     deck       table       bin
                             belt  (o)    o o o o    . . . .    . . . .
    #   [=================]        (o)     o o o      . . .      o . .
    #                              (o)      o o        . .        o o
                                   (o)       o          .          o
                                   (o)
                                   (o)
         i   i   i    i            (.)    sweep shaft at 0 degrees
  ~~~~~~~~~~~~~~~~~~~~~~~~~pit: 0  wheel  table shaft at 0 degrees

o pin   n nudged   ? off its spot   x fallen   v upside down   . empty
From the side, # is the sweep, [==] the table and i a row of pins. The bowler is to the left.
