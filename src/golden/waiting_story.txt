Ball 1 (game 1, frame 1) knocks over all ten pins

0.0 s, guard: the sweep drops, to guard the machine from another ball.
        [ bin: 10 ]<--------o.....<(.)     deck       table       bin
                             belt  (.)    x x x x    . . . .    o o o o
    #   [=================]        (.)     x x x      . . .      o o o
    #                              (.)      x x        . .        o o
                                   (.)       x          .          o
                                   (.)
                                   (.)
          x   x   x    x           (.)    sweep shaft at 0 degrees
  ~~~~~~~~~~~~~~~~~~~~~~~~~pit: 0  wheel  table shaft at 0 degrees

0.8 s, settle: the machine waits for rocking pins to fall.
        [ bin: 10 ]<--------o.....<(.)     deck       table       bin
                             belt  (.)    x x x x    . . . .    o o o o
        [=================]        (.)     x x x      . . .      o o o
                                   (.)      x x        . .        o o
                                   (.)       x          .          o
                                   (.)
    #                              (.)
    #     x   x   x    x           (.)    sweep shaft at 60 degrees
  ~~~~~~~~~~~~~~~~~~~~~~~~~pit: 0  wheel  table shaft at 0 degrees

2.8 s, reach: the table comes down to feel for standing pins.
        [ bin: 10 ]<--------o.....<(.)     deck       table       bin
                             belt  (.)    x x x x    . . . .    o o o o
        [=================]        (.)     x x x      . . .      o o o
                                   (.)      x x        . .        o o
                                   (.)       x          .          o
                                   (.)
    #                              (.)
    #     x   x   x    x           (.)    sweep shaft at 60 degrees
  ~~~~~~~~~~~~~~~~~~~~~~~~~pit: 0  wheel  table shaft at 0 degrees

5.2 s, lift: the grippers have closed, and the table lifts what they found.
        [ bin: 10 ]<--------o.....<(.)     deck       table       bin
                             belt  (.)    x x x x    . . . .    o o o o
                                   (.)     x x x      . . .      o o o
                                   (.)      x x        . .        o o
                                   (.)       x          .          o
                                   (.)
    #   [=================]        (.)
    #     x   x   x    x           (.)    sweep shaft at 60 degrees
  ~~~~~~~~~~~~~~~~~~~~~~~~~pit: 0  wheel  table shaft at 180 degrees

6.4 s, rake: the sweep rakes the deck into the pit.
        [ bin: 10 ]<--------o.....<(.)     deck       table       bin
                             belt  (.)    x x x x    . . . .    o o o o
                                   (.)     x x x      . . .      o o o
                                   (.)      x x        . .        o o
        [=================]        (.)       x          .          o
                                   (.)
    #                              (.)
    #     x   x   x    x           (.)    sweep shaft at 60 degrees
  ~~~~~~~~~~~~~~~~~~~~~~~~~pit: 0  wheel  table shaft at 270 degrees

7.8 s, back: the deck is clear, and the sweep comes back.
        [ bin: 10 ]<--------o.....<(.)     deck       table       bin
                             belt  (.)    . . . .    . . . .    o o o o
        [=================]        (.)     . . .      . . .      o o o
                                   (.)      . .        . .        o o
                                   (.)       .          .          o
                                   (.)
                        #          (.)
                        #          (.)    sweep shaft at 165 degrees
  ~~~~~~~~~~~~~~~~~~~~~~~~~pit: 10 wheel  table shaft at 0 degrees

9.2 s, load: the table is empty, and waits for ten pins from the bin.
        [ bin: 10 ]<--------o.....<(.)     deck       table       bin
                             belt  (.)    . . . .    . . . .    o o o o
        [=================]        (.)     . . .      . . .      o o o
                                   (.)      . .        . .        o o
                                   (.)       .          .          o
                                   (.)
    #                              (.)
    #                              (v)    sweep shaft at 270 degrees
  ~~~~~~~~~~~~~~~~~~~~~~~~~pit: 9  wheel  table shaft at 0 degrees

9.4 s, set: the table takes its pins down.
        [ bin:  0 ]<--------o.....<(.)     deck       table       bin
                             belt  (.)    . . . .    o o o o    . . . .
        [=================]        (.)     . . .      o o o      . . .
         i   i   i    i            (.)      . .        o o        . .
                                   (.)       .          o          .
                                   (.)
    #                              (v)
    #                              (o)    sweep shaft at 270 degrees
  ~~~~~~~~~~~~~~~~~~~~~~~~~pit: 8  wheel  table shaft at 0 degrees

11.8 s, rise: the table has let go, and rises.
        [ bin:  1 ]<--------......<(.)     deck       table       bin
                             belt  (.)    o o o o    . . . .    . . . .
                                   (.)     o o o      . . .      . . .
                                   (v)      o o        . .        . .
                                   (o)       o          .          o
                                   (o)
    #   [=================]        (o)
    #    i   i   i    i            (o)    sweep shaft at 270 degrees
  ~~~~~~~~~~~~~~~~~~~~~~~~~pit: 5  wheel  table shaft at 180 degrees

13.0 s, park: the sweep and the table go home.
        [ bin:  1 ]<--------......<(.)     deck       table       bin
                             belt  (.)    o o o o    . . . .    . . . .
                                   (v)     o o o      . . .      . . .
                                   (o)      o o        . .        . .
        [=================]        (o)       o          .          o
                                   (o)
    #                              (o)
    #    i   i   i    i            (o)    sweep shaft at 270 degrees
  ~~~~~~~~~~~~~~~~~~~~~~~~~pit: 4  wheel  table shaft at 270 degrees

14.2 s, ready: the cycle is over, but the bowler waits for an upside-down pin.
        [ bin:  1 ]<--------......<(v)     deck       table       bin
                             belt  (o)    o o o o    . . . .    . . . .
    #   [=================]        (o)     o o o      . . .      . . .
    #                              (o)      o o        . .        . .
                                   (o)       o          .          o
                                   (o)
                                   (o)
         i   i   i    i            (o)    sweep shaft at 0 degrees
  ~~~~~~~~~~~~~~~~~~~~~~~~~pit: 2  wheel  table shaft at 0 degrees

14.2 s, STOPPED in step ready: upside_down
  Symptom  A pin is wedged in the chute at the top of the wheel.
  Cause    It went into its pocket upside down, and the chute takes pins only base first.
  Danger   The table would have set a pin on its head.
  Repair   Turn the pin over, and restart.

        [ bin:  1 ]<--------......<(v)     deck       table       bin
                             belt  (o)    o o o o    . . . .    . . . .
    #   [=================]        (o)     o o o      . . .      . . .
    #                              (o)      o o        . .        . .
                                   (o)       o          .          o
                                   (o)
                                   (o)
         i   i   i    i            (o)    sweep shaft at 0 degrees
  ~~~~~~~~~~~~~~~~~~~~~~~~~pit: 2  wheel  table shaft at 0 degrees

o pin   n nudged   ? off its spot   x fallen   v upside down   . empty
From the side, # is the sweep, [==] the table and i a row of pins. The bowler is to the left.
