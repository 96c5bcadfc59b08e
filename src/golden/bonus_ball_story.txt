Ball 12 (game 1, frame 10) knocks over pins 1 2 3

0.0 s, guard: the sweep drops, to guard the machine from another ball.
        [ bin:  1 ]<--------......<(o)     deck       table       bin
                             belt  (o)    n o o o    . . . .    . . . .
    #   [=================]        (o)     o o o      . . .      . . .
    #                              (o)      x x        . .        . .
                                   (o)       x          .          o
                                   (o)
                                   (o)
          x   x  i    i            (o)    sweep shaft at 0 degrees
  ~~~~~~~~~~~~~~~~~~~~~~~~~pit: 2  wheel  table shaft at 0 degrees

0.8 s, settle: the machine waits for rocking pins to fall.
        [ bin:  1 ]<--------.....o<(o)     deck       table       bin
                             belt  (o)    n o o o    . . . .    . . . .
        [=================]        (o)     o o o      . . .      . . .
                                   (o)      x x        . .        . .
                                   (o)       x          .          o
                                   (o)
    #                              (o)
    #     x   x  i    i            (o)    sweep shaft at 60 degrees
  ~~~~~~~~~~~~~~~~~~~~~~~~~pit: 1  wheel  table shaft at 0 degrees

2.8 s, rake: the sweep rakes the deck into the pit.
        [ bin:  1 ]<--------o.o.o.<(o)     deck       table       bin
                             belt  (o)    n o o o    . . . .    . . . .
        [=================]        (o)     o o o      . . .      . . .
                                   (o)      x x        . .        . .
                                   (o)       x          .          o
                                   (o)
    #                              (o)
    #     x   x  i    i            (.)    sweep shaft at 60 degrees
  ~~~~~~~~~~~~~~~~~~~~~~~~~pit: 0  wheel  table shaft at 0 degrees

4.2 s, back: the deck is clear, and the sweep comes back.
        [ bin:  3 ]<--------o.o.o.<(o)     deck       table       bin
                             belt  (o)    . . . .    . . . .    . . . .
        [=================]        (o)     . . .      . . .      . . .
                                   (o)      . .        . .        o o
                                   (o)       .          .          o
                                   (.)
                        #          (.)
                        #          (.)    sweep shaft at 165 degrees
  ~~~~~~~~~~~~~~~~~~~~~~~~~pit: 10 wheel  table shaft at 0 degrees

5.6 s, load: the table is empty, and waits for ten pins from the bin.
        [ bin:  5 ]<--------.o.o.o<(o)     deck       table       bin
                             belt  (o)    . . . .    . . . .    o . . .
        [=================]        (o)     . . .      . . .      o . .
                                   (.)      . .        . .        o o
                                   (.)       .          .          o
                                   (.)
    #                              (o)
    #                              (o)    sweep shaft at 270 degrees
  ~~~~~~~~~~~~~~~~~~~~~~~~~pit: 8  wheel  table shaft at 0 degrees

9.4 s, set: the table takes its pins down.
        [ bin:  0 ]<--------.o....<(.)     deck       table       bin
                             belt  (o)    . . . .    o o o o    . . . .
        [=================]        (o)     . . .      o o o      . . .
         i   i   i    i            (o)      . .        o o        . .
                                   (o)       .          o          .
                                   (o)
    #                              (o)
    #                              (o)    sweep shaft at 270 degrees
  ~~~~~~~~~~~~~~~~~~~~~~~~~pit: 3  wheel  table shaft at 0 degrees

11.8 s, rise: the table has let go, and rises.
        [ bin:  1 ]<--------...o.o<(o)     deck       table       bin
                             belt  (o)    o o o o    . . . .    . . . .
                                   (o)     o o o      . . .      . . .
                                   (o)      o o        . .        . .
                                   (o)       o          .          o
                                   (o)
    #   [=================]        (o)
    #    i   i   i    i            (o)    sweep shaft at 270 degrees
  ~~~~~~~~~~~~~~~~~~~~~~~~~pit: 0  wheel  table shaft at 180 degrees

13.0 s, park: the sweep and the table go home.
        [ bin:  1 ]<--------o.o.o.<(o)     deck       table       bin
                             belt  (o)    o o o o    . . . .    . . . .
                                   (o)     o o o      . . .      . . .
                                   (o)      o o        . .        . .
        [=================]        (o)       o          .          o
                                   (o)
    #                              (o)
    #    i   i   i    i            (.)    sweep shaft at 270 degrees
  ~~~~~~~~~~~~~~~~~~~~~~~~~pit: 0  wheel  table shaft at 270 degrees

14.2 s, ready: the lane is ready for the next ball.
        [ bin:  3 ]<--------.o.o.o<(o)     deck       table       bin
                             belt  (o)    o o o o    . . . .    . . . .
    #   [=================]        (o)     o o o      . . .      . . .
    #                              (o)      o o        . .        o o
                                   (o)       o          .          o
                                   (.)
                                   (.)
         i   i   i    i            (.)    sweep shaft at 0 degrees
  ~~~~~~~~~~~~~~~~~~~~~~~~~pit: 0  wheel  table shaft at 0 degrees

o pin   n nudged   ? off its spot   x fallen   v upside down   . empty
From the side, # is the sweep, [==] the table and i a row of pins. The bowler is to the left.
