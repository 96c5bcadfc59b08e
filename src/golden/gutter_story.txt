Ball 4 (game 1, frame 3) knocks over no pins

0.0 s, gutter: the ball missed the pins, and the machine only sends it back.
        [ bin:  5 ]<--------.o.o.o<(o)     deck       table       bin
                             belt  (o)    o o o o    . . . .    o . . o
    #   [=================]        (o)     o o o      . . .      o . o
    #                              (.)      o o        . .        . .
                                   (.)       o          .          o
                                   (.)
                                   (.)
         i   i   i    i            (.)    sweep shaft at 0 degrees
  ~~~~~~~~~~~~~~~~~~~~~~~~~pit: 0  wheel  table shaft at 0 degrees

2.0 s, ready: the lane is ready for the next ball.
        [ bin:  7 ]<--------o.o.o.<(o)     deck       table       bin
                             belt  (.)    o o o o    . . . .    o . . o
    #   [=================]        (.)     o o o      . . .      o . o
    #                              (.)      o o        . .        o o
                                   (.)       o          .          o
                                   (.)
                                   (.)
         i   i   i    i            (.)    sweep shaft at 0 degrees
  ~~~~~~~~~~~~~~~~~~~~~~~~~pit: 0  wheel  table shaft at 0 degrees

o pin   n nudged   ? off its spot   x fallen   v upside down   . empty
From the side, # is the sweep, [==] the table and i a row of pins. The bowler is to the left.
