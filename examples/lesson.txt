# One game, with one of each fault.
X
1 2 3 4 5 6 8 9 nudged:7       # A split. The 7 slides a little, and is put back just there.
7
1 2 3 5 6 8 9 10 off-spot:4    # The 4 slides out of its gripper's reach.
/
X upside-down:5                # The 5 goes up the wheel the wrong way round.
1 3 5 6 9 10 slip:8            # The table drops the 8.
2 4 8
1 2 3 4 5 7 8 9 early-cam      # The sweep starts before the table is clear.
/
-
/
X
X
X
X
1 2 3 4 5 6 7 8 9              # The last ball leaves a pin, which is cleared for the next game.
