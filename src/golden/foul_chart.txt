Ball 1 (game 1, frame 1) knocks over pins 1 2 3, and is a foul
seconds       0    1    2    3    4    5    6    7    8    9    10   11   12   13   14
step          |guard        |reach            |rake         |load        |rise       |ready
                  |settle               |lift        |back   |set              |park
sweep motor   ####____________________________##############___________________######_
table motor   ______________########################_________########################_
sweep_home    #______________________________________________________________________#
sweep_guard   ____#############################_____________####################______
sweep_rear    _______________________________________#________________________________
sweep_zone    _________________________________############___________________________
table_home    ###############_______________________##########_______________________#
table_bottom  __________________________#________________________________#____________
table_clear   ________________________________#________________________________#______
table_zone    ____________________############_____________________############_______
bin_full      ###############################################_________________________
pins standing 77777777777777777777777777.................................XXXXXXXXXXXXX
     fallen   333333333333333333333333333333333333333.................................
     in pit   .......................................333322221111.....................
     in wheel ...........................................11112222333333333333333333333
     on belt  1111111111111111111111111111111111111111111111111.......................
     in bin   XXXXXXXXXXXXXXXXXXXXXXXXXXXXXXXXXXXXXXXXXXXXXXX7788888888888888888888888
     in table ..........................777777777777777777777XXXXXXXXXXXX.............

A column is 0.2 s. # is on, ! is a stop, and in a count X is ten and + is more.
