Ball 2 (game 1, frame 1) knocks over no pins
seconds       0    1    2    3    4    5    6    7    8    9    10
step          |guard        |rake         |load        |rise       |ready
                  |settle          |back   |set              |park
sweep motor   ####__________##############___________________######_
table motor   _____________________________########################_
sweep_home    #____________________________________________________#
sweep_guard   ____###########_____________####################______
sweep_rear    _____________________#________________________________
sweep_zone    _______________############___________________________
table_home    ##############################_______________________#
table_bottom  _________________________________________#____________
table_clear   _______________________________________________#______
table_zone    ___________________________________############_______
bin_full      #############################_________________________
pins standing 777777777777777777777....................XXXXXXXXXXXXX
     fallen   ......................................................
     in pit   .....................777666655554444333322221111......
     in wheel 333322221111............111122223333444455556666777777
     on belt  111122223333444444444444444444332211..................
     in bin   XXXXXXXXXXXXXXXXXXXXXXXXXXXXX.112233444444444444444444
     in table .............................XXXXXXXXXXXX.............

A column is 0.2 s. # is on, ! is a stop, and in a count X is ten and + is more.
