Ball 3 (game 1, frame 2) knocks over all ten pins
seconds       0    1    2    3    4    5    6    7    8    9    10   11   12   13   14
step          |guard        |reach            |rake         |load        |rise       |ready
                  |settle               |lift        |back   |set              |park
sweep motor   ####____________________________##############___________________######____
table motor   ______________########################_________########################____
sweep_home    #______________________________________________________________________####
sweep_guard   ____#############################_____________####################_________
sweep_rear    _______________________________________#___________________________________
sweep_zone    _________________________________############______________________________
table_home    ###############_______________________##########_______________________####
table_bottom  __________________________#________________________________#_______________
table_clear   ________________________________#________________________________#_________
table_zone    ____________________############_____________________############__________
bin_full      __________________________________________#####____________________________
pins standing ...........................................................XXXXXXXXXXXXXXXX
     fallen   XXXXXXXXXXXXXXXXXXXXXXXXXXXXXXXXXXXXXXX....................................
     in pit   11.....................................XXX999988887777666655554444333322221
     in wheel 8888887777666655554444333322221111........111122223333444455556666777788888
     on belt  ..1111222233333333333333333333333333332222111111..........................1
     in bin   222222222222223333444455556666777788889999XXXXX.111111111111111111111111111
     in table ...............................................XXXXXXXXXXXX................
upside_down                                                                         !   !

seconds       15
step          |ready

sweep motor   ____
table motor   ____
sweep_home    ####
sweep_guard   ____
sweep_rear    ____
sweep_zone    ____
table_home    ####
table_bottom  ____
table_clear   ____
table_zone    ____
bin_full      ____
pins standing XXXX
     fallen   ....
     in pit   111.
     in wheel 8888
     on belt  1112
     in bin   1111
     in table ....
upside_down      !

A column is 0.2 s. # is on, ! is a stop, and in a count X is ten and + is more.
