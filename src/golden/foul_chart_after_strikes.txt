Ball 1 (game 1, frame 1) knocks over all ten pins
seconds       0    1    2    3    4    5    6    7    8    9    10   11   12   13   14
step          |guard        |reach            |rake         |load        |rise       |ready
                  |settle               |lift        |back   |set              |park
sweep motor   ####____________________________##############___________________######_
table motor   ______________########################_________########################_
sweep_home    #______________________________________________________________________#
sweep_guard   ____#############################_____________####################______
sweep_rear    _______________________________________#________________________________
sweep_zone    _________________________________############___________________________
table_home    ###############_______________________##########_______________________#
table_bottom  __________________________#________________________________#____________
table_clear   ________________________________#________________________________#______
table_zone    ____________________############_____________________############_______
bin_full      ###############################################_________________________
pins standing ...........................................................XXXXXXXXXXXXX
     fallen   XXXXXXXXXXXXXXXXXXXXXXXXXXXXXXXXXXXXXXX.................................
     in pit   .......................................XXXX99998888777766665555444433332
     in wheel ...........................................11112222333344445555666677778
     on belt  1111111111111111111111111111111111111111111111111.......................
     in bin   XXXXXXXXXXXXXXXXXXXXXXXXXXXXXXXXXXXXXXXXXXXXXXX..11111111111111111111111
     in table ...............................................XXXXXXXXXXXX.............

Ball 2 (game 1, frame 2) knocks over all ten pins
seconds       0    1    2    3    4    5    6    7    8    9    10   11   12   13   14
step          |guard        |reach            |rake         |load        |rise       |ready
                  |settle               |lift        |back   |set              |park
sweep motor   ####____________________________##############___________________######_
table motor   ______________########################_________########################_
sweep_home    #______________________________________________________________________#
sweep_guard   ____#############################_____________####################______
sweep_rear    _______________________________________#________________________________
sweep_zone    _________________________________############___________________________
table_home    ###############_______________________##########_______________________#
table_bottom  __________________________#________________________________#____________
table_clear   ________________________________#________________________________#______
table_zone    ____________________############_____________________############_______
bin_full      ________________________________________________________________________
pins standing ...........................................................XXXXXXXXXXXXX
     fallen   XXXXXXXXXXXXXXXXXXXXXXXXXXXXXXXXXXXXXXX.................................
     in pit   2221111................................XXXX99998888777766665555444433332
     in wheel 888888888887777666655554444333322221111....11112222333344445555666677778
     on belt  ...111122223333333333333333333333333333333322221111.....................
     in bin   11111111111111122223333444455556666777788889999....111111111111111111111
     in table ...............................................XXXXXXXXXXXX.............

Ball 3 (game 1, frame 3) knocks over pins 1 2 3 4 5 6 7 8 9, and is a foul
seconds       0    1    2    3    4    5    6    7    8    9    10   11   12   13   14
step          |guard        |reach        |rake         |load            |rise       |ready
                  |settle               |lift    |back       |set              |park
sweep motor   ####________________________##############_______________________######_
table motor   ______________###############__________________########################_
sweep_home    #______________________________________________________________________#
sweep_guard   ____#########################_____________########################______
sweep_rear    ___________________________________#____________________________________
sweep_zone    _____________________________############_______________________________
table_home    ###############_______________##################_______________________#
table_bottom  __________________________#________________________________#____________
table_clear   ____________________________#____________________________________#______
table_zone    ____________________##########_______________________############_______
bin_full      ________________________________________________________________________
pins standing 11111111111111111111111111.................................XXXXXXXXXXXXX
     fallen   99999999999999999999999999999999999.....................................
     in pit   2221111............................999988887777666655554444333322221111.
     in wheel 888888888887777666655554444333322221111111122223333444455556666777788888
     on belt  ...111122223333333333333333333333333333333322221111....................1
     in bin   111111111111111222233334444555566667777888899991111222222222222222222222
     in table ..........................111111111111111111111XXXXXXXXXXXX.............
interlock                                  !

Ball 4 (game 1, frame 3) knocks over all ten pins
seconds       0    1    2    3    4    5    6    7    8    9    10   11   12
step          |guard        |rake         |load                  |rise       |ready
                  |settle          |back             |set              |park
sweep motor   ####__________##############_____________________________######_
table motor   _______________________________________########################_
sweep_home    #______________________________________________________________#
sweep_guard   ____###########_____________##############################______
sweep_rear    _____________________#__________________________________________
sweep_zone    _______________############_____________________________________
table_home    ########################################_______________________#
table_bottom  ___________________________________________________#____________
table_clear   _________________________________________________________#______
table_zone    _____________________________________________############_______
bin_full      ________________________________________________________________
pins standing ...................................................XXXXXXXXXXXXX
     fallen   XXXXXXXXXXXXXXXXXXXXX...........................................
     in pit   .....................XX999988887777666655554444333322221111.....
     in wheel 8887777666655554444333333333333333344445555666677778888888888887
     on belt  1112222333333333333333333333333333322221111............111122223
     in bin   222222222223333444455556666777788889999....111111111111111111111
     in table .......................................XXXXXXXXXXXX.............

A column is 0.2 s. # is on, ! is a stop, and in a count X is ten and + is more.
