Ball 1 (game 1, frame 1) knocks over all ten pins
seconds       0    1    2    3    4    5    6    7    8    9    10   11   12   13   14
step          |guard        |reach            |rake         |load        |rise       |ready
                  |settle               |lift        |back   |set              |park
sweep motor   ####____________________________##############___________________######_
table motor   ______________########################_________########################_
sweep_home    #______________________________________________________________________#
sweep_guard   ____#############################_____________####################______
sweep_rear    _______________________________________#________________________________
sweep_zone    _________________________________############___________________________
table_home    ###############_______________________##########_______________________#
table_bottom  __________________________#________________________________#____________
table_clear   ________________________________#________________________________#______
table_zone    ____________________############_____________________############_______
bin_full      ###############################################_________________________
pins standing ...........................................................XXXXXXXXXXXXX
     fallen   XXXXXXXXXXXXXXXXXXXXXXXXXXXXXXXXXXXXXXX.................................
     in pit   .......................................XXXX99998888777766665555444433332
     in wheel ...........................................11112222333344445555666677778
     on belt  1111111111111111111111111111111111111111111111111.......................
     in bin   XXXXXXXXXXXXXXXXXXXXXXXXXXXXXXXXXXXXXXXXXXXXXXX..11111111111111111111111
     in table ...............................................XXXXXXXXXXXX.............

Ball 2 (game 1, frame 2) knocks over no pins, and is a foul
seconds       0    1    2
step          |gutter
                        |ready
sweep motor   ___________
table motor   ___________
sweep_home    ###########
sweep_guard   ___________
sweep_rear    ___________
sweep_zone    ___________
table_home    ###########
table_bottom  ___________
table_clear   ___________
table_zone    ___________
bin_full      ___________
pins standing XXXXXXXXXXX
     fallen   ...........
     in pit   2221111....
     in wheel 88888888888
     on belt  ...11112222
     in bin   11111111111
     in table ...........

Ball 3 (game 1, frame 2) knocks over all ten pins
seconds       0    1    2    3    4    5    6    7    8    9    10   11   12
step          |guard        |rake         |load               |rise       |ready
                  |settle          |back          |set              |park
sweep motor   ####__________##############__________________________######_
table motor   ____________________________________########################_
sweep_home    #___________________________________________________________#
sweep_guard   ____###########_____________###########################______
sweep_rear    _____________________#_______________________________________
sweep_zone    _______________############__________________________________
table_home    #####################################_______________________#
table_bottom  ________________________________________________#____________
table_clear   ______________________________________________________#______
table_zone    __________________________________________############_______
bin_full      _____________________________________________________________
pins standing ................................................XXXXXXXXXXXXX
     fallen   XXXXXXXXXXXXXXXXXXXXX........................................
     in pit   .....................XXX999988887777666655554444333322221111.
     in wheel 7777666655554444333322222222222233334444555566667777888888888
     on belt  3333333333333333333333333333333322221111................11112
     in bin   111122223333444455556666777788889999....111111111111111111111
     in table ....................................XXXXXXXXXXXX.............

A column is 0.2 s. # is on, ! is a stop, and in a count X is ten and + is more.
