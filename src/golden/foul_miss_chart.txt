Ball 1 (game 1, frame 1) knocks over no pins, and is a foul
seconds       0    1    2    3    4    5    6    7    8    9    10   11   12   13   14
step          |guard        |reach            |rake         |set              |park
                  |settle               |lift        |back              |rise       |ready
sweep motor   ####____________________________##############__________________######_
table motor   ______________########################________########################_
sweep_home    #_____________________________________________________________________#
sweep_guard   ____#############################_____________###################______
sweep_rear    _______________________________________#_______________________________
sweep_zone    _________________________________############__________________________
table_home    ###############_______________________#########_______________________#
table_bottom  __________________________#_______________________________#____________
table_clear   ________________________________#_______________________________#______
table_zone    ____________________############____________________############_______
bin_full      #######################################################################
pins standing XXXXXXXXXXXXXXXXXXXXXXXXXX................................XXXXXXXXXXXXX
     fallen   .......................................................................
     in pit   .......................................................................
     in wheel .......................................................................
     on belt  11111111111111111111111111111111111111111111111111111111111111111111111
     in bin   XXXXXXXXXXXXXXXXXXXXXXXXXXXXXXXXXXXXXXXXXXXXXXXXXXXXXXXXXXXXXXXXXXXXXXX
     in table ..........................XXXXXXXXXXXXXXXXXXXXXXXXXXXXXXXX.............

