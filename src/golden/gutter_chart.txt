Ball 1 (game 1, frame 1) knocks over no pins
seconds       0    1    2
step          |gutter
                        |ready
sweep motor   ___________
table motor   ___________
sweep_home    ###########
sweep_guard   ___________
sweep_rear    ___________
sweep_zone    ___________
table_home    ###########
table_bottom  ___________
table_clear   ___________
table_zone    ___________
bin_full      ###########
pins standing XXXXXXXXXXX
     fallen   ...........
     in pit   ...........
     in wheel ...........
     on belt  11111111111
     in bin   XXXXXXXXXXX
     in table ...........

A column is 0.2 s. # is on, ! is a stop, and in a count X is ten and + is more.
