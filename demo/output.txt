=== Overcast ===
Day 1: 178.761 Wh from the panel

Hour         Wh                        Mostly
00:00     0.000                        too dark
01:00     0.000                        too dark
02:00     0.000                        too dark
03:00     0.000                        too dark
04:00     0.000                        too dark
05:00     0.370                        taking all the panel gave
06:00     2.246  #                     taking all the panel gave
07:00     4.843  ####                  taking all the panel gave
08:00     8.410  #######               taking all the panel gave
09:00    13.989  ############          taking all the panel gave
10:00    17.433  ###############       taking all the panel gave
11:00    20.240  #################     taking all the panel gave
12:00    22.889  ####################  taking all the panel gave
13:00    20.903  ##################    taking all the panel gave
14:00    19.407  ################      taking all the panel gave
15:00    17.843  ###############       taking all the panel gave
16:00    13.162  ###########           taking all the panel gave
17:00     9.734  ########              taking all the panel gave
18:00     4.870  ####                  taking all the panel gave
19:00     2.053  #                     taking all the panel gave
20:00     0.369                        taking all the panel gave
21:00     0.000                        too dark
22:00     0.000                        too dark
23:00     0.000                        too dark

Where the time went:
   8 h 32 min  too dark
  15 h 28 min  taking all the panel gave

Watering:
      0 min 0.0 s  owed from before
    180 min 0.0 s  planned
    60 min 46.8 s  watered on time
      0 min 0.0 s  made up
      0 min 0.0 s  given up
   119 min 13.2 s  still owed

The battery still needs a fast charge.
No sweep found the panel on a false peak.
To protect the battery, the pump was off for 17 h 59 min, first at 06:00.

=== Sunshine and showers ===
Day 2: 724.842 Wh from the panel

Hour         Wh                        Mostly
00:00     0.000                        too dark
01:00     0.000                        too dark
02:00     0.000                        too dark
03:00     0.000                        too dark
04:00     0.001                        too dark
05:00     0.453                        taking all the panel gave
06:00     2.642                        taking all the panel gave
07:00    18.227  ##                    taking all the panel gave
08:00    29.369  ####                  taking all the panel gave
09:00    56.079  ########              taking all the panel gave
10:00    61.920  #########             taking all the panel gave
11:00    85.628  #############         taking all the panel gave
12:00   125.092  ####################  taking all the panel gave
13:00    83.574  #############         held at the voltage limit
14:00    77.090  ############          held at the voltage limit
15:00    68.661  ##########            held at the voltage limit
16:00    45.012  #######               held at the voltage limit
17:00    48.074  #######               held at the voltage limit
18:00    15.052  ##                    taking all the panel gave
19:00     5.598                        held at the voltage limit
20:00     2.359                        taking all the panel gave
21:00     0.011                        too dark
22:00     0.000                        too dark
23:00     0.000                        too dark

Where the time went:
   8 h 26 min  too dark
  10 h 31 min  taking all the panel gave
       40 min  held at the current limit
   4 h 24 min  held at the voltage limit

Watering:
   119 min 13.2 s  owed from before
    180 min 0.0 s  planned
     90 min 0.0 s  watered on time
    180 min 0.0 s  made up
    29 min 13.2 s  given up
      0 min 0.0 s  still owed

Topping began at 12:29, and the charge finished at 17:00.
9 sweeps moved the panel off a false peak made by shade.
To protect the battery, the pump was off for 8 h 32 min, first at 00:00.

=== Clear and hot ===
Day 3: 197.128 Wh from the panel

Hour         Wh                        Mostly
00:00     0.000                        too dark
01:00     0.000                        too dark
02:00     0.000                        too dark
03:00     0.000                        too dark
04:00     0.000                        too dark
05:00     0.509                        taking all the panel gave
06:00     2.843  #                     taking all the panel gave
07:00    30.084  ###########           taking all the panel gave
08:00    52.846  ####################  taking all the panel gave
09:00    46.759  #################     held at the voltage limit
10:00    22.346  ########              held at the voltage limit
11:00     7.667  ##                    held at the voltage limit
12:00     5.488  ##                    held at the voltage limit
13:00     3.971  #                     held at the voltage limit
14:00     3.374  #                     held at the voltage limit
15:00     3.375  #                     held at the voltage limit
16:00     3.426  #                     held at the voltage limit
17:00     3.484  #                     held at the voltage limit
18:00     3.564  #                     held at the voltage limit
19:00     3.650  #                     held at the voltage limit
20:00     3.732  #                     taking all the panel gave
21:00     0.010                        too dark
22:00     0.000                        too dark
23:00     0.000                        too dark

Where the time went:
   8 h 10 min  too dark
   4 h 47 min  taking all the panel gave
  11 h 04 min  held at the voltage limit

Watering:
      0 min 0.0 s  owed from before
    180 min 0.0 s  planned
    180 min 0.0 s  watered on time
      0 min 0.0 s  made up
      0 min 0.0 s  given up
      0 min 0.0 s  still owed

Topping began at 08:56, and the charge finished at 10:45.
1 sweep moved the panel off a false peak made by shade.
The pump was never off to protect the battery.

