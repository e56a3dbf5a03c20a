seed 2806
  not met: the start with no ruin within 12
  start at 128,128 on meadow
    ruin at 125,127 on meadow, 3 steps away
    ruin at 140,125 on meadow, 12 steps away
    ruin at 133,128 on meadow, 5 steps away
+ 101,95 --------------------------------------------------------+
|"""...~~~~~~~~~...""""""""""""""""""""""""""""""                |
|""....~~~~~~~~~~..""""""""""""""""""""""""""""""                |
|"""...~~~~~~~~~...""""""""""""""""""""""""""""""                |
|"""......~~~~....."""""""""""""""""""""""""""""""               |
|""""..............""""""""""""""""""""""""""""""""              |
|"""""""""""""""""".......................""""""""""""......     |
|""""""""""""""""""......~~~~~~~~~...........................""""|
|""""""""""""""""""....~~~~~~~~~~~~~~~........................"""|
|""""""""""""""""""...~~~~~~~~~~~~~~~~~~.......................""|
|""""""""""""""""""...~~~~~~~~~~~~~~~~~~.......................""|
|""""""""""""""    ....~~~~~~~~~~~~~~~.......................""""|
|."""""""""""        ..............................""....."""""""|
|.."""""""""             ..................""""""""""""""""""""""|
|..."""""""                              """"""""""""""""""""""""|
|..."""""""                      v       """"""""""""""""""""""""|
|..."""""""                    s        R """""""""""""""""""""""|
|....""""""              R  @    R       v"""""""""""""""""""""""|
|...""""""                                """""""""""""""""""""""|
|..."""""                                 """""""""""""""""""""""|
|..."""                                    """"""""""""""""""""""|
|..                                         """""""""""....."""""|
|                                  .........."""................"|
|                       .........................................|
|                    .................................~~~~~~~~...|
|                    ................................~~~~~~~~~~..|
|                   .................................~~~~~~~~~~..|
|                 ........................................~......|
|    ......v...................................................."|
|  ..................................................... """"""""|
| .....~~~~~~~~~~~~~~~~................~~~~~~~.......            |
| ...~~~~~~~~~~~~~~~~~~~............~~~~~~~~~~~.....             |
|....~~~~~~~~~~~~~~~~~~~............~~~~~~~~~~~....              |
+------------------------------------------------------- 164,158 +
~ sea  . shore  (blank) meadow  " forest  ^ hills  # peaks
@ start  r ruin  s spring  v village  t tower  l lair  CAPITALS wished for
