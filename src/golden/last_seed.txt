seed 281474976710655
  start at 128,128 on sea
  ruin at 174,50 on forest
  ruin at 45,104 on shore
  ruin at 186,124 on hills
  ruin at 38,182 on forest
  ruin at 185,129 on hills
  ruin at 250,182 on meadow
  ruin at 4,248 on forest
  ruin at 91,235 on meadow
  ruin at 131,245 on hills
  ruin at 219,192 on shore
  spring at 186,86 on meadow
  spring at 217,101 on meadow
  spring at 192,145 on meadow
  spring at 14,204 on meadow
  spring at 123,219 on forest
  spring at 155,232 on forest
  spring at 241,234 on meadow
  village at 124,10 on meadow
  village at 130,11 on meadow
  village at 57,163 on shore
  village at 253,195 on meadow
  tower at 133,94 on shore
  tower at 37,152 on shore
  lair at 49,98 on forest
  lair at 22,178 on forest
  lair at 27,196 on forest
+ 0,0 -----------------------------------------------------------+
|~~~~~~~~~~~~~~~~~~~~~~~~~~.     ..~~~~....   .~~~~~~.       ^^""|
|~~~~~~~~~~~~~~~~~~~~~~~~~~.....vv    ..~~~~.~~~~~~.        """""|
|~~~~~~~~~~~~~~~~~~~~~~~~~~~~........"..~~~~~~~~~~~."""".""""""""|
|~~~~~~~~~~~~~~~~~~~~~~~~~~~~~~~~~~~~~..........~~~~~~~~.."""""""|
|~~~~~~~..~~~~~~~~~~~~~..~~~~~~~~~~~~~~~..........~~~~~~~~.""""""|
|.~~~~~~..~~~~~~~~.""""...~~~~~~~~~~~~~~~~~."""....~~~~~~~~~...~~|
|.~~~~~~...~~~~..."""  ..~~~~~~~~~~~~~~~~~~~r......~~~~~~~~~~~~~~|
|........ ..~~.""""" .~~~~~~~~~~~~~~~~~~~~~~~~~~~~~~~~~~~~~~~~~~~|
|         ..~~."""""..~~~~~~~~~~~~~~~~~~~~~~~~~~~~~~~~~~~~~~~~~~~|
|          .~~..""..~~~...~~~~~~~~~~~~~~~~~~~~~....~~~~~~~~~~~~~~|
|.."""""""".~~.....~~~~...~~~~~~~~~~~~~~~~~~.."s"    .~~~~~~~~~~~|
|~~~~~~...."""..~~~~~~~~~~~~~~~~~~t.."....""""  ..     .~~~~~~~..|
|~~~~~~~~..."l..~~~~~~~~~~~~~~~~..."""""""""""         s.......""|
|...........r~....~~~~~.   ....""""""""""""""^      ^      .~~~."|
|   .......~~~~~~~~~~~~.    .. """"         ^^^"""^^^^"""""".... |
|.~~~~~.  .~~~~~~~~~~~~~...~~~~~~~~...        "r##^^^^^^^""""  .~|
|.~~~~~.  .~~~~~~~~~~~~~...~~~~~~@~~..        "r##^^^""^^""""  .~|
|..~~~~~~~..  """".~~~~.....~~~~~~...             """"""""""""   |
|""".......   """"..~~~....~~~~~~~~...""         s   """"""""""  |
|"""""  ..t.......~~~~~~~~~~~~~~~~~~~~~~......        "".."""""""|
|"""""    .....v..~~~~~~~~~~~~~~~~~~~~~~~~~~~~.       "....""""""|
|"""""""""""  .~~~~~~~~~~~~~~~~~~~~~~~~~..~~~~~~~~~~~~~~~."""""  |
|"""""l"""r""  ~~~~~..~~~~~~~~~~~~~~~~~~..~~~~~~~~~~~~~~~..""" r |
|^^"""""""""......    ".~~~~~~~~~~~~...~~~~~~~~~~~~~~~~......    |
|^^""""l"""".~....    "..~~~~~~~~~~~...~~~~~~~~~~~~~~~~r.""""   v|
|^^ s"""""""" ..~~.      "".~~~~~~~~~~~~~~~~~~~~~~~~~~~~."""     |
|^             ...          .......~~~~..~~~~~~~~~~~~~~~."""     |
|               """          ""s""""""".~~~~~~~~~~~~~~~~."""     |
|              """"           """"""""""~~~~~~~~~~~~~~~~..""     |
|              """""^^ r          """""s......~~~~~~~~~~~~"""s   |
|""""""""""""""""""^^^^""""""  ^^r^ """"".....~~~~~~~~~~..""""   |
|"r"""""""""""""^^""""""""""" ^^####^^"""..~~~~~.....""""""""""" |
+------------------------------------------------------- 255,255 +
~ sea  . shore  (blank) meadow  " forest  ^ hills  # peaks
@ start  r ruin  s spring  v village  t tower  l lair  CAPITALS wished for
