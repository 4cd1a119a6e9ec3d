Before:
  |##.# . ..#....#...#####.##  #  ..#..###... ##.#.|
  |..####.. . ## .....######.#########.#.# . #...#.|
  |....###.#.#. . ##...#.##.#.#.. #.#. #..####..##.|
  |.## ## .....## .#...##.#####..#..###...#.#..##..|
  |...##.#.#. ###...## ###.#.#......###..#..## .###|
  |..#.....#.#.###. #  ...#.####  ###.## ..#....  .|
  |#...##.#...#.#.###..#.#. #..  # #...#.#...#....#|
  |### ####..#. ...#####.###.##..######..######...#|
  |.#.# #..###.#.. .##.. ##..##........#.#.#....## |
  |#..#....##.# ...##.#...####.##. #.##..###.#.##..|
  |.####.#..#.############.#..#..# ##.# ....#.### #|
  | ####.#.##.# .#.##...##......##. ..###### . ##..|
  |... # #####.### . #..#.#.. .##.. .#.# ...#.#####|
  |..#..#####.  ....#............##.##...  # .#..# |
  |##.  #. .# .#. .## .##.##  . ### ##..#..#.# ##.#|
  |.##..#. #..#.##.... ##...##.... ..... .###....##|

Settled after 143 moves and trades:
  |##### ............###########  ###  ###.........|
  |..####.....  ......###### #############..##.....|
  |...####.....#. .....###### #...# ####..####..## |
  |... ###.....## .....## #####.....###...###..####|
  |... #......###...## ##### #......###....... .## |
  |........ ...###. ###   # ## ...###.# ... ....###|
  |#...##. .....#.#### ###### .. ###... .....#....#|
  |### ###... . ...############...#... ..######...#|
  |## ###..###. ...############........ .##### .###|
  |#### ...## #....#### ######....... ...##### ### |
  | ####....################..... ........ ## #####|
  |#######.## ########..##......  ....###  # .#### |
  |...## #####.##...  ............. .#.# .....#####|
  |.. .######.. .................##.##........## ##|
  |##. ###### .........##..###...##.##.....#.. ####|
  |###. #  # ... ..... ##..###....#..... .###... ##|

                        observed   at random
Share of pairs alike        0.77   0.50 ± 0.01
Only like neighbors          238   11 ± 4
Clusters                      12   29 ± 4
Largest cluster              232   269 ± 47

The longest chain:
  36: agents 272 and 295 traded places, which unsettled [109, 450]
  93: agents 627 and 450 traded places because of move 36, which unsettled [452]
  106: agent 109 moved to place 752 because of move 36, which unsettled [125]
  120: agent 452 moved to place 680 because of move 93, which unsettled [511]
  121: agent 125 moved to place 460 because of move 106, which unsettled [479]
  128: agent 479 moved to place 269 because of move 121, which unsettled [279, 319]
  132: agents 160 and 279 traded places because of move 128, which unsettled [119]
  135: agent 511 moved to place 731 because of move 120
  138: agent 319 moved to place 436 because of move 128
  139: agent 119 moved to place 6 because of move 132, which unsettled [31]
  141: agent 319 moved to place 461 because of move 128
  142: agent 31 moved to place 663 because of move 139
