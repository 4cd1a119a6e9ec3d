Before:
  | ##.## #.. .........###.# #.# ..##  #######.##.#|
  |.#.#.... .#....#.###.#.#  ## ####  #.#.##  ##...|
  |.#.####.# ... ..# #.#.##..####.#... ...##.#.## .|
  |# #.######.#..## ....##...#..####..###.####.....|
  |##.###.....#####.##. #.. ###.....###.##.#.##.##.|
  |.#....#..  .. # ...##..#...# ##.##. ##.......# #|
  |. ###. ###....##.####.#.###..#. .#..#.#.# .# .##|
  |.#..#.... . . .###. ...#...## ##..##.#...#.###.#|
  |.# ##. #.##.....#..#. # # .#####... .##...# ..##|
  |..#.... ####.....##.. .##.#.#.#...#.###.####.##.|
  |#.###.#.#..##. ## ....#.#.#.. ..#.### #..##.  #.|
  |## #.##...##.#.##.##..#...# .# .##.#..##.#...#.#|
  |####.##.#..#.###....#....#.#... . ..## #.##.#.##|
  |#.#...#.## ##.#....#.. .#..#.#...#.#####...#.#  |
  |....#.... .##. .#..### .. ..##.  ##.####.#.#####|
  |.  ########.#..#. ..#..... .# .### #.##.###.##..|

Settled after 137 moves and trades:
  | ## ## #..........  ### # # ### ##..##########..|
  | # #### #........### ###..## #####.# # ### ##...|
  |## #######......#.#.####..#######..##  #### ....|
  |# ########....###....##...#  ####..### ####.....|
  |######.......###  ...#....###    ### ##.#....##.|
  | ### .... ....###..##......#### ##..##.......###|
  |..## .  . ....#######....... ###....#...... ####|
  |...##..........####....#...#####.....#.....### #|
  |...##. ..##.....##  ..###..#####....###...#  ###|
  |..# ...  ###....###....##...# #.....###..### ###|
  |#####. ... ##..## ........... .....####..##. ###|
  |#### ##...#######.  ...............#####. ...# #|
  |####.##... #####........... .....  #####. ..# ##|
  |#.#..... ######..................########..#####|
  |....#...# ###  . ...##.......... ###############|
  |...######## #.......##..........## ############ |

                        observed   at random
Share of pairs alike        0.78   0.50 ± 0.01
Only like neighbors          262   11 ± 4
Clusters                       8   29 ± 4
Largest cluster              328   269 ± 47

The longest chain:
  79: agent 473 moved to place 253, which unsettled [399, 503]
  93: agent 399 moved to place 558 because of move 79, which unsettled [75]
  120: agent 75 moved to place 555 because of move 93, which unsettled [9]
  127: agent 9 moved to place 35 because of move 120, which unsettled [185]
  132: agent 185 moved to place 607 because of move 127, which unsettled [543]
  133: agent 543 moved to place 34 because of move 132, which unsettled [587]
  134: agent 587 moved to place 435 because of move 133
  135: agent 587 moved to place 391 because of move 133, which unsettled [46]
  136: agent 46 moved to place 670 because of move 135
