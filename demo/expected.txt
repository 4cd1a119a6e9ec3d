Before:
  |..#..#. . #### ..#. ..#.#.##...#.# .## ..###.#. |
  |#...#...#####.  ###. #....##.... ##.. ##..###.#.|
  |. ..########..#..#..#.#...##.#.##. #.###.# #....|
  |##......#.#.###.#####.### ### #...#####...# .# .|
  |..#. .#.#####.# .####.#.#.#.. ####.#.#.# #### ..|
  | ..##...... .###. ####..#....#.## ..#.##### ##.#|
  | ..##. #...##. ..#........##. .#........##.#.###|
  |###..#...#  #..#.# ####.#.##.##.# ##..###.#..###|
  |.# ..##....#. #...##. . .#.# .. ###.####..#####.|
  |# .... .. #. #.###. ..#.## .....#..###.......###|
  |#.  #.# .#.. ...##.## #.## #####.##.#.## . #..##|
  | ..## .# ##...#...# #.#.#..###...##.##.##.##.#.#|
  |#.#.#..### .##.##.#..#..##.. #.#.##.#..#.##.# .#|
  |... . ###...##### # ##...#..####.#.....#..##.#..|
  |...#..##.## #...#  ..#.### . #.. ##.#..#..# .###|
  |..#. ....#..#... ##.##......#. #.#.#.##..#...###|

Settled after 139 moves and trades:
  |........###### . ### ... .##.....# ..# ..###  ..|
  |........##### ..### ##....##..... #..###..###...|
  |..... .##### ##. # ####...##.......# ###. .#....|
  |........####### #############.#...#####...#.. ..|
  |.........##################..#####.#####.####...|
  |...##...... #### #####..#......##...#.########.#|
  |...##......##....#### ....##...#....... ## # ###|
  |###.......  #....##### ...##.. .#.##..###.# ####|
  | #......... .. .. ##. ...### ...########...#####|
  | ........... .. ##  ..#### # ...#  ####..... ###|
  |.. ##.. ........##### ######## ..#### ##..##  ##|
  | ..### # .....#   ############...#####.##.######|
  |....######..####### ##..##..##...##.... .## ####|
  |.....#####..##### # ##.. #..### .#........## ###|
  |... ..## ## #...# ..##.   ..##...##..........###|
  |.... .. #####...##..##...........###. ... ...###|

                        observed   at random
Share of pairs alike        0.75   0.50 ± 0.01
Only like neighbors          225   11 ± 5
Clusters                      10   29 ± 5
Largest cluster              337   266 ± 49

The longest chain:
  12: agent 617 moved to place 520, which unsettled [135]
  111: agent 135 moved to place 545 because of move 12
  119: agent 135 moved to place 525 because of move 12, which unsettled [337]
  129: agent 337 moved to place 190 because of move 119, which unsettled [245]
  130: agent 135 moved to place 722 because of move 12, which unsettled [21, 607]
  134: agent 245 moved to place 127 because of move 129
  135: agent 21 moved to place 698 because of move 130, which unsettled [524]
  136: agent 607 moved to place 407 because of move 130
  137: agent 524 moved to place 515 because of move 135, which unsettled [546]
  138: agent 546 moved to place 574 because of move 137

From the same start     moves   mean links   pairs alike   held back
random, anywhere          139         16.7          0.75           0
best, anywhere            106         14.2          0.78           0
nearest, anywhere         108          2.2          0.69           0
random, next door          59          1.0          0.57          53
