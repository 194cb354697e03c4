const maze_3mm = Look { pattern: :maze, width: 3000 }

fn trial(grown: Look?) -> Trial { Trial { chemistry: recipes(:maze, 1.0)[0], grown } }
fn maze(width: Microns) -> Trial { trial(Look { pattern: :maze, width }) }
fn spots(width: Microns) -> Trial { trial(Look { pattern: :spots, width }) }

test "the nearest width wins, from either side, and a tie goes to the earlier trial" {
  expect closest([maze(2000), maze(3200), maze(2900)], maze_3mm) == 2
  expect closest([maze(2000), maze(3100), maze(2900)], maze_3mm) == 1
}

test "the right pattern beats the right width, and anything beats nothing" {
  expect closest([spots(3000), maze(9000)], maze_3mm) == 1
  expect closest([trial(none), spots(9000)], maze_3mm) == 1
  expect closest([trial(none), trial(none)], maze_3mm) == 0
}

test "a ridge that's half as wide as wished gets four times the spread, up to the limit" {
  expect adjusted(maze(1500), maze_3mm)?.spread == 4.0
  limited = adjusted(maze(100), maze_3mm) else panic("it can be adjusted")
  expect limited.spread == max_spread
  expect adjusted(Trial { ..maze(1000), chemistry: limited }, maze_3mm) is none
}

test "every recipe grows its pattern, and adjusting brings one within 1%" {
  wish = Look { pattern: each(Pattern.all), width: 3000 }
  trials = run(wish, 500)
  expect trials.all(each => each.grown?.pattern == wish.pattern)
  best = trials[closest(trials, wish)].grown else panic("it grew")
  expect 2970 <= best.width <= 3030
}

test "a patch in which the coral dies has no measurement" {
  expect grow_patch(Chemistry { ..recipes(:maze, 0.3)[0], kill: 0.2 }, 600).grown is none
}
