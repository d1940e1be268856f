import random

// In a picture, # is needed, ~ gives 1 toward the quota and @ is both. Lower rows are further away.
fn tiles_of(picture: [Str]) -> List<Tile> {
  List.filled_by(picture.size * picture[0].size, at => {
    mark = picture[at % picture.size][at / picture.size]
    Tile {
      is_needed: mark is '#' | '@',
      gives: [if mark is '~' | '@' { 1 } else { 0 }],
      distance: at % picture.size,
    }
  })
}

// Draws each tile that's kept as an x.
fn piece_in(picture: [Str], quota: Int = 1) -> List<Text> {
  kept = smallest_piece(tiles_of(picture), picture.size, [quota]) else return []
  List.filled_by(
    picture.size,
    row => List
      .filled_by(picture[0].size, column => if kept.has(column * picture.size + row) {
        "x"
      } else {
        "."
      })
      .join(""),
  )
}

test "tiles at the ends are dropped, and those in between are kept" {
  expect piece_in([".@..#."]) == [".xxxx."]
  expect piece_in(["@"]) == ["x"]
}

test "one row is enough for a bridge, and it's the nearest" {
  expect piece_in(["@..#", "#..#"]) == ["xxxx", "x..x"]
}

test "tiles that meet at a corner don't hang together" {
  expect piece_in(["@.", ".#"]) == ["xx", ".x"]
}

test "bridges are shared, even where no shortest path between two tiles goes that way" {
  expect piece_in(["..@..", ".....", "#...#", ".....", "..#.."])
    == ["..x..", "..x..", "xxxxx", "..x..", "..x.."]
}

test "the piece reaches out to fill its quota, and there's none if it can't" {
  expect piece_in(["..~~", ".##."]) == ["..x.", ".xx."]
  expect piece_in(["..~~", ".##."], quota: 2) == ["..xx", ".xx."]
  expect piece_in(["##"]) == []
}

test "a piece that grows for a quota keeps its bridge, unless another takes fewer tiles" {
  expect grown_piece(tiles_of(["#.#.", "#.#~"]), 2, [0]) == [0, 1, 2, 4, 5]
  expect grown_piece(tiles_of(["#.#.", "#.#~"]), 2, [1]) == [0, 1, 2, 4, 5, 7]
  expect grown_piece(tiles_of(["#.#.", "#~#."]), 2, [1]) == [0, 1, 3, 4, 5]
}

fn hangs_together(kept: [Int], rows: Int) -> Bool {
  var reached: List<Int> = kept[..min(kept.size, 1)]
  for _ in kept {
    reached = kept.filter(
      at => reached.any(
        other => (at % rows - other % rows).abs() + (at / rows - other / rows).abs() <= 1
      )
    )
  }

  reached.size == kept.size
}

// This is none for a choice that isn't allowed.
fn cost(kept: [Int], tiles: [Tile], rows: Int, quotas: [Int]) -> (Int, Int, Int)? {
  if kept.count(at => tiles[at].is_needed) < tiles.count(tile => tile.is_needed) { return none }
  for i, quota in quotas {
    if kept.sum(at => tiles[at].gives[i]) < quota { return none }
  }

  if not hangs_together(kept, rows) { return none }
  (kept.size, kept.count(at => not tiles[at].is_favored), kept.sum(at => tiles[at].distance))
}

test "no other choice of tiles is better than the smallest piece" (seed: u32) {
  var dice = random.new(seed)
  rows = 1 + dice.below(4)
  tiles = List.filled_by(rows * (1 + dice.below(12 / rows)), _ => Tile {
    is_needed: dice.below(3) == 0,
    is_favored: dice.below(3) == 0,
    gives: List.filled_by(2, _ => [0, 0, 1, 3][dice.below(4)]),
    distance: dice.below(3),
  })

  quotas = [1 + dice.below(4), dice.below(5)]
  positions = List.filled_by(tiles.size, at => at)
  choices = List.filled_by(1 << tiles.size, bits => positions.filter(at => ((bits >> at) & 1) == 1))
  best = choices.filter_map(kept => cost(kept, tiles, rows, quotas)).min()
  found = smallest_piece(tiles, rows, quotas)
  expect (found is none) == (best is none)
  if found is some(kept) { expect cost(kept, tiles, rows, quotas) == best }
}
