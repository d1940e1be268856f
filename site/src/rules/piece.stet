// Finds the fewest tiles of a grid that have all the needed ones and hang together by their sides.
//
// It goes down each column in turn, keeping or dropping a tile at a time, and always carries on
// with the cheapest draft. Drafts that have the same edge and still lack the same have the same
// future, so only the first of them is followed. That keeps it quick, where trying every choice
// would take years.

// The piece has some quotas to fill, and a tile `gives` an amount toward each. Where two pieces are
// as small, the one with more favored tiles is chosen, or else the one whose tiles' distances add
// up to less.
pub data Tile { is_needed: Bool, is_favored: Bool = false, gives: List<Int>, distance: Int }

// `edge` has the last tile that was decided in each row. Those that are kept and already hang
// together have the same number, and a dropped one has none.
data Draft {
  kept: List<Bool> = [],
  edge: List<Int?>,
  lacks: List<Int>,
  extra_tiles: Int = 0,
  unfavored_tiles: Int = 0,
  distance: Int = 0,
}

// A smallest piece that keeps as much as it can of the one that the needed tiles would make alone.
// So the quotas add to that piece, and reroute it only where that takes fewer tiles.
pub fn grown_piece(tiles: [Tile], rows: Int, quotas: [Int]) -> List<Int>? {
  alone = try smallest_piece(tiles.map(tile => Tile { ..tile, gives: [] }), rows, quotas: [])
  lacks = List.filled_by(quotas.size, i => quotas[i] - alone.sum(at => tiles[at].gives[i]))
  if lacks.all(lack => lack <= 0) { return alone }

  favoring = List.filled_by(tiles.size, at => Tile { ..tiles[at], is_favored: alone.has(at) })
  smallest_piece(favoring, rows, quotas)
}

// The tiles come a column at a time. Returns the positions of those to keep, or none if a quota
// can't be filled.
fn smallest_piece(tiles: [Tile], rows: Int, quotas: [Int]) -> List<Int>? {
  require rows > 0 and tiles.all(tile => tile.gives.size == quotas.size)

  last_needed = tiles.find_last_where(tile => tile.is_needed) else 0
  var drafts = Heap.of([Draft { edge: List.filled(rows, none), lacks: quotas }], is_cheaper)
  var followed = Set<(Int, List<Int?>, List<Int>)>()
  while drafts.pop(is_cheaper) is some(draft) {
    next = draft.kept.size
    if not followed.add((next, copy draft.edge, copy draft.lacks)) { continue }
    if not draft.can_fill_quotas(tiles[next..]) { continue }
    if next > last_needed
        and draft.lacks.all(lack => lack == 0)
        and Set.of(draft.edge.filter_map(it => it)).size == 1 {
      return List.filled_by(next, at => at).filter(at => draft.kept[at])
    }

    tile = tiles.get(next) else continue
    drafts.push(draft.keeping(tile), is_cheaper)
    if not tile.is_needed and draft.dropping() is some(dropped) { drafts.push(dropped, is_cheaper) }
  }

  none
}

fn is_cheaper(one: Draft, other: Draft) -> Bool {
  (one.extra_tiles, one.unfavored_tiles, one.distance)
    < (other.extra_tiles, other.unfavored_tiles, other.distance)
}

fn Draft.next_row(self) -> Int { @kept.size % @edge.size }

fn Draft.can_fill_quotas(self, rest: [Tile]) -> Bool {
  for i, lack in @lacks {
    if rest.sum(tile => tile.gives[i]) < lack { return false }
  }

  true
}

// The new tile joins the pieces to its left and above it.
fn Draft.keeping(self, tile: Tile) -> Draft {
  (row, joined) = (@next_row(), some(@edge.size))
  (left, above) = (@edge[row], if row > 0 { @edge[row - 1] } else { none })
  var edge =
    @edge.map(it => if it is not none and (it == left or it == above) { joined } else { it })
  edge[row] = joined
  Draft {
    kept: @kept + [true],
    edge: renumbered(edge),
    lacks: List.filled_by(@lacks.size, i => max(0, @lacks[i] - tile.gives[i])),
    extra_tiles: @extra_tiles + if tile.is_needed { 0 } else { 1 },
    unfavored_tiles: @unfavored_tiles + if tile.is_needed or tile.is_favored { 0 } else { 1 },
    distance: @distance + if tile.is_needed { 0 } else { tile.distance },
  }
}

// This is none if it would cut off the piece to the tile's left, which nothing could then reach.
fn Draft.dropping(self) -> Draft? {
  var edge = copy @edge
  left = edge[@next_row()].take()
  if left is not none and not edge.has(left) { return none }
  Draft { ..self, kept: @kept + [false], edge: renumbered(edge) }
}

// Numbers each piece by its first row, so that edges that are alike are equal.
fn renumbered(edge: [Int?]) -> List<Int?> {
  edge.map(piece => if piece is none { none } else { edge.find(piece) })
}
