fn pieces_of(shapes: [(Int, Int)]) -> List<Piece> {
  List.filled_by(shapes.size, id => Piece { id, size: shapes[id].0, align: shapes[id].1 })
}

fn starts_of(placed: [Placed]) -> List<(Int, Int)> {
  placed.map(each_one => (each_one.id, each_one.start))
}

test "small pieces go in the padding of strictly aligned ones" {
  var pool = Pool(pieces_of([(3, 1), (4, 16), (8, 8), (4, 16), (4, 4)])), placed = List<Placed>()
  expect pool.align() == 16
  pool.drain(0, edit placed)
  expect starts_of(placed) == [(1, 0), (4, 4), (2, 8), (3, 16), (0, 20)]
}

test "a gap gets the largest pieces that fit, and the others stay" {
  var pool = Pool(pieces_of([(8, 8), (40, 8), (24, 8), (16, 8)])), placed = List<Placed>()
  pool.fill(4, 40, edit placed)
  pool.drain(100, edit placed)
  expect starts_of(placed) == [(2, 8), (0, 32), (1, 104), (3, 144)]
}

test "each piece is placed once, aligned and apart from the others" (
  shapes: List<(u8, u8)>,
  from: u8,
  room: u8,
) {
  pieces = pieces_of(shapes.map(((size, bits)) => (Int(size) + 1, 1 << (Int(bits) % 7))))
  var pool = Pool(pieces), placed = List<Placed>()
  to = Int(from) + room
  pool.fill(from, to, edit placed)
  expect placed.all(piece => piece.end <= to)

  pool.drain(to, edit placed)
  expect placed.map(piece => Int(piece.id)).sorted() == List.filled_by(pieces.size, id => id)
  var end = Int(from)
  for piece in placed {
    expect piece.start >= end and piece.start % pieces[piece.id].align == 0
    expect piece.end == piece.start + pieces[piece.id].size
    end = piece.end
  }
}
