test "a verse drops everyone, or else from one voice up to the hall's share" {
  (hall, ring_size, most) =
    each((Hall.chapel, 3, 1), (:chapel, 12, 4), (:cathedral, 7, 3), (:abbey, 3, 2), (:abbey, 12, 8))
  counts = Set.of(List.filled_by(500, _ => Int(draw_verse(hall, ring_size).size)))
  expect counts == Set.of(List.filled_by(most, i => Int(i) + 1) + [ring_size])
}

test "a quarter of the cathedral's verses drop everyone, and no seat is favored" {
  verses = List.filled_by(4000, _ => draw_verse(:cathedral, 3))
  for dropped in [[0, 1, 2].list(), [0], [1], [2]] {
    expect 850 < verses.count(seats => seats == dropped) < 1150
  }
}

test "each verse gets its own draw" {
  drops = Dice {}.draw(:abbey, 12)
  expect Set.of(drops).size > 4
}
