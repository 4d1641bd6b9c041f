import ./affected { Explored }

// Each explored position is given with where its moves lead.
fn deal_of(explored: [(Int, List<Int>)], wins: [Int] = []) -> Graph {
  Map.of(explored, ((id, targets)) => (id, Explored { is_win: wins.has(id), targets }))
}

fn nearest(deal: Graph, questions: [Int], limit: Int) -> List<(Int, Int)> {
  nearest_unexplored(deal, questions, limit).map(found => (found.id, Int(found.distance))).sorted()
}

// Each way is shown as the positions that it comes to.
fn stops_to(deal: Graph, ends: [Int], max_moves: Size = 99) -> List<List<Int>> {
  ways_to(deal, 0, ends, max_moves).map(way => way.map(move => move.to))
}

test "an unexplored position is found once, as far away as the nearest question" {
  deal = deal_of([(0, [1, 7]), (1, [0, 2]), (2, [8, 8, 7]), (3, [9])])
  expect nearest(deal, [0], 9) == [(7, 1), (8, 3)]
  expect nearest(deal, [0, 2], 9) == [(7, 1), (8, 1)]
  expect nearest(deal, [], 9).is_empty()
}

test "a limit keeps every position that ties with the last" {
  deal = deal_of([(0, [6, 1]), (1, [7, 8, 2]), (2, [9])])
  expect nearest(deal, [0], 1) == [(6, 1)]
  expect nearest(deal, [0], each(2, 3)) == [(6, 1), (7, 2), (8, 2)]
  expect nearest(deal, [0], each(4, 5)) == [(6, 1), (7, 2), (8, 2), (9, 3)]
}

test "a way is the shortest that doesn't go on past a win" {
  explored: List<(Int, List<Int>)> = [(0, [0, 1, 3]), (1, [2]), (2, [9]), (3, [9])]
  expect stops_to(deal_of(explored), [9]) == [[3, 9]]
  expect stops_to(deal_of(explored, wins: [3]), [9]) == [[1, 2, 9]]
}

test "ways stop before the one that would be too many moves, but the first is always given" {
  deal = deal_of([(0, [1, 9]), (1, [7, 8])])
  expect stops_to(deal, [7, 8, 9], max_moves: 5) == [[1, 7], [1, 8], [9]]
  expect stops_to(deal, [7, 8, 9], max_moves: 4) == [[1, 7], [1, 8]]
  expect stops_to(deal, [7, 8, 9], max_moves: each(0..4)) == [[1, 7]]
  expect stops_to(deal, []).is_empty()
}
