fn leading_to(targets: [PositionId]) -> Explored { Explored { is_win: false, targets } }

fn rows_of(rows: [(Int, Verdict, Size?, Int?)]) -> Rows {
  Map.of(rows, ((position_id, verdict, steps, best_move)) => {
    (position_id, OutlookRow { position_id, verdict, steps, best_move })
  })
}

test "a part is solved from the rows around it, and only what differs is returned" {
  part_of_deal =
    Map.of_pairs([(1, leading_to([7, 8, 2])), (2, leading_to([9])), (3, leading_to([7]))])
  stored = rows_of([(1, :winnable, 6, 1), (7, :lost, none, none), (8, :winnable, 5, 0)])
  expect needed_ids(part_of_deal) == Set.of([1, 2, 3, 7, 8, 9])
  expect changed_rows(part_of_deal, stored)
    == rows_of([(2, :unknown, 1, 0), (3, :lost, none, none)])
}

test "a loop isn't kept open by its own stored rows" {
  part_of_deal = Map.of_pairs([(1, leading_to([2, 3])), (2, leading_to([1])), (3, leading_to([]))])
  stored = rows_of([(1, :unknown, 1, 1), (2, :unknown, 2, 0)])
  expect changed_rows(part_of_deal, stored).map((_, row) => row.verdict) == [:lost, :lost, :lost]
}
