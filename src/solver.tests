const win: Outlook = :winnable(0)
const unexplored: Outlook = :unknown(0)
const explored: Outlook = :lost

// Positions are numbered from 0, in the order given.
fn findings_of(given: [Outlook], links: [(Int, Int)]) -> Map<PositionId, Finding> {
  moves = List.filled_by(links.size, i => Move { from: links[i].0, number: i, to: links[i].1 })
  solve(Map.of_pairs(List.filled_by(given.size, i => (Int(i), given[i]))), moves)
}

fn outlooks_of(given: [Outlook], links: [(Int, Int)]) -> List<Outlook> {
  findings_of(given, links).values().map(finding => finding.outlook)
}

test "a loop with no way out is lost" {
  expect outlooks_of([explored, explored], [(0, 1), (1, 0), (1, 1)]) == [:lost, :lost]
}

test "one unexplored way out keeps a whole loop open" {
  expect outlooks_of([explored, explored, unexplored], [(0, 1), (1, 0), (1, 2)])
    == [:unknown(2), :unknown(1), :unknown(0)]
}

test "a distant win beats a nearby unexplored position" {
  expect outlooks_of([explored, explored, win, unexplored], [(0, 3), (0, 1), (1, 0), (1, 2)])
    == [:winnable(2), :winnable(1), :winnable(0), :unknown(0)]
}

test "part of a graph is solved from the outlooks around it" {
  expect outlooks_of([explored, explored, :winnable(9), :winnable(3)], [(0, 2), (0, 1), (1, 3)])
    == [:winnable(5), :winnable(4), :winnable(9), :winnable(3)]
}

test "an empty graph has no findings" { expect outlooks_of([], []).is_empty() }

// A slow model, which looks forward from one position, a move at a time.
fn outlook_by_search(given: [Outlook], links: [(Int, Int)], start: Int) -> Outlook {
  var reached = Set.of([start]), otherwise: Outlook = :lost
  for steps in 0..given.size {
    if reached.any(at => given[at] == win) { return :winnable(steps) }
    if otherwise is :lost and reached.any(at => given[at] == unexplored) {
      otherwise = :unknown(steps)
    }

    reached = Set.of(links.filter(link => reached.has(link.0)).map(link => link.1))
  }

  otherwise
}

fn expect_agrees_with_search(given: [Outlook], links: [(Int, Int)]) {
  findings = findings_of(given, links)
  for at, finding in findings {
    expect finding.outlook == outlook_by_search(given, links, at)
    if finding.best_move is some(move) {
      expect move.from == at and links[move.number] == (at, move.to)
      expect findings[move.to].outlook.a_move_earlier() == finding.outlook
    } else {
      expect finding.outlook == given[at]
    }
  }
}

test "every graph of three positions agrees with a forward search" {
  kinds = [win, unexplored, explored]
  for mix in 0..27 {
    given = [kinds[mix % 3], kinds[mix / 3 % 3], kinds[mix / 9]]
    for link_bits in 0..512 {
      var links = List<(Int, Int)>()
      for i in 0..9 {
        if ((link_bits >> i) & 1) == 1 { links.push((i / 3, i % 3)) }
      }

      expect_agrees_with_search(given, links)
    }
  }
}

type Small = Int where 0 <= it < 10

test "a larger graph agrees with a forward search" (
  links: List<(Small, Small)>,
  wins: Set<Small>,
  open: Set<Small>,
) {
  given = List.filled_by(10, i => {
    if wins.has(i) { win } else if open.has(i) { unexplored } else { explored }
  })

  expect_agrees_with_search(given, links.map(link => (Int(link.0), Int(link.1))))
}
