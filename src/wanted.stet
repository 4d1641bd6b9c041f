// Makes a game client's wanted list, which says where to explore to settle its players' reviews.
import error
import json { Json }
import serving
import sql { Row }
import server/db { Tx }
import server/http
import server/slots
import server/verbs { Verbs }
import ./access { Identity, Deal, Explorer, GameClient }
import ./affected { Graph, GraphRow }
import ./frontier { Candidate }
import ./long_calls
import ./names { Name }
import ./solver { Move, PositionId }
import ./trails

// Wanted lists stop at these, which leaves the rest of a deal's quotas to players' own games.
const room_for_explored = 400_000
const room_for_moves = 2_000_000

const max_listed_moves = 200_000

pub fn add_routes(edit router: http.Router<Identity>) {
  router.with(long_calls.limits, group => group.read("GET /deals/:deal/wanted", show_wanted))
}

type Limit = Int where 1 <= it <= 1_000
data Asked is http.Query { limit: Limit? = none }

data WantedPosition is Json { position: Text, moves: List<Text> }
data Wanted is Json { unsettled: Int, has_room: Bool, positions: List<WantedPosition> }

// A wanted list can take seconds, and mustn't use up the connections or the cores that players
// need. So only two are made at once, and the rest wait here, where they hold neither. One snapshot
// keeps the whole reply true of one moment.
fn show_wanted(client: GameClient, deal: Name, asked: Asked) -> http.Response {
  // `snapshot` allows only 3 s between reads, and the search can take longer. `long_snapshot` is
  // meant for an export, so it has to be given something to write to, though nothing is written.
  var no_output = ()
  slots.run_when_free(
    "lists",
    () => 2,
    long_calls.max_wait,
    () => db.long_snapshot(edit no_output, (tx, _) => {
      explorer = access.begin_wanted_list(edit tx, client, deal)

      // Other calls on this core mustn't wait for the search, or for a long reply to be encoded.
      serving.yielding(() => {
        http.json(200, json.encode(find_wanted(edit tx, explorer, asked.limit else 100)))
      })
    }),
  ) else fail error.new(429, "Too many lists are waiting.", code: "busy")
}

fn find_wanted(edit tx: Tx, explorer: Explorer, limit: Limit) -> Wanted {
  questions = load_questions(edit tx, explorer)
  has_room = has_room_to_explore(edit tx, explorer)
  Wanted {
    unsettled: questions.sum(question => question.attempts),
    has_room,
    positions: if has_room and not questions.is_empty() {
      wanted_positions(edit tx, explorer.deal, questions.map(question => question.id), limit)
    } else {
      []
    },
  }
}

fn has_room_to_explore(edit tx: Tx, explorer: Explorer) -> Bool {
  error.found(tx.one<Bool>("""
    select explored_count < {room_for_explored} and move_count < {room_for_moves}
    from {access.deal_row(explorer)}
    """))
}

// A position that's the last unknown one of this many attempts.
data Question is Row { id: PositionId, attempts: Int }

// If an attempt has a question, that's its last position that isn't lost.
fn load_questions(edit tx: Tx, explorer: Explorer) -> List<Question> {
  outlooks = access.outlooks_for_wanted_list(explorer)
  tx.all<Question>("""
    select last.id, count(*) as attempts
    from {trails.last_not_lost(access.ended_attempts(explorer), outlooks)} last
    where (select o.verdict from {outlooks} o where o.position_id = last.id) = 'unknown'
    group by last.id
    """)
}

fn wanted_positions(
  edit tx: Tx,
  deal: Deal,
  questions: [PositionId],
  limit: Limit,
) -> List<WantedPosition> {
  graph = load_graph(edit tx, deal)
  start = error.found(access.position_labeled(edit tx, deal, deal.start))
  chosen = choose(edit tx, frontier.nearest_unexplored(graph, questions, limit), limit)
  ways = frontier.ways_to(graph, start, chosen.map(position => position.id), max_listed_moves)
  names = load_names(edit tx, ways)
  List.filled_by(ways.size, i => WantedPosition {
    position: chosen[i].label,
    moves: ways[i].map(move => names[move]),
  })
}

// A large deal's labels and names can come to a gigabyte, so the search does without them.
fn load_graph(edit tx: Tx, deal: Deal) -> Graph {
  rows = tx.all<GraphRow>("""
    select p.id, p.kind = 'win' as is_win,
      array(select m.to_id from {access.moves()} m where m.from_id = p.id order by m.number) as targets
    from {access.positions()} p where p.deal_id = {deal.id} and p.kind <> 'unexplored'
    """)
  affected.graph_of(rows)
}

data Chosen is Row { id: PositionId, label: Text }

// Returns the first `limit` of `candidates`, nearest first and then by label.
fn choose(edit tx: Tx, candidates: [Candidate], limit: Limit) -> List<Chosen> {
  ids = candidates.map(candidate => candidate.id)
  distances = candidates.map(candidate => Int(candidate.distance))
  tx.all<Chosen>("""
    select c.id, (select p.label from {access.positions()} p where p.id = c.id) collate "C" as label
    from unnest({ids}::bigint[], {distances}::bigint[]) as c (id, distance)
    order by c.distance, label limit {limit}
    """)
}

// Ways mostly begin alike, so each move's name is read only once.
fn load_names(edit tx: Tx, ways: [List<Move>]) -> Map<Move, Text> {
  moves = Set.of(ways.flat_map(way => way)).keys()
  names = tx.all<Text>("""
    select (select m.name from {access.moves()} m where m.from_id = a.id and m.number = a.number)
    from unnest({moves.map(move => move.from)}::bigint[], {moves.map(move => move.number)}::int[])
      with ordinality as a (id, number, place)
    order by a.place
    """)
  Map.of_pairs(List.filled_by(moves.size, i => (moves[i], names[i])))
}
