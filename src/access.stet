// Who is calling, and which rows they may reach. A statement takes each table from one of these
// functions, so a handler can't forget the rule.

import error
import keys
import sql { Row }
import server/auth
import server/db { Tx }
import server/http { SignedIn, Staff }
import server/tables
import server/verbs { NoDatabase }

// ## Callers

// The library knows a role by its number, and takes the highest for staff.
pub type Role = player | client | operator

pub type Operator = Staff<Text>

// A game that's trusted to tell the truth about the rules.
pub check GameClient { pub id: Int }

pub GameClient is verbs.Caller<Text> {
  checks = ["client"]
  fn admit(take by: SignedIn<Text>, _given: (), edit _tx: NoDatabase) -> GameClient {
    if by.role != Int(Role.client) { fail error.forbidden() }
    id = by.id.trim_prefix(client_prefix).to_int() else panic("sign_in gave this id")
    GameClient { id }
  }
}

// Keeps a client's id apart from the player's that has the same number.
const client_prefix: Str = "client:"

pub check Player { owner: auth.Owner }

pub Player is verbs.Caller<Text> {
  checks = ["player"]
  fn admit(take by: SignedIn<Text>, _given: (), edit _tx: NoDatabase) -> Player {
    if by.role != Int(Role.player) { fail error.forbidden() }
    Player { owner: by.owner() }
  }
}

data TokenOwner is Row { id: Int }

// The operator's token is a setting. Every other is stored, as its hash.
pub fn sign_in(request: http.SignInRequest, admin_token: keys.Key) -> auth.SignIn<Text> {
  proof = auth.verify_key("ADMIN_TOKEN", request.bearer(), admin_token) catch e {
    return auth.key_unavailable(e)
  }

  if proof is not none { return auth.by_proof(proof, Int(Role.operator)) }

  auth.by_hash(request.bearer(), hash => {
    if Players.whole().find_by_token<TokenOwner>("token_hash", hash) is some(player) {
      return :found("{player.id}", Int(Role.player))
    }

    client = Clients.whole().find_by_token<TokenOwner>("token_hash", hash) else return :unknown
    :found("{client_prefix}{client.id}", Int(Role.client))
  })
}

// ## Accounts

pub type Clients {}
Clients is tables.Shared { name = "client" }

pub fn clients(_: Operator) -> sql.Writable<Clients, sql.Everyone> { Clients.rows() }

pub type Players {}

Players is tables.Shared {
  name = "player"
  fixed = ["client_id", "name"]
}

pub fn own_players(client: GameClient) -> sql.Writable<Players, sql.Everyone> {
  Players.rows().restrict_to("client_id = {client.id}")
}

// ## Deals

pub data Deal is Row { id: Int, name: Text, start: Text }

pub type Deals {}

Deals is tables.Shared {
  name = "deal"
  fixed = ["name", "start"]
}

pub fn deals(_: GameClient) -> sql.Writable<Deals, sql.Everyone> { Deals.rows() }

pub fn deal_named(edit tx: Tx, name: Str) -> Deal? {
  tx.one<Deal>("select id, name, start from {Deals.rows()} where name = {name}")
}

pub fn find_deal(edit tx: Tx, name: Str) -> Deal {
  deal_named(edit tx, name) else fail error.new(404, "There's no such deal.", code: "no_such_deal")
}

// A deal that no other transaction can add to until this one ends.
pub check LockedDeal { pub id: Int }

pub fn lock_deal(edit tx: Tx, client: GameClient, name: Str) -> LockedDeal {
  deal = find_deal(edit tx, name)
  LockedDeal { id: error.found(tx.find_for_update<Deal>(deals(client), deal.id)).id }
}

pub fn locked_row(deal: LockedDeal) -> sql.Writable<Deals, sql.Everyone> {
  Deals.rows().where("id = {deal.id}")
}

// ## Positions and moves
// These are the rules of the game, and give away no outcome. Only a client can add to them.

pub type Positions {}

Positions is tables.Shared {
  name = "position"
  fixed = ["deal_id", "label"]
}

pub type Moves {}
Moves is tables.Shared { name = "move" }

pub fn positions() -> sql.Rows<Positions> { Positions.rows().read_only() }
pub fn moves() -> sql.Rows<Moves> { Moves.rows().read_only() }

pub fn writable_positions(_: LockedDeal) -> sql.Writable<Positions, sql.Everyone> {
  Positions.rows()
}

pub fn writable_moves(_: LockedDeal) -> sql.Writable<Moves, sql.Everyone> { Moves.rows() }

// ## Attempts

pub type Attempts {}

Attempts is tables.OfMember {
  name = "attempt"
  member_column = "player_id"
}

pub fn own_attempts(player: Player) -> sql.Writable<Attempts> { Attempts.writable(player.owner) }

// ## Outlooks
// These say which positions can be won, and how. An upload keeps them up to date, and the only
// other way to reach them is with a HintsOpen.

pub type Outlooks {}

Outlooks is tables.Shared {
  name = "outlook"
  fixed = ["position_id"]
}

pub fn writable_outlooks(_: LockedDeal) -> sql.Writable<Outlooks, sql.Everyone> { Outlooks.rows() }

// The caller has finished an attempt at this deal, or given one up.
pub check HintsOpen { deal_id: Int }

pub fn open_hints(edit tx: Tx, player: Player, deal: Deal) -> HintsOpen {
  ended = tx.one<Int>("""
    select number from {own_attempts(player)} where deal_id = {deal.id} and state <> 'playing' limit 1
    """)
  if ended is none {
    fail error.forbidden(
      "Finish an attempt at this deal first, or give up.",
      code: "hints_withheld",
    )
  }

  HintsOpen { deal_id: deal.id }
}

pub fn outlooks(open: HintsOpen) -> sql.Rows<Outlooks> {
  Outlooks.rows()
    .read_only()
    .where(
      "(select p.deal_id from {positions()} p where p.id = outlook.position_id) = {open.deal_id}"
    )
}
