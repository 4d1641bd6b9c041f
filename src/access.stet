// Who is calling, and which rows they may reach. A statement takes each table from one of these
// functions, so a handler can't forget the rule.

import error
import keys
import sql { Row }
import server/auth
import server/db { Tx }
import server/http { SignedIn, Staff }
import server/tables
import server/verbs
import ./solver { PositionId }

// ## Callers

// The library knows a role by its number, and takes the highest for staff.
pub type Role = player | client | operator

pub type Operator = Staff<Identity>

// Who signed in. A client or a player is known by their id, and the token that they came with.
pub type Identity = operator | client(Token) | player(Token)
pub data Token { owner_id: Int, hash: [u8; 32] }

// A player's is the id that their attempts are saved under.
fn account_id(identity: Identity) -> Text {
  match identity {
    :operator => "operator"
    :client(token) => "client:{token.owner_id}"
    :player(token) => "{token.owner_id}"
  }
}

// A game that's trusted to tell the truth about the rules.
pub check GameClient { pub id: Int, token_hash: [u8; 32] }

pub GameClient is verbs.Caller<Identity> {
  checks = ["client"]
  fn admit(take by: SignedIn<Identity>, _given: (), edit tx: Tx) -> GameClient {
    :client(token) = by.id else fail error.forbidden()
    client = GameClient { id: token.owner_id, token_hash: token.hash }
    client.check_token(edit tx)
    client
  }
}

// A token can be replaced while its call waits for a connection or a lock, so it's checked again
// after each of those.
fn GameClient.check_token(self, edit tx: Tx) {
  _ = tx.one<Int>("select id from {Clients.rows()} where token_hash = {@token_hash}")
    else fail replaced()
}

fn replaced() -> error.Error { error.new(401, "That token has been replaced.") }

pub check Player { owner: auth.Owner }

pub Player is verbs.Caller<Identity> {
  checks = ["player"]
  fn admit(take by: SignedIn<Identity>, _given: (), edit tx: Tx) -> Player {
    :player(token) = by.id else fail error.forbidden()
    _ = tx.one<Int>("select id from {player_with_token(token.hash)}") else fail replaced()
    Player { owner: by.owner() }
  }
}

// A player's token works only while their client is in the generation that issued it.
fn player_with_token(hash: [u8; 32]) -> sql.Rows<Players> {
  Players.rows().read_only().where("""
    token_hash = {hash}
    and generation = (select c.generation from {Clients.rows()} c where c.id = player.client_id)
    """)
}

data TokenOwner is Row { id: Int }

// The operator's token is a setting. Every other is stored, as its hash.
pub fn sign_in(request: http.SignInRequest, admin_token: keys.Key) -> auth.SignIn<Identity> {
  proof = auth.verify_key("ADMIN_TOKEN", request.bearer(), admin_token) catch e {
    return auth.key_unavailable(e)
  }

  if proof is not none {
    return auth.by_proof_lookup_with_id(
      proof,
      _ => :found(Identity.operator, Int(Role.operator)),
      account_id,
    )
  }

  auth.by_hash_with_id(request.bearer(), find_by_token, account_id)
}

fn find_by_token(take hash: [u8; 32]) -> auth.LookupResult<Identity> {
  if db.one<Int>("select id from {player_with_token(hash)}") is some(owner_id) {
    return :found(:player(Token { owner_id, hash }), Int(Role.player))
  }

  client = Clients.whole().find_by_token<TokenOwner>("token_hash", hash) else return :unknown
  :found(:client(Token { owner_id: client.id, hash }), Int(Role.client))
}

// ## Accounts

pub type Clients {}
Clients is tables.Shared { name = "client" }

// Waits for the calls that are issuing that client's players' tokens, and holds up any more. This
// lock is given out in order. The row's own isn't, so a thief's calls could keep going ahead.
pub fn lock_client(edit tx: Tx, _: Operator, name: Str) -> sql.Writable<Clients, sql.Everyone> {
  tx.execute("select pg_advisory_xact_lock(id) from {Clients.rows()} where name = {name}")
  Clients.rows()
}

// Returns the client's generation. Neither that nor its token can change until the transaction
// ends.
pub fn hold_generation(edit tx: Tx, client: GameClient) -> Int {
  tx.execute("select pg_advisory_xact_lock_shared({client.id})")
  tx.one<Int>("select generation from {Clients.rows()} where token_hash = {client.token_hash}")
    else fail replaced()
}

pub type Players {}

Players is tables.Shared {
  name = "player"
  fixed = ["client_id", "name"]
}

pub fn own_players(client: GameClient) -> sql.Writable<Players, sql.Everyone> {
  Players.rows().restrict_to("client_id = {client.id}")
}

// ## Deals

pub data Deal is Row { id: Int, name: Text, start: Text }

pub type Deals {}

Deals is tables.Shared {
  name = "deal"
  fixed = ["name", "start"]
}

pub fn deals(_: GameClient) -> sql.Writable<Deals, sql.Everyone> { Deals.rows() }

pub fn deal_named(edit tx: Tx, name: Str) -> Deal? {
  tx.one<Deal>("select id, name, start from {Deals.rows()} where name = {name}")
}

pub fn find_deal(edit tx: Tx, name: Str) -> Deal {
  deal_named(edit tx, name) else fail error.new(404, "There's no such deal.", code: "no_such_deal")
}

// A deal that no other transaction can add to until this one ends.
pub check LockedDeal { pub id: Int }

pub fn lock_deal(edit tx: Tx, client: GameClient, name: Str) -> LockedDeal {
  deal = find_deal(edit tx, name)
  locked = error.found(tx.find_for_update<Deal>(deals(client), deal.id))
  client.check_token(edit tx)
  LockedDeal { id: locked.id }
}

// A game client that's asking for its wanted list, which says what to explore at one deal.
pub check Explorer { client: GameClient, pub deal: Deal }

pub fn begin_wanted_list(edit tx: Tx, client: GameClient, name: Str) -> Explorer {
  client.check_token(edit tx)
  Explorer { client, deal: find_deal(edit tx, name) }
}

pub fn deal_row(explorer: Explorer) -> sql.Rows<Deals> {
  Deals.rows().read_only().where("id = {explorer.deal.id}")
}

pub fn locked_row(deal: LockedDeal) -> sql.Writable<Deals, sql.Everyone> {
  Deals.rows().where("id = {deal.id}")
}

// ## Positions and moves
// These are the rules of the game, and give away no outcome. Only a client can add to them.

pub type Positions {}

Positions is tables.Shared {
  name = "position"
  fixed = ["deal_id", "label"]
}

pub type Moves {}
Moves is tables.Shared { name = "move" }

pub fn positions() -> sql.Rows<Positions> { Positions.rows().read_only() }
pub fn moves() -> sql.Rows<Moves> { Moves.rows().read_only() }

pub fn position_labeled(edit tx: Tx, deal: Deal, label: Str) -> PositionId? {
  tx.one<PositionId>("select id from {positions()} where deal_id = {deal.id} and label = {label}")
}

pub fn writable_positions(_: LockedDeal) -> sql.Writable<Positions, sql.Everyone> {
  Positions.rows()
}

pub fn writable_moves(_: LockedDeal) -> sql.Writable<Moves, sql.Everyone> { Moves.rows() }

// ## Attempts

pub type Attempts {}

Attempts is tables.OfMember {
  name = "attempt"
  member_column = "player_id"
}

pub fn own_attempts(player: Player) -> sql.Writable<Attempts> { Attempts.writable(player.owner) }

data PlayersTrail is Row { player_id: Int, number: Int, position_ids: List<PositionId> }
pub data Trail is Row { number: Int, position_ids: List<PositionId> }

// The positions that each of the client's own players' ended attempts at the deal went through.
// `offset 0` keeps it a lookup for each player, where a join might scan every deal's attempts.
pub fn ended_attempts(explorer: Explorer) -> sql.Rows<Trail> {
  ended = Attempts.whole().any_owner_read<PlayersTrail>(
    "deal_id = {explorer.deal.id} and state <> 'playing'"
  )
  """
    select mine.number, mine.position_ids from {own_players(explorer.client)} p,
      lateral (select a.number, a.position_ids from {ended} a where a.player_id = p.id offset 0) mine
    """
}

// ## Outlooks
// These say which positions can be won, and how. An upload keeps them up to date, and a client's
// wanted list starts from them. The only other way to reach them is with a HintsOpen.

pub type Outlooks {}

Outlooks is tables.Shared {
  name = "outlook"
  fixed = ["position_id"]
}

pub fn writable_outlooks(_: LockedDeal) -> sql.Writable<Outlooks, sql.Everyone> { Outlooks.rows() }

pub fn outlooks_for_wanted_list(_: Explorer) -> sql.Rows<Outlooks> { Outlooks.rows().read_only() }

// The caller has finished an attempt at this deal, or given one up.
pub check HintsOpen { deal_id: Int }

pub fn hints_if_open(edit tx: Tx, player: Player, deal: Deal) -> HintsOpen? {
  _ = try tx.one<Int>("""
    select number from {own_attempts(player)} where deal_id = {deal.id} and state <> 'playing' limit 1
    """)
  HintsOpen { deal_id: deal.id }
}

pub fn open_hints(edit tx: Tx, player: Player, deal: Deal) -> HintsOpen {
  hints_if_open(edit tx, player, deal) else fail error.forbidden(
    "Finish an attempt at this deal first, or give up.",
    code: "hints_withheld",
  )
}

pub fn outlooks(open: HintsOpen) -> sql.Rows<Outlooks> {
  Outlooks.rows()
    .read_only()
    .where(
      "(select p.deal_id from {positions()} p where p.id = outlook.position_id) = {open.deal_id}"
    )
}
