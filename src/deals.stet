// A deal is one shuffle. Its positions are pooled apart from every other deal's.
import error
import json { Json }
import server/db { Tx }
import server/http { SignedIn }
import server/verbs { Verbs }
import ./access { Identity, Deal, GameClient }
import ./names { Label, Name }

pub fn add_routes(edit router: http.Router<Identity>) {
  router.change("PUT /deals/:deal", add_deal)
  router.query("GET /deals/:deal", show_deal)
}

data NewDeal is Json { start: Label }
data DealView is Json { name: Text, start: Text }

fn view_of(deal: Deal) -> DealView { DealView { name: deal.name, start: deal.start } }

// Every client announces the daily deal, so only one that disagrees about it is refused.
fn add_deal(client: GameClient, edit tx: Tx, deal: Name, new: NewDeal) -> DealView {
  // An upload writes its deal's row, and even `do nothing` would wait for that to commit.
  if access.deal_named(edit tx, deal) is none {
    tx.execute("""
      insert into {access.deals(client)} (name, start) values ({deal}, {new.start})
      on conflict (name) do nothing
      """)
  }

  stored = access.find_deal(edit tx, deal)
  if stored.start != new.start {
    fail error.conflict("That deal starts from another position.", code: "start_differs")
  }

  view_of(stored)
}

fn show_deal(_: SignedIn<Identity>, edit tx: Tx, deal: Name) -> DealView {
  view_of(access.find_deal(edit tx, deal))
}
