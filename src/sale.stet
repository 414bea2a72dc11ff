// A livestock sale: the catalog, and who does what and when. It's read from a file, or made up
// here.
import random
import ./auction { Bid, Dollars, Lot }
import ./messages { ring }

pub data Listing { title: Text, reserve: Dollars }

// Only the ring has a hammer. Only a barn signs off, and that never enters the order.
pub type Deed = bid(Bid) | hammer(Lot) | sign_off

// `after` is the true time since the sale opened.
pub data Action { after: Duration, gateway: Size, deed: Deed }

pub data Sale { catalog: List<Listing>, actions: List<Action> }

const livestock: List<Text> = [
  "Angus steer", "Hereford heifer", "Jersey cow", "Suffolk ram", "Charolais bull", "Boer goats",
  "Duroc gilts", "Merino ewes",
]

const paddles_per_gateway = 8
const pause_between_lots = 500ms

// Makes up a sale. Bidders don't react to the results, so one seed gives the same on any network.
pub fn generate(seed: Int, lots: Size, bids_per_lot: Size, barns: Size) -> Sale {
  var rng = random.stream(seed, 0), sale = Sale { catalog: [], actions: [] }, after = 0s
  for lot in 0..lots {
    reserve = rng.between(16, 50) * 50
    sale.catalog.push(Listing { title: livestock[lot % livestock.size], reserve })

    // Bids start at 80% of the reserve and climb unevenly. A dull lot may never reach it.
    climb = reserve * rng.between(5, 90) / 100
    for count in 1..=bids_per_lot {
      after += pause_between_bids(edit rng)
      gateway = rng.between(0, barns)
      paddle = (gateway + 1) * 100 + rng.between(1, paddles_per_gateway)
      dollars = (reserve * 80 / 100 + climb * count / bids_per_lot + rng.below(40)).round_up(5)
      bid = Bid { lot, paddle, dollars }
      sale.actions.push(Action { after, gateway, deed: :bid(bid) })
    }

    after += pause_between_bids(edit rng)
    sale.actions.push(Action { after, gateway: ring, deed: :hammer(lot) })
    after += pause_between_lots
  }

  sale
}

fn pause_between_bids(edit rng: random.Rng) -> Duration { rng.between(1, 30_000) * 1us }

test "each lot has its bids, and then its hammer" (seed: Int) {
  (bids, barns) = (each(0, 5), each(0, 3))
  sale = generate(seed, 9, bids, barns)
  expect sale.catalog.size == 9 and sale.actions.size == 9 * (bids + 1)
  expect sale.actions.map(action => action.after).is_sorted()
  for at, action in sale.actions {
    lot = at / (bids + 1)
    if at % (bids + 1) == bids {
      expect action.deed == :hammer(lot) and action.gateway == ring
    } else {
      expect action.deed is :bid(bid) and bid.lot == lot and action.gateway <= barns
    }
  }
}
