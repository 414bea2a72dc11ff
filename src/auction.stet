// The auction itself: what each bid and closing entry does, once it has its place in the order.
import ./entry { Entry, RequestId }

pub type Lot = Size  // A position in the catalog.
pub type Dollars = Int where it >= 0

pub data Bid { lot: Lot, paddle: Size, dollars: Dollars }

// What an entry does. A close is the closing entry, and not the hammer that leads to it. With a
// last call, bids can come between the two.
pub type Command = bid(Bid) | close(Lot)

// A lot's best bid, the request that carried it, and its position in the order.
pub data Best { bid: Bid, id: RequestId, position: Size }

pub type Outcome =
  | leading
  | outbid
  | below_reserve
  | after_close
  | unknown_lot
  | closed(winner: Best?)

// Whether the entry at `at` is a valid bid for the lot, with no closing entry before it.
pub spec fn counts(order: [Entry], at: Int, lot: Int, reserve: Int) -> Bool {
  0 <= at < order.size
    and order[at].command is :bid(bid)
    and bid.lot == lot
    and bid.dollars >= reserve
    and every earlier in 0..at { not closes(order[earlier].command, lot) }
}

pub spec fn closes(command: Command, lot: Int) -> Bool { command is :close(which) and which == lot }

pub spec fn bids_on(command: Command, lot: Int) -> Bool { command is :bid(bid) and bid.lot == lot }

spec fn offers(command: Command, dollars: Int) -> Bool {
  command is :bid(bid) and bid.dollars == dollars
}

// Whether `best` is a highest bid that counts, or none if none does. Among equals, the first in the
// order settles the gateway, and the one that this gateway took first wins.
pub spec fn is_winner(best: Best?, order: [Entry], lot: Int, reserve: Int) -> Bool {
  some(top) = best else return every at in 0..order.size { not counts(order, at, lot, reserve) }

  counts(order, top.position, lot, reserve)
    and order[top.position].command == :bid(top.bid)
    and order[top.position].id == top.id
    and (every at in 0..order.size {
      if counts(order, at, lot, reserve) and order[at].command is :bid(other) {
        other.dollars <= top.bid.dollars
      }
    })
    and (any first in 0..order.size {
      counts(order, first, lot, reserve)
        and offers(order[first].command, top.bid.dollars)
        and order[first].id.gateway == top.id.gateway
        and every at in 0..first {
          not (counts(order, at, lot, reserve) and offers(order[at].command, top.bid.dollars))
        }
    })
    and every at in 0..order.size {
      if counts(order, at, lot, reserve)
          and offers(order[at].command, top.bid.dollars)
          and order[at].id.gateway == top.id.gateway {
        top.id.number <= order[at].id.number
      }
    }
}

data Standing { best: Best? = none, is_closed: Bool = false }

pub type Auction {
  pub readonly reserves: List<Dollars>,
  pub readonly order: ProofOnly<List<Entry>>,
  lots: List<Standing>,
  applied: Size,
}
  claim @lots.size == @reserves.size and @applied == @order.size
  claim every lot in 0..@lots.size {
    @lots[lot].is_closed == any at in 0..@order.size { closes(@order[at].command, lot) }
  }
  claim every lot in 0..@lots.size { is_winner(@lots[lot].best, @order, lot, @reserves[lot]) }

pub fn Auction.new(reserves: [Dollars]) -> Auction {
  claim result.reserves == reserves and result.order.size == 0

  lots = List.filled(reserves.size, Standing {})
  Auction { reserves, order: proof_only([]), lots, applied: 0 }
}

// Applies the next entry in the order. Closing a lot again gives the same winner.
pub fn Auction.apply(edit self, entry: Entry) -> Outcome {
  claim @order == old @order + [entry] and @reserves == old @reserves

  // A lot goes to the highest valid bid before its closing entry.
  claim if entry.command is :close(lot) and lot < @reserves.size {
    result is :closed(winner) and is_winner(winner, old @order, lot, @reserves[lot])
  }

  // Whatever is bid, no lot is sold for less than its reserve, or to a bid for another lot.
  claim if result is :closed(some(winner)) {
    closes(entry.command, winner.bid.lot)
      and winner.bid.lot < @reserves.size
      and winner.bid.dollars >= @reserves[winner.bid.lot]
  }

  outcome: Outcome = match entry.command {
    :bid(bid) if bid.lot < @lots.size =>
      @lots[bid.lot].consider(Best { bid, id: entry.id, position: @applied }, @reserves[bid.lot])
    :close(lot) if lot < @lots.size => @lots[lot].close()
    else => :unknown_lot
  }

  @applied += 1
  @order = proof_only(@order + [entry])
  outcome
}

fn Standing.consider(edit self, offer: Best, reserve: Dollars) -> Outcome {
  if @is_closed { return :after_close }
  if offer.bid.dollars < reserve { return :below_reserve }
  if @best is some(best) and not offer.displaces(best) { return :outbid }
  @best = offer
  :leading
}

// A gateway numbers its requests as it takes them, but nothing can tell which of two gateways was
// first. So an equal bid can displace only one from its own gateway.
fn Best.displaces(self, best: Best) -> Bool {
  if @bid.dollars != best.bid.dollars { return @bid.dollars > best.bid.dollars }
  @id.gateway == best.id.gateway and @id.number < best.id.number
}

fn Standing.close(edit self) -> Outcome {
  @is_closed = true
  :closed(@best)
}
