// The auction itself: what each bid and closing entry does, once it has its place in the order.

pub type Lot = Size  // A position in the catalog.
pub type Dollars = Int where it >= 0

pub data Bid { lot: Lot, paddle: Size, dollars: Dollars }
pub type Command = bid(Bid) | close(Lot)

// A lot's best bid, and its position in the order.
pub data Best { bid: Bid, position: Size }

pub type Outcome =
  | leading
  | outbid
  | below_reserve
  | after_close
  | unknown_lot
  | closed(winner: Best?)

// Whether the command at `at` is a valid bid for the lot, with no closing entry before it.
pub spec fn counts(order: [Command], at: Int, lot: Int, reserve: Int) -> Bool {
  0 <= at < order.size
    and order[at] is :bid(bid)
    and bid.lot == lot
    and bid.dollars >= reserve
    and every earlier in 0..at { not closes(order[earlier], lot) }
}

pub spec fn closes(command: Command, lot: Int) -> Bool { command is :close(which) and which == lot }

pub spec fn bids_on(command: Command, lot: Int) -> Bool { command is :bid(bid) and bid.lot == lot }

// Whether `best` is the highest bid that counts, and the earliest of those. It's none if none does.
pub spec fn is_highest(best: Best?, order: [Command], lot: Int, reserve: Int) -> Bool {
  some(top) = best else return every at in 0..order.size { not counts(order, at, lot, reserve) }

  counts(order, top.position, lot, reserve)
    and order[top.position] is :bid(placed)
    and placed == top.bid
    and every at in 0..order.size {
      if counts(order, at, lot, reserve) and order[at] is :bid(other) {
        other.dollars < top.bid.dollars or (other.dollars == top.bid.dollars and top.position <= at)
      }
    }
}

data Standing { best: Best? = none, is_closed: Bool = false }

pub type Auction {
  pub readonly reserves: List<Dollars>,
  pub readonly order: ProofOnly<List<Command>>,
  lots: List<Standing>,
  applied: Size,
}
  claim @lots.size == @reserves.size and @applied == @order.size
  claim every lot in 0..@lots.size {
    @lots[lot].is_closed == any at in 0..@order.size { closes(@order[at], lot) }
  }
  claim every lot in 0..@lots.size { is_highest(@lots[lot].best, @order, lot, @reserves[lot]) }

pub fn Auction.new(reserves: [Dollars]) -> Auction {
  claim result.reserves == reserves and result.order.size == 0

  lots = List.filled(reserves.size, Standing {})
  Auction { reserves, order: proof_only([]), lots, applied: 0 }
}

// Applies the next command in the order. Closing a lot again gives the same winner.
pub fn Auction.apply(edit self, command: Command) -> Outcome {
  claim @order == old @order + [command] and @reserves == old @reserves

  // A lot goes to the highest valid bid before its closing entry.
  claim if command is :close(lot) and lot < @reserves.size {
    result is :closed(winner) and is_highest(winner, old @order, lot, @reserves[lot])
  }

  // Whatever is bid, no lot is sold for less than its reserve, or to a bid for another lot.
  claim if result is :closed(some(winner)) {
    closes(command, winner.bid.lot)
      and winner.bid.lot < @reserves.size
      and winner.bid.dollars >= @reserves[winner.bid.lot]
  }

  outcome: Outcome = match command {
    :bid(bid) if bid.lot < @lots.size =>
      @lots[bid.lot].consider(Best { bid, position: @applied }, @reserves[bid.lot])
    :close(lot) if lot < @lots.size => @lots[lot].close()
    else => :unknown_lot
  }

  @applied += 1
  @order = proof_only(@order + [command])
  outcome
}

fn Standing.consider(edit self, offer: Best, reserve: Dollars) -> Outcome {
  if @is_closed { return :after_close }
  if offer.bid.dollars < reserve { return :below_reserve }
  if @best is some(best) and best.bid.dollars >= offer.bid.dollars { return :outbid }
  @best = offer
  :leading
}

fn Standing.close(edit self) -> Outcome {
  @is_closed = true
  :closed(@best)
}
