// Short ways to write the values that tests need.
import ./auction { Bid, Command, Lot }
import ./entry { Entry, History, RequestId }
import ./messages { Placement, Vote, ring }
import ./sale { Action, Sale }
import ./world { Conditions }

pub const calm = Conditions { delay: 20ms, jitter: 0s, clock_error: 0s, loss: 0 }

pub fn at_ms(ms: Int) -> Moment { Moment.from_ms(ms) }

// Gateway 0's request with this number: a bid on lot 0 that's higher than those before it.
pub fn stamped(number: Size, deadline_ms: Int) -> Entry {
  Entry {
    id: RequestId { gateway: 0, number },
    deadline: at_ms(deadline_ms),
    command: :bid(Bid { lot: 0, paddle: number, dollars: 100 + number }),
  }
}

pub fn history_of(entries: [Entry]) -> History {
  var history = History.empty()
  for entry in entries { history.add(entry) }
  history
}

// Where the leader would put the last entry of this log.
pub fn placed(log: [Entry]) -> Placement {
  position = log.size - 1
  Placement { position, entry: log[position], history: history_of(log), outcome: :leading }
}

// A follower's vote for the last entry of this log.
pub fn vote_for(follower: Size, log: [Entry]) -> Vote {
  Vote { follower, id: log[log.size - 1].id, history: history_of(log) }
}

pub fn bid_at(after: Duration, from: Size, dollars: Int, lot: Lot = 0, paddle: Size = 0) -> Action {
  Action { after, gateway: from, deed: :bid(Bid { lot, paddle, dollars }) }
}

pub fn hammer_at(after: Duration, lot: Lot = 0) -> Action {
  Action { after, gateway: ring, deed: :hammer(lot) }
}

pub fn signoff_at(after: Duration, barn: Size) -> Action {
  Action { after, gateway: barn, deed: :sign_off }
}

// The entries that a sale leads to, if no bid is turned away.
pub fn commands_in(planned: Sale) -> List<Command> {
  planned.actions.filter_map(action => match action.deed {
    :bid(bid) => some(Command.bid(bid))
    :hammer(lot) => some(Command.close(lot))
    :sign_off => none
  })
}
