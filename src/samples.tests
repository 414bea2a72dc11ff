// Short ways to write the values that tests need.
import ./auction { Bid, Command }
import ./entry { Entry, History, RequestId }
import ./messages { Placement, Vote }
import ./sale { Sale }

pub fn at_ms(ms: Int) -> Moment { Moment.from_ms(ms) }

// Gateway 0's request with this number: a bid on lot 0 that's higher than those before it.
pub fn stamped(number: Size, deadline_ms: Int) -> Entry {
  Entry {
    id: RequestId { gateway: 0, number },
    deadline: at_ms(deadline_ms),
    command: :bid(Bid { lot: 0, paddle: number, dollars: 100 + number }),
  }
}

pub fn history_of(entries: [Entry]) -> History {
  var history = History.empty()
  for entry in entries { history.add(entry) }
  history
}

// Where the leader would put the last entry of this log.
pub fn placed(log: [Entry]) -> Placement {
  position = log.size - 1
  Placement { position, entry: log[position], history: history_of(log), outcome: :leading }
}

// A follower's vote for the last entry of this log.
pub fn vote_for(follower: Size, log: [Entry]) -> Vote {
  Vote { follower, id: log[log.size - 1].id, history: history_of(log) }
}

// The entries that a sale leads to, if no bid is turned away.
pub fn commands_in(planned: Sale) -> List<Command> {
  planned.actions.filter_map(action => match action.deed {
    :bid(bid) => some(Command.bid(bid))
    :hammer(lot) => some(Command.close(lot))
    :sign_off => none
  })
}
