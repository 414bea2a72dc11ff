import ./samples { at_ms }

fn request(gateway: Size, number: Size, command: Command) -> Entry {
  Entry { id: RequestId { gateway, number }, deadline: at_ms(0), command }
}

// A paddle's number is also that of its request.
fn offer(lot: Lot, paddle: Size, dollars: Dollars, gateway: Size = 0) -> Entry {
  request(gateway, paddle, :bid(Bid { lot, paddle, dollars }))
}

fn closing(lot: Lot) -> Entry { request(0, 99, :close(lot)) }

test "a lot goes to its highest valid bid before the close, and later bids change nothing" {
  var auction = Auction([100, 100])
  expect auction.apply(offer(0, 1, 99)) == :below_reserve
  expect auction.apply(offer(0, 2, 100)) == :leading
  expect auction.apply(offer(0, 3, 150)) == :leading
  expect auction.apply(offer(0, 4, 150)) == :outbid
  expect auction.apply(offer(1, 5, 900)) == :leading

  id = RequestId { gateway: 0, number: 3 }
  sold = Outcome.closed(Best { bid: Bid { lot: 0, paddle: 3, dollars: 150 }, id, position: 2 })
  expect auction.apply(closing(0)) == sold
  expect auction.apply(offer(0, 6, 500)) == :after_close
  expect auction.apply(closing(0)) == sold
}

test "the first equal bid in the order settles the gateway, and the first that it took wins" {
  var auction = Auction([100])
  expect auction.apply(offer(0, 7, 150, gateway: 2)) == :leading
  expect auction.apply(offer(0, 0, 150, gateway: 1)) == :outbid
  expect auction.apply(offer(0, 4, 150, gateway: 2)) == :leading
  expect auction.apply(offer(0, 5, 150, gateway: 2)) == :outbid
  expect auction.apply(offer(0, 3, 149, gateway: 2)) == :outbid
  expect auction.apply(closing(0)) is :closed(some(winner)) and winner.bid.paddle == 4
  expect auction.apply(offer(0, 2, 150, gateway: 2)) == :after_close
}

test "a lot with no valid bid isn't sold" {
  var auction = Auction([100])
  expect auction.apply(offer(0, 1, 99)) == :below_reserve
  expect auction.apply(closing(0)) == :closed(none)
}

test "a lot that isn't in the catalog takes no bids, and can't be closed" {
  var auction = Auction([100])
  expect auction.apply(offer(1, 1, 500)) == :unknown_lot
  expect auction.apply(closing(1)) == :unknown_lot
}
