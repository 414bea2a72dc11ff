fn offer(lot: Lot, paddle: Size, dollars: Dollars) -> Command { :bid(Bid { lot, paddle, dollars }) }

test "a lot goes to the earliest of its highest bids, and later ones change nothing" {
  var auction = Auction([100, 100])
  expect auction.apply(offer(0, 1, 99)) == :below_reserve
  expect auction.apply(offer(0, 2, 100)) == :leading
  expect auction.apply(offer(0, 3, 150)) == :leading
  expect auction.apply(offer(0, 4, 150)) == :outbid
  expect auction.apply(offer(1, 5, 900)) == :leading

  sold = Outcome.closed(Best { bid: Bid { lot: 0, paddle: 3, dollars: 150 }, position: 2 })
  expect auction.apply(:close(0)) == sold
  expect auction.apply(offer(0, 6, 500)) == :after_close
  expect auction.apply(:close(0)) == sold
}

test "a lot with no valid bid isn't sold" {
  var auction = Auction([100])
  expect auction.apply(offer(0, 1, 99)) == :below_reserve
  expect auction.apply(:close(0)) == :closed(none)
}

test "a lot that isn't in the catalog takes no bids, and can't be closed" {
  var auction = Auction([100])
  expect auction.apply(offer(1, 1, 500)) == :unknown_lot
  expect auction.apply(:close(1)) == :unknown_lot
}
