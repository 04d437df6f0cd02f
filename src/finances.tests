test "odd coins are carried forward until they can be shared" {
  var finances = Finances(3)
  _ = finances.pay_round(Council(3))
  _ = finances.pay_round(Council(3))
  expect (finances.purses, finances.treasury()) == ([666, 666, 666], 1002)

  _ = finances.pay_round(Council(3))
  expect (finances.purses, finances.carried) == ([1000, 1000, 1000], 0)
}

fn after_rounds(rounds: Int) -> Finances {
  var finances = Finances(3)
  for _ in 0..rounds { _ = finances.pay_round(Council(3)) }

  finances
}

fn for_pass(payer: Leader, payee: Leader, price: Int) -> Offer {
  Offer { payer, payee, price, deed: :turn(:pass) }
}

test "a leader has one open offer to each rival, and they total no more than the purse" {
  var finances = after_rounds(1)
  expect finances.promise(for_pass(0, 0, 1)) fails :offer_to_self
  finances.promise(for_pass(0, 1, 300))
  expect finances.promise(for_pass(0, 1, 1)) fails :offer_is_open
  expect finances.promise(for_pass(0, 2, 34)) fails :too_few_coins(33)
  finances.promise(for_pass(0, 2, 33))
  expect finances.purses == [333, 333, 333] and finances.may_still_offer(0) == 0

  // What's only been offered to a leader isn't theirs to offer.
  expect finances.promise(for_pass(1, 0, 334)) fails :too_few_coins(333)
}

test "a deed earns every offer to that leader that names it, once" {
  var finances = after_rounds(1)
  for offer in [for_pass(0, 1, 10), for_pass(0, 2, 20), for_pass(2, 1, 40)] {
    finances.promise(offer)
  }

  expect finances.pay_for(1, :vote(true, 19)) == []
  expect finances.pay_for(1, :turn(:pass)) == [for_pass(0, 1, 10), for_pass(2, 1, 40)]
  expect finances.pay_for(1, :turn(:pass)) == []
  expect finances.purses == [323, 383, 293] and finances.offers == [for_pass(0, 2, 20)]
}

test "what's paid counts against the limit for good, and what lapses doesn't" {
  var finances = after_rounds(3)
  expect finances.promise(for_pass(0, 1, 501)) fails :over_limit(500)
  for offer in [for_pass(0, 1, 300), for_pass(0, 2, 150), for_pass(1, 0, 500)] {
    finances.promise(offer)
  }

  _ = finances.pay_for(1, :turn(:pass))
  _ = finances.pay_for(0, :turn(:pass))
  expect finances.promise(for_pass(0, 1, 51)) fails :over_limit(50)
  expect finances.lapse_offers_to(2) == [for_pass(0, 2, 150)]
  expect finances.purses == [1200, 800, 1000]
  expect finances.may_still_offer(0) == 200 and finances.may_still_offer(1) == 0
}
