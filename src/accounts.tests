test "odd coins are carried forward until they can be shared" {
  var accounts = Accounts(3)
  _ = accounts.pay_round(Council(3))
  _ = accounts.pay_round(Council(3))
  expect (accounts.purses, accounts.treasury()) == ([666, 666, 666], 1002)

  _ = accounts.pay_round(Council(3))
  expect (accounts.purses, accounts.carried) == ([1000, 1000, 1000], 0)
}

fn after_rounds(rounds: Int) -> Accounts {
  var accounts = Accounts(3)
  for _ in 0..rounds { _ = accounts.pay_round(Council(3)) }

  accounts
}

fn for_pass(payer: Leader, payee: Leader, price: Int) -> Offer {
  Offer { payer, payee, price, deed: :turn(:pass) }
}

test "a leader has one open offer to each rival, and they total no more than the purse" {
  var accounts = after_rounds(1)
  expect accounts.promise(for_pass(0, 0, 1)) fails :offer_to_self
  accounts.promise(for_pass(0, 1, 300))
  expect accounts.promise(for_pass(0, 1, 1)) fails :offer_is_open
  expect accounts.promise(for_pass(0, 2, 34)) fails :too_few_coins(33)
  accounts.promise(for_pass(0, 2, 33))
  expect accounts.purses == [333, 333, 333] and accounts.may_still_offer(0) == 0

  // What's only been offered to a leader isn't theirs to offer.
  expect accounts.promise(for_pass(1, 0, 334)) fails :too_few_coins(333)
}

test "a deed earns every offer to that leader that names it, once" {
  var accounts = after_rounds(1)
  for offer in [for_pass(0, 1, 10), for_pass(0, 2, 20), for_pass(2, 1, 40)] {
    accounts.promise(offer)
  }

  expect accounts.pay_for(1, :vote(true, 19)) == []
  expect accounts.pay_for(1, :turn(:pass)) == [for_pass(0, 1, 10), for_pass(2, 1, 40)]
  expect accounts.pay_for(1, :turn(:pass)) == []
  expect accounts.purses == [323, 383, 293] and accounts.offers == [for_pass(0, 2, 20)]
}

test "what's paid counts against the limit for good, and what lapses doesn't" {
  var accounts = after_rounds(3)
  expect accounts.promise(for_pass(0, 1, 501)) fails :over_limit(500)
  for offer in [for_pass(0, 1, 300), for_pass(0, 2, 150), for_pass(1, 0, 500)] {
    accounts.promise(offer)
  }

  _ = accounts.pay_for(1, :turn(:pass))
  _ = accounts.pay_for(0, :turn(:pass))
  expect accounts.promise(for_pass(0, 1, 51)) fails :over_limit(50)
  expect accounts.lapse_offers_to(2) == [for_pass(0, 2, 150)]
  expect accounts.purses == [1200, 800, 1000]
  expect accounts.may_still_offer(0) == 200 and accounts.may_still_offer(1) == 0
}
