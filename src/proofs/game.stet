part of game

// Closing a leader's paid offers, and then their others, closes just the offers to that leader.
proof fn paid_then_lapsed(offers: [Offer], leader: Leader, deed: Deed) {
  claim offers
      .filter(offer => not (offer.payee == leader and offer.deed == deed))
      .filter(offer => offer.payee != leader)
    == offers.filter(offer => offer.payee != leader)
  decreases offers.size

  if offers.size > 0 { paid_then_lapsed(offers[..offers.size - 1], leader, deed) }
}
