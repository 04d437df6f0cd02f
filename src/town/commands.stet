// Carries out what a member types.
part of town

pub fn Town.run(edit self, client: ClientId, command: TownCommand) {
  // **Own place.** A command never plays or votes for anyone else who's connected, and for its
  // sender, only as they typed it.
  claim before Game.play(_, leader, action) {
    if client_at(old @members, leader) is some(owner) {
      owner == client and command == :play(action)
    }
  }

  claim before Game.vote(_, leader, is_for, named) {
    if client_at(old @members, leader) is some(owner) {
      owner == client and command == :vote(is_for, named)
    }
  }

  // **Holds.** Nor does it for anyone whose place is held.
  claim before Game.play(_, leader, _) { hold_at(old @members, leader) is none }
  claim before Game.vote(_, leader, _) { hold_at(old @members, leader) is none }

  // **Own purse.** An offer is only ever made by its payer, on the terms that they typed.
  claim before Game.make_offer(_, offer) {
    client_at(old @members, offer.payer) == client
      and command is :offer(bid) | :preview_offer(bid)
      and (offer.price, offer.deed) == (bid.price, bid.deed)
      and (old @members)[offer.payee].name.equals_no_case_ascii(bid.name)
  }

  // An offer doesn't put the clock back, and trying one changes nothing.
  claim if command is :offer(_) {
    @waiting_since == old @waiting_since and @questions == old @questions
  }

  claim if command is :preview_offer(_) { identical(self, Town { ..old self, unsent: @unsent }) }

  // **Accounts.** Nothing that's only shown to the sender gets into one.
  claim if command is :board | :why(_) | :preview(_) { @members == old @members }

  // A turn or a vote is always put to the game, which alone can refuse it.
  claim if old @game is not none and command is :play(_) {
    any Game.play(_, leader, _) returned _ {
      succeeds and client_at(old @members, leader) == client
    } or any Game.play(_, leader, _) failed { fails and client_at(old @members, leader) == client }
  }

  claim if old @game is not none and command is :vote(_, _) {
    any Game.vote(_, leader, _) returned _ {
      succeeds and client_at(old @members, leader) == client
    } or any Game.vote(_, leader, _) failed { fails and client_at(old @members, leader) == client }
  }

  leader = @leader_at(client)
  match command {
    :say(words) => {
      line = "<{@members[leader].name}> {words}"
      @rations.spend_on_talk(@person(leader).ration, line.size + 1, Clock.monotonic())
      @announce(line, :chatter)
    }
    :start(leaders) => @start(leaders else max(@members.size, blocs.min_leaders))
    :board => @tell(leader, view.board(@names(), @game else fail Refusal.not_started, leader))
    :why(bloc) => @tell(leader, explain.why(@game else fail Refusal.not_started, bloc))
    :preview(action) => {
      @tell(leader, view.preview(@names(), @game else fail Refusal.not_started, leader, action))
    }
    :play(action) => @play(leader, game => game.play(leader, action))
    :vote(is_for, named) => @play(leader, game => game.vote(leader, is_for, named))
    :offer(bid) => @make_offer(leader, bid)
    :preview_offer(bid) => {
      offer = @offer_from(leader, bid)
      @tell(leader, view.preview_offer(@names(), @game else fail Refusal.not_started, offer))
    }
  }
}

fn Town.make_offer(edit self, payer: Leader, bid: Bid) {
  offer = @offer_from(payer, bid)
  edit game = @game else fail Refusal.not_started
  event = game.make_offer(offer)
  @report([event])
}

fn Town.offer_from(self, payer: Leader, bid: Bid) -> Offer {
  payee = @members.find_where(member => member.name.equals_no_case_ascii(bid.name))
    else fail Refusal.no_such_leader
  Offer { payer, payee, price: bid.price, deed: bid.deed }
}

fn Town.play(edit self, leader: Leader, step: fn(edit Game) -> List<Event> fails Refusal) {
  edit game = @game else fail Refusal.not_started
  voted_on = game.proposal?.majority
  events = step(edit game)
  match voted_on {
    some(majority) => @questions.note_vote(Ballot { voter: @members[leader].name, majority })
    none => @questions.note_turn(@members[leader].name)
  }

  @report(events)
  @carry_on()
}
