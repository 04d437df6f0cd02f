// Runs a game from its start to its end: the computers' turns, the prompts and the news.
part of town

// No person's name has a hyphen.
const computer_names: List<Text> = ["Bot-Mabel", "Bot-Cyril", "Bot-Edna", "Bot-Percy"]

fn Town.start(edit self, leaders: LeaderCount) {
  // A game that's being played is never started over.
  claim if old @game is not none { fails and self == old self }

  if @game is not none { fail Refusal.already_started }
  if leaders < @members.size { fail Refusal.bad_size }
  for name in computer_names[..leaders - @members.size] { @members.push(Member { name }) }

  game = Game(leaders)
  @announce("\nThe council of {@name} is in session.")
  for leader in @present() { @tell_key(leader) }

  @announce(view.balance(@names(), game.council, game.council))
  @announce("Put try before a move to see what it would do. Type help for examples.")
  @announce("\n{view.round_heading(@names(), game)}")
  @game = game
  @carry_on()
}

// Has the computers play until a person is needed or the game is over.
fn Town.carry_on(edit self) {
  claim if @game is not none {
    old @game is not none and same_but_for_missed(old @members, @members)
  }

  claim every member in old @members { client_of(member) is none or @members.has(member) }

  // A computer never plays or votes for someone who's connected, or whose place is held.
  claim before Game.play(_, leader, _) { old @game is not none and is_vacant(old @members, leader) }
  claim before Game.vote(_, leader, _) { old @game is not none and is_vacant(old @members, leader) }
  claim before computer.act(_, leader) { old @game is not none and is_vacant(old @members, leader) }

  // **Late votes.** It never proposes on the turn after a vote that people were asked about, nor a
  // majority on which someone who's connected has yet to answer.
  claim before Game.play(game, _, action) {
    if action is :propose(majority) {
      (old @questions).latest_vote_turn != game.turns_taken - 1 and every member in old @members {
        client_of(member) is none or every ballot in (old @questions).unanswered {
          ballot.voter != member.name or ballot.majority != majority
        }
      }
    }
  }

  // **No stalling.** A game that anyone's connected to only waits for such people.
  claim if @game is some(game) and @members.any(member => client_of(member) is not none) {
    not game.is_over()
      and game.awaited().all(
        leader => client_of(@members[leader]) is not none or hold_of(@members[leader]) is not none
      )
  }

  while not @is_deserted() {
    invariant same_but_for_missed(old @members, @members)
      and (@game is none or old @game is not none)
      and @questions == old @questions

    edit game = @game else return
    if game.is_over() { return @finish() }
    leader = game.awaited().first_where(each => not @members[each].is_playing()) else return @ask()

    playing = @members.filter(each => each.is_playing()).map(each => each.name)
    ban = @questions.ban_for(game.turns_taken, playing)
    events = computer.act(edit game, leader, edit @rng, ban) catch _ {
      panic("a computer's play is legal")
    }

    @report(events)
  }
}

fn Town.current_game(self) -> read Game { @game else panic("a game is being played") }

// Each question is asked just once, however often this is called.
fn Town.ask(edit self) {
  // **Accounts.** No prompt gets into one.
  claim @members == old @members

  game = copy @current_game()
  question = Question { turn: game.turns_taken, majority: game.proposal?.majority }
  if @questions.latest == question { return }
  @questions.ask(question, game.awaited().map(leader => @members[leader].name))
  @waiting_since = Clock.monotonic()
  for leader in @present() { @tell(leader, view.prompt(@names(), game, leader)) }
}

fn Town.report(edit self, events: [Event]) {
  claim same_but_for_missed(old @members, @members)

  game = copy @current_game()
  for event in events {
    invariant same_but_for_missed(old @members, @members)

    @announce(view.event(@names(), event))
    if event is :paid(report) {
      for leader in 0..@members.size {
        invariant same_but_for_missed(old @members, @members)

        if @members[leader].person is none { continue }
        @inform(leader, explain.changes_for(leader, report.before, report.after))
      }

      @announce(view.purses(@names(), game))
      if not game.is_over() { @begin_round(view.round_heading(@names(), game)) }
    }
  }
}

fn Town.begin_round(edit self, heading: Str) {
  claim same_but_for_missed(old @members, @members)

  @rations.begin_round()
  @announce("\n{heading}")
  for edit member in @members {
    if edit member.missed() is some(missed) { missed.begin_round(heading) }
  }
}

// The people stay, so that they can play again.
fn Town.finish(edit self) {
  // **Results.** It's kept under the key of everyone who still has one, and no other.
  claim @ending is some(ending) and every key: Key {
    ending.keys.has(key) == any member in old @members { key_of(member) == key }
  }

  // Everyone who's connected stays, just as they were.
  claim every member in old @members { client_of(member) is none or @members.has(member) }

  outcome = view.result(@names(), @current_game())
  @ending = Ending(
    "Your game in {@name} is over.\n{view.purses(@names(), @current_game())}\n{outcome}",
    @members.filter_map(member => member.person?.key),
    Clock.monotonic(),
  )

  @announce("\n{outcome}")
  @announce("Type start to play again, or leave.")
  @game = none
  @members.retain(member => member.is_connected())
  @questions.end_game(@names())
}

pub fn Town.take_ending(edit self) -> Ending? { @ending.take() }
