test "abandoned games can't use up the names of towns" {
  var state = State {}, tx = Tx.for_test()
  resident = state.connect(edit tx)
  state.run(edit tx, resident, :new("Ann"))
  home = copy state.town_of.at(resident)

  for _ in 0..town_names.all.size + 10 {
    client = state.connect(edit tx)
    state.run(edit tx, client, :new("Eve"))
    state.run(edit tx, client, :in_town(:start(none)))
    state.disconnect(edit tx, client)
  }

  expect state.towns.size() == town_names.all.size
  expect state.towns.at(home).roll() == "Ann"
}
