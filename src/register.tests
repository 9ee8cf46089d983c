import ./samples { cancel, number, word, wording }

fn texts_in_force(register: Register, name: Str) -> List<Text> {
  version = register.in_force(number(name), Moment.epoch()) else return []
  version.wordings.map(each_wording => "{each_wording.text}").sorted()
}

test "a warning is announced, amended and canceled" {
  var register = Register()
  expect register.receive(word("SG-1/27", 0, "unlit")) == :new
  expect register.receive(word("SG-1/27", 0, "unlit")) == :repeated
  expect register.receive(word("SG-1/27", 1, "missing")) == :amended
  expect texts_in_force(register, "SG-1/27") == ["missing"]
  expect register.receive(cancel("SG-1/27")) == :canceled
  expect register.in_force(number("SG-1/27"), Moment.epoch()) is none
}

test "a canceled warning stays canceled when its original or an amendment arrives later" {
  var register = Register()
  expect register.receive(cancel("SG-1/27")) == :canceled
  expect register.receive(word("SG-1/27", each(0, 5), "unlit")) == :already_canceled
  expect register.in_force(number("SG-1/27"), Moment.epoch()) is none
}

test "an amendment that overtakes its original stands" {
  var register = Register()
  expect register.receive(word("SG-1/27", 2, "missing")) == :new
  expect register.receive(word("SG-1/27", each(0, 1), "unlit")) == :superseded
  expect texts_in_force(register, "SG-1/27") == ["missing"]
}

test "wordings that disagree both stand until a later revision" {
  var register = Register()
  _ = register.receive(word("SG-1/27", 1, "wreck"))
  expect register.receive(word("SG-1/27", 1, "buoy")) == :conflicting
  expect texts_in_force(register, "SG-1/27") == ["buoy", "wreck"]
  expect register.receive(word("SG-1/27", 2, "wreck")) == :amended
  expect texts_in_force(register, "SG-1/27") == ["wreck"]
}

type Small = Int where 0 <= it <= 2
type Sent = worded(serial: Small, revision: Small, text: Small) | canceled(serial: Small)

// The answer is worked out from the whole pile of bulletins, with no regard to their order.
test "the set in force depends only on which bulletins have arrived" (pile: List<Sent>) {
  var register = Register()
  for sent in pile {
    _ = register.receive(match sent {
      :worded(serial, revision, text) => word("SG-{serial + 1}/27", revision, "{text}")
      :canceled(serial) => cancel("SG-{serial + 1}/27")
    })
  }

  for serial in 0..=2 {
    var expected = List<Text>()
    for revision in 0..=2 {
      texts = [0, 1, 2].filter(text => pile.has(:worded(serial, revision, text)))
      if not texts.is_empty() { expected = texts.map(text => "{text}") }
    }

    if pile.has(:canceled(serial)) { expected = [] }
    expect texts_in_force(register, "SG-{serial + 1}/27") == expected
  }
}
