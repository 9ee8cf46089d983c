import ./bulletins { Bulletin }
import ./roster
import ./samples { cancel, number, roster_json, word }

// The register, and the briefing of an officer who starts in the west sector.
type Watch {
  register: Register = Register(),
  briefing: Briefing = Briefing(),
  sector: Text = "west",
}

fn Watch.receive(edit self, bulletin: Bulletin) { _ = @register.receive(bulletin) }

fn Watch.acknowledge(edit self) { @briefing.acknowledge([number("SG-1/27")]) }

// Prints a sheet, and returns what it says of SG-1/27.
fn Watch.brief(edit self) -> Text {
  sectors = roster.parse(roster_json).all_sectors().filter(sector => sector.name == @sector)
  @briefing.tell(@register, sectors, Moment.epoch())
  match @briefing.waiting.get(number("SG-1/27")) else return "nothing" {
    :in_force(version) => version.wordings.map(wording => "{wording.text}").join(" or ")
    :not_started(_) => "not started"
    :ended(_) => "ended"
    :canceled => "canceled"
    :outside => "outside"
  }
}

fn told_of_wreck() -> Watch {
  var watch = Watch {}
  watch.receive(word("SG-1/27", 0, "wreck"))
  expect watch.brief() == "wreck"
  watch
}

test "a warning keeps appearing until it's acknowledged" {
  var watch = told_of_wreck()
  expect watch.brief() == "wreck"
  watch.acknowledge()
  watch.receive(word("SG-1/27", 0, "wreck"))
  expect watch.brief() == "nothing"
}

test "an amendment or a conflict that came after the sheet isn't acknowledged with it" {
  (revision, expected) = each((1, "buoy"), (0, "wreck or buoy"))
  var watch = told_of_wreck()
  watch.receive(word("SG-1/27", revision, "buoy"))
  watch.acknowledge()
  expect watch.brief() == expected
}

test "an officer who was told of a warning hears that it's gone, until they acknowledge that" {
  (bulletin, expected) = each(
    (cancel("SG-1/27"), "canceled"),
    (word("SG-1/27", 1, "wreck", "01-10N 103-55E"), "outside"),
  )
  var watch = told_of_wreck()
  if each(true, false) { watch.acknowledge() }
  watch.receive(bulletin)
  expect watch.brief() == expected
  expect watch.brief() == expected
  watch.acknowledge()
  expect watch.brief() == "nothing"
}

test "a warning that came and went between two sheets is on neither" {
  var watch = Watch {}
  watch.receive(word("SG-1/27", 0, "wreck"))
  watch.receive(cancel("SG-1/27"))
  expect watch.brief() == "nothing"
}

test "an officer who was told that a warning is outside hears that it's back" {
  var watch = told_of_wreck()
  watch.acknowledge()
  watch.sector = "east"
  expect watch.brief() == "outside"
  if each(true, false) { watch.acknowledge() }
  watch.sector = "west"
  expect watch.brief() == "wreck"
}
