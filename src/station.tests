// Compares whole watches with a model that's written from the spec. The model keeps every bulletin
// that it's sent, and works each answer out afresh from that pile.
import random
import ./pages
import ./roster
import ./samples { cancel, number, roster_json, word }

type Serial = Int where 1 <= it <= 3
type Revision = Int where 0 <= it <= 2
type Officer = tan | lim

table Place | position: Str {
  west      | "01-10N 103-45E"
  boundary  | "01-10N 103-50E"
  east      | "01-10N 103-55E"
}

type Step =
  | send(Serial, Revision, Place)
  | cancel(Serial)
  | brief(Officer)
  | acknowledge(Officer, only: Serial?)
  | swap_sectors

// A warning's revision and places. It has none of either unless it's in force for the officer.
type Belief = (Int, List<Place>)?

type Model {
  pile: List<Step> = [],
  believed: Map<(Officer, Serial), Belief> = Map(),
  unread: Map<(Officer, Serial), Belief> = Map(),
}

fn Model.truth(self, officer: Officer, serial: Serial) -> Belief {
  if @pile.has(:cancel(serial)) { return none }
  is_swapped = @pile.count(step => step is :swap_sectors) % 2 == 1
  elsewhere: Place = if (officer == :tan) != is_swapped { :east } else { :west }
  for revision in reverse 0..3 {
    places = Place.all.filter(place => @pile.has(:send(serial, revision, place)))
    if places.is_empty() { continue }
    return if places == [elsewhere] { none } else { (revision, places) }
  }

  none
}

// Returns each serial on the sheet, and whether it's listed as in force.
fn Model.brief(edit self, officer: Officer) -> List<(Int, Bool)> {
  var items = List<(Int, Bool)>()
  for serial in 1..=3 {
    key = (officer, Serial(serial))
    truth = @truth(officer, serial)
    believed: Belief = @believed.get(key) else none
    if truth != believed or @unread.has(key) {
      @unread[key] = truth
      items.push((serial, truth is not none))
    }
  }

  items
}

fn Model.acknowledge(edit self, officer: Officer, only: Serial?) {
  for serial in 1..=3 {
    key = (officer, Serial(serial))
    if (only else serial) == serial and @unread.swap_remove(key) is some(told) {
      @believed[key] = told
    }
  }
}

// Reads the same back from a printed sheet.
fn printed_items(page: Str) -> List<(Int, Bool)> {
  var items = List<(Int, Bool)>(), is_in_force = false
  for line in page.lines() {
    if line.starts_with("== ") {
      is_in_force = line.contains("NEW") or line.contains("AMENDED")
    }

    if line.strip_prefix("SG-") is some(rest) {
      items.push((rest.cut('/').0.to_int() else panic("it's a serial"), is_in_force))
    }
  }

  items.sorted()
}

fn play(steps: [Step]) {
  swapped_json =
    roster_json.replace(`"tan": ["west"], "lim": ["east"]`, `"tan": ["east"], "lim": ["west"]`)
  var station = Station(roster.parse(roster_json)), spare = roster.parse(swapped_json)
  var model = Model {}
  for step in steps {
    model.pile.push(step)
    match step {
      :send(serial, revision, place) =>
        _ = station.receive([word("SG-{serial}/27", revision, "Wreck", place.position)])
      :cancel(serial) => _ = station.receive([cancel("SG-{serial}/27")])
      :swap_sectors => station.set_roster(replace(edit spare, station.roster))
      :brief(officer) => {
        station.brief(officer.name)
        expect printed_items(pages.sheet(station, officer.name, Moment.epoch()))
          == model.brief(officer)
      }
      :acknowledge(officer, only) => {
        sheet = station.handovers.get(officer.name)?.sheet else continue
        chosen: List<Number> = if only is some(serial) { [number("SG-{serial}/27")] } else { [] }
        if only is some(serial) and not model.unread.has((officer, serial)) {
          expect station.acknowledge(officer.name, sheet, chosen) fails :not_waiting(_, _)
        } else {
          _ = station.acknowledge(officer.name, sheet, chosen)
          model.acknowledge(officer, only)
        }
      }
    }

    // Each command is a run of its own.
    station = json.decode_saved<Station>(json.encode(station))
  }
}

test "every sheet agrees with the model" (steps: List<Step>) {
  play(steps + [:brief(:tan), :brief(:lim)])
}

// Cancellations are rare here, since a few early ones would leave nothing more to happen.
test "every sheet agrees with the model over long watches" {
  var rng = random.new(27)
  for _ in 0..100 {
    play(List.filled_by(60, _ => {
      serial = Serial(rng.below(3) + 1)
      officer = Officer.all[rng.below(2)]
      match rng.below(40) {
        0 => Step.cancel(serial)
        1..=4 => :swap_sectors
        5..=14 => :send(serial, rng.below(3), Place.all[rng.below(3)])
        15..=28 => :brief(officer)
        29..=33 => :acknowledge(officer, serial)
        else => :acknowledge(officer, none)
      }
    }))
  }
}
