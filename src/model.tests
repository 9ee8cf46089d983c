// A model of the whole program, written from the spec, that uses none of its code. It keeps every
// bulletin that it's sent, and works each page out afresh from that pile.

pub table Warning | year: Int | serial: Int {
  second          | 27        | 2
  third           | 27        | 3
  sixth           | 27        | 6
  next_year       | 28        | 2
}

pub fn Warning.number(self) -> Text { "SG-{@serial}/{@year}" }

// They're all of one series, and are listed in the order of their issue.
pub fn Warning.refusal_to_replace(self, named: Warning) -> Text? {
  if named == self { return `"replaces": can't be the warning's own number` }
  if Int(named) > Int(self) {
    return `"replaces": can't be a later number in the same series`
  }

  none
}

// What a bulletin says, and the lines that a page has for it.
pub table Saying | sent: Str                                | printed: List<Text> {
  wreck          | "Wreck"                                  | ["Wreck"]
  marked         | "Wreck, marked \"Café\" 2°"              | ["Wreck, marked \"Café\" 2°"]
  forged         | "Wreck\n\n== CANCELED (1) ==\r\nSG-3/27" | ["Wreck", "", "== CANCELED (1) ==", "SG-3/27"]
}

pub type Place = west | nearly_east | boundary | east | triangle | across | beside

pub data Site { sent: Text, printed: List<Text>, sectors: List<Text> }

fn point(sent: Str, printed: Str, take sectors: List<Text>) -> Site {
  Site { sent: "\{\"point\":\"{sent}\"}", printed: ["Point: {printed}"], sectors }
}

fn polygon(rows: [Text], take sectors: List<Text>) -> Site {
  var printed = rows.map(row => "       {row}")
  printed[0] = "Area:  {rows[0]}"
  corners = rows.join(" ").replace(", ", "\",\"")
  Site { sent: "\{\"polygon\":[\"{corners}\"]}", printed, sectors }
}

pub fn Place.site(self) -> Site {
  match self {
    :west => point("1-10.5N 103-45E", "01-10.50N 103-45.00E", ["west"])
    :nearly_east => point("01-10N 103-49.9999E", "01-10.00N 103-49.9999E", ["west"])
    :boundary => point("01-10N 103-50E", "01-10.00N 103-50.00E", ["west", "east"])
    :east => point("01-10N 103-50.0001E", "01-10.00N 103-50.0001E", ["east"])
    :triangle =>
      polygon(["01-25.00N 104-05.00E, 01-19.125N 103-55.00E, 01-25.00N 103-45.00E"], ["east"])
    :across => polygon(
      ["01-05.00N 103-30.00E, 01-05.00N 104-10.00E, 01-06.00N 104-10.00E,", "01-06.00N 103-30.00E"],
      ["west", "east"],
    )
    :beside => polygon(["00-30.00S 103-00.00E, 00-59.9999N 103-50.00E, 00-30.00S 105-00.00E"], [])
  }
}

// Times that are a minute or a day apart, and a minute more or less than a day.
pub table Instant | minute: Int | day: Str     | clock: Str {
  yesterday       | -1440       | "2027-02-28" | "09:00"
  today           | 0           | "2027-03-01" | "09:00"
  today_later     | 1           | "2027-03-01" | "09:01"
  tomorrow        | 1440        | "2027-03-02" | "09:00"
  tomorrow_later  | 1441        | "2027-03-02" | "09:01"
  next_week       | 10_080      | "2027-03-08" | "09:00"
}

pub fn Instant.sent(self) -> Text { "{@day}T{@clock}Z" }
fn Instant.printed(self) -> Text { "{@day} {@clock} UTC" }

pub table Term | from: Instant?        | until: Instant? {
  always       | none                  | none
  ending       | none                  | some(:tomorrow)
  starting     | some(:tomorrow_later) | none
  brief        | some(:today)          | some(:today_later)
  one_day      | some(:today_later)    | some(:tomorrow_later)
  long         | some(:tomorrow)       | some(:next_week)
}

// A line that can't be read, how a page shows it, and why it's refused. The first two are one line.
pub table Slip | sent: Str                               | printed: Str                          | reason: Str {
  no_year      | `{"action":"cancel","number":"SG-2"}`   | `{"action":"cancel","number":"SG-2"}` | bad_number
  padded       | ` {"action":"cancel","number":"SG-2"} ` | `{"action":"cancel","number":"SG-2"}` | bad_number
  misspelled   | `{"action":"cancle"}`                   | `{"action":"cancle"}`                 | `"action": must be announce, amend or cancel`
  erasing      | "\u{1b}[2J\rAll\tclear"                 | "\u{fffd}[2J\u{fffd}All clear"        | "must be JSON, but has a syntax error at byte 0"
}

const bad_number = `"number": must be a warning number, such as SG-12/27`

pub type Revision = Int where 0 <= it <= 2
pub type Serial = Int where 1 <= it <= 7
pub type LineNumber = Int where 1 <= it <= 4
pub type Officer = tan | lim

pub type Step =
  | send(Warning, Revision, Saying, Place, Term)
  | reissue(newer: Warning, older: Warning, Saying, Place, Term)
  | cancel(Warning)
  | garble(Slip)
  | dismiss(LineNumber, LineNumber)
  | brief(Officer)
  | acknowledge(Officer, only: Warning?)
  | acknowledge_wrong_sheet(Officer)
  | list(Officer?)
  | account(Serial, Serial)
  | swap_sectors
  | set_clock(Instant?)

data Version { revision: Int, wordings: List<(Saying, Place, Term)> }
data Told { version: Version, has_started: Bool }
type Notice = in_force(Told) | ended(Version) | canceled | outside

data Desk {
  sheet: Int = 0,
  believed: Map<Warning, Told> = Map(),
  unread: Map<Warning, Notice> = Map(),
  paired: List<(Warning, Warning)> = [],  // each newer and older warning that were printed together
}

pub type Model {
  pile: List<Step> = [],
  reissued: List<(Warning, Warning)> = [],
  explained: List<(Text, List<Int>)> = [],  // each reason, and the serials of 2027 that it cleared
  refused: List<(Text, Text)> = [],         // each line as it's printed, and its reason
  dismissed: List<Int> = [],
  desks: Map<Officer, Desk> = Map(),
  pub is_swapped: Bool = false,
  pub clock: Instant? = none,  // what --now says, if it's given
}

pub fn Model.new() -> Model { Model {} }

fn Model.now(self) -> Instant { @clock else :today }

// Returns the line that `ingest` prints for it.
pub fn Model.receive(edit self, warning: Warning, bulletin: Step) -> Text {
  (was_canceled, is_repeat) = (@pile.has(:cancel(warning)), @pile.has(bulletin))
  before = @latest(warning)
  @pile.push(bulletin)
  said = match (bulletin, before) {
    _ if was_canceled => "no change, stays canceled"
    (:cancel(_), _) => "canceled"
    (:send(_, revision, _, _, _), some(was)) if revision < was.revision =>
      "no change, a later revision has been received"
    _ if is_repeat => "no change, already received"
    (:send(_, revision, _, _, _), some(was)) if revision == was.revision =>
      "CONFLICT: another bulletin words this revision differently, so both stand"
    _ if @in_force(warning) is none => "already ended"
    (_, none) => "now in force"
    else => "amended"
  }

  "{warning.number()}: {said}\n"
}

// Returns the lines that `ingest` prints for an announcement that replaces `older`.
pub fn Model.reissue(edit self, newer: Warning, older: Warning, announcement: Step) -> Text {
  @reissued.push((newer, older))
  first = @receive(newer, announcement)
  first + @receive(older, :cancel(older))
}

fn Model.latest(self, warning: Warning) -> Version? {
  for revision in reverse 0..3 {
    var wordings = List<(Saying, Place, Term)>()
    for step in @pile {
      if step is :send(about, given, saying, place, term)
          and (about, given) == (warning, revision) {
        _ = wordings.push_unique((saying, place, term))
      }
    }

    if not wordings.is_empty() { return Version { revision, wordings } }
  }

  none
}

fn Model.sector(self, officer: Officer) -> Text {
  if (officer == :tan) != @is_swapped { "west" } else { "east" }
}

fn Version.is_in(self, sector: Text) -> Bool {
  @wordings.any(((_, place, _)) => place.site().sectors.has(sector))
}

fn Version.has_started(self, minute: Int) -> Bool {
  @wordings.any(
    ((_, _, term)) => term.from is none or (term.from is some(from) and from.minute <= minute)
  )
}

fn Version.has_ended(self, minute: Int) -> Bool {
  @wordings.all(((_, _, term)) => term.until is some(until) and until.minute <= minute)
}

fn Model.in_force(self, warning: Warning) -> Told? {
  version = try @latest(warning)
  if @pile.has(:cancel(warning)) or version.has_ended(@now().minute) { return none }
  Told { version, has_started: version.has_started(@now().minute) }
}

fn Model.truth(self, officer: Officer, warning: Warning) -> Notice {
  if @pile.has(:cancel(warning)) { return :canceled }
  version = @latest(warning) else return :outside
  told = @in_force(warning) else return :ended(version)
  if version.is_in(@sector(officer)) { :in_force(told) } else { :outside }
}

fn Model.desk(self, officer: Officer) -> Desk { @desks.get(officer) else Desk {} }

pub fn Model.sheet_number(self, officer: Officer) -> Int { @desk(officer).sheet }

fn Model.changes(self, officer: Officer) -> Map<Warning, Notice> {
  desk = @desk(officer)
  var changes = Map<Warning, Notice>()
  for warning in Warning.all {
    truth = @truth(officer, warning)
    in_force = if truth is :in_force(told) { some(told) } else { none }
    if in_force != desk.believed.get(warning) or desk.unread.has(warning) {
      changes[warning] = truth
    }
  }

  changes
}

fn Model.is_skipped(self, year: Int, serial: Int) -> Bool {
  heard = Warning.all.filter(warning => {
    warning.year == year and (@latest(warning) is not none or @pile.has(:cancel(warning)))
  })

  heard.any(warning => warning.serial > serial) and heard.all(warning => warning.serial != serial)
}

fn Model.is_missing(self, year: Int, serial: Int) -> Bool {
  @is_skipped(year, serial)
    and not (year == 27 and @explained.any(((_, serials)) => serials.has(serial)))
}

// The chosen serials of a year, with consecutive ones as a range.
fn ranges(year: Int, is_chosen: fn(Int) -> Bool) -> List<Text> {
  var found = List<Text>()
  for first in 1..=7 {
    if not is_chosen(first) or (first > 1 and is_chosen(first - 1)) { continue }
    var last = first
    while is_chosen(last + 1) { last += 1 }
    found.push(if last == first { "SG-{first}/{year}" } else { "SG-{first}..{last}/{year}" })
  }

  found
}

pub fn Model.missing(self) -> Text {
  var lines = ""
  for year in [27, 28] {
    for range in ranges(year, serial => @is_missing(year, serial)) { lines.add("  {range}\n") }
  }

  if lines.is_empty() { return "No numbers are missing.\n" }
  "Missing numbers, which may be warnings for any sector:\n" + lines
}

pub fn Model.refuse(edit self, line: Str, reason: Str) { _ = @refused.push_unique((line, reason)) }

// Returns the confirmation, or none if it's refused.
pub fn Model.dismiss(edit self, first: Int, last: Int) -> Text? {
  var count = 0
  for number in first..=last {
    if number <= @refused.size and not @dismissed.has(number) {
      @dismissed.push(number)
      count += 1
    }
  }

  match count {
    0 => none
    1 => "Dismissed 1 line.\n"
    else => "Dismissed {count} lines.\n"
  }
}

pub fn Model.refused_lines(self) -> Text {
  var lines = ""
  for at, (line, reason) in @refused {
    if not @dismissed.has(at + 1) { lines.add("  {at + 1}: {reason}\n    | {line}\n") }
  }

  if lines.is_empty() { return "" }
  "\nRefused lines, which may be warnings for any sector:\n" + lines
}

// A reason stands against the numbers that it cleared, for as long as they have no bulletin.
pub fn Model.explanations(self) -> Text {
  var lines = ""
  for (reason, serials) in @explained {
    cleared = ranges(27, serial => serials.has(serial) and @is_skipped(27, serial))
    if not cleared.is_empty() { lines.add("  {cleared.join(", ")}\n    | {reason}\n") }
  }

  if lines.is_empty() { "" } else { "\nExplanations of skipped numbers:\n" + lines }
}

// Returns whether any of them was missing.
pub fn Model.account(edit self, first: Int, last: Int, reason: Str) -> Bool {
  serials =
    [1, 2, 3, 4, 5, 6, 7].filter(serial => first <= serial <= last and @is_missing(27, serial))
  if serials.is_empty() { return false }
  @explained.push((reason, serials))
  true
}

fn Version.lines(self, indent: Str) -> Text {
  var text = ""
  for at, (saying, place, term) in @wordings {
    if @wordings.size > 1 {
      text.add("{indent}CONFLICTING WORDING {at + 1} of {@wordings.size}:\n")
    }

    for line in saying.printed { text.add("{indent}| {line}\n") }
    for line in place.site().printed { text.add("{indent}{line}\n") }
    if term.from is some(from) { text.add("{indent}From:  {from.printed()}\n") }
    if term.until is some(until) { text.add("{indent}Until: {until.printed()}\n") }
  }

  text
}

fn entry(warning: Warning, version: Version, sectors: [Text], has_started: Bool) -> Text {
  revision = if version.revision > 0 { ", revision {version.revision}" } else { "" }
  touched = sectors.filter(sector => version.is_in(sector)).join(", ")
  place = if touched.is_empty() { "outside the sectors" } else { "in {touched}" }
  mark = if has_started { "" } else { ", not yet started" }
  "\n{warning.number()}{revision}, {place}{mark}\n{version.lines("  ")}"
}

pub fn Model.list(self, officer: Officer?) -> Text {
  sectors: List<Text> = if officer is some(one) { [@sector(one)] } else { ["west", "east"] }
  var entries = List<Text>()
  for warning in Warning.all {
    told = @in_force(warning) else continue
    if officer is none or told.version.is_in(sectors[0]) {
      entries.push(entry(warning, told.version, sectors, told.has_started))
    }
  }

  place = if officer is none { "" } else { " in {sectors[0]}" }
  "{entries.size.with_noun("warning", "warnings")} in force{place}.\n{entries.join("")}"
}

// A warning starts or ends at a time if it has done so then, and hadn't a minute before.
fn Model.watch_ahead(self, officer: Officer) -> Text {
  var lines = ""
  for at in Instant.all.filter(at => 0 < at.minute - @now().minute <= 24 * 60) {
    for warning in Warning.all {
      :in_force(Told { version, .. }) = @truth(officer, warning) else continue
      starts = version.has_started(at.minute) and not version.has_started(at.minute - 1)
      ends = version.has_ended(at.minute) and not version.has_ended(at.minute - 1)
      if not (starts or ends) { continue }
      lines.add("  {at.printed()}: {warning.number()} {if starts { "starts" } else { "ends" }}\n")
      for (saying, _, _) in version.wordings {
        for line in saying.printed { lines.add("    | {line}\n") }
      }
    }
  }

  if lines.is_empty() { "" } else { "In the next 24 hours:\n{lines}\n" }
}

fn Desk.heading(self, warning: Warning, notice: Notice) -> Text {
  match (notice, @believed.get(warning)) {
    (:canceled, _) => "CANCELED"
    (:ended(_), _) => "ENDED"
    (:outside, _) => "NO LONGER IN YOUR SECTORS"
    (:in_force(told), some(earlier)) if earlier.version != told.version => "AMENDED"
    (:in_force(told), some(earlier)) if told.has_started and not earlier.has_started => "STARTED"
    else => "NEW"
  }
}

// Each new warning among these changes, with each of them that it replaces.
fn Model.pairs(self, desk: Desk, changes: Map<Warning, Notice>) -> List<(Warning, Warning)> {
  var pairs = List<(Warning, Warning)>()
  for newer, notice in changes {
    if desk.heading(newer, notice) != "NEW" { continue }
    for older, _ in changes {
      if @reissued.has((newer, older)) { pairs.push((newer, older)) }
    }
  }

  pairs
}

// Returns the page. What `acknowledge` records is what this printed.
pub fn Model.brief(edit self, officer: Officer) -> Text {
  var desk = @desk(officer)
  changes = @changes(officer)
  paired = @pairs(desk, changes)
  unread_pairs = desk.paired.filter(((_, older)) => desk.unread.has(older))
  if desk.sheet == 0 or changes != desk.unread or paired != unread_pairs {
    desk.sheet = max(@sheet_number(:tan), @sheet_number(:lim)) + 1
  }

  desk.unread = changes
  desk.paired = paired
  @desks[officer] = desk

  var sections = Map<Text, List<Text>>()
  for heading in ["NEW", "AMENDED", "STARTED", "ENDED", "CANCELED", "NO LONGER IN YOUR SECTORS"] {
    sections[heading] = []
  }

  for warning, notice in changes {
    version = @latest(warning) else panic("only a warning with words is ever on a sheet")
    has_started = not (notice is :in_force(told) and not told.has_started)
    var text = entry(warning, version, [@sector(officer)], has_started)
    heading = desk.heading(warning, notice)
    if heading == "AMENDED" {
      earlier = desk.believed[warning].version
      text.add("  This replaces what you acknowledged:\n{earlier.lines("    ")}")
    }

    for (newer, older) in paired {
      if newer != warning { continue }
      last = @latest(older) else panic("it's on the sheet too")
      text.add("  This replaces {older.number()}, which is canceled:\n{last.lines("    ")}")
    }

    successors = Warning.all.filter(newer => @reissued.has((newer, warning)))
    if heading == "CANCELED" and not successors.is_empty() {
      text.add("  Replaced by {numbers(successors)}.\n")
    }

    if not paired.any(((_, older)) => older == warning) { sections[heading].push(text) }
  }

  var page = "HANDOVER SHEET for {officer.name}\nSectors: {@sector(officer)}\n"
  page.add("Printed: {@now().printed()}\n")
  for heading, texts in sections {
    if not texts.is_empty() {
      page.add("\n== {heading} ({texts.size}) ==\n{texts.join("")}")
    }
  }

  bottom = @watch_ahead(officer) + @missing() + @refused_lines()
  if changes.is_empty() { return page + "\nNo changes in your sectors.\n\n{bottom}" }

  command = "navwarn ack {officer.name} {desk.sheet}"
  page + "\n{bottom}\nWhen you have read this sheet, acknowledge it with: {command}\n"
}

fn numbers(warnings: [Warning]) -> Text { warnings.map(warning => warning.number()).join(", ") }

// Returns the confirmation, or none if it's refused.
pub fn Model.acknowledge(edit self, officer: Officer, only: Warning?) -> Text? {
  var desk = try @desks.get(officer)
  if only is some(named) and not desk.unread.has(named) { return none }
  chosen = Warning.all.filter(warning => {
    named = only else warning
    desk.unread.has(warning) and (named == warning or desk.paired.has((named, warning)))
  })

  for warning in chosen {
    _ = desk.believed.swap_remove(warning)
    if desk.unread.swap_remove(warning) is some(:in_force(told)) { desk.believed[warning] = told }
  }

  @desks[officer] = desk
  done = if chosen.is_empty() { "nothing was waiting" } else { "acknowledged {numbers(chosen)}" }
  page = "{officer.name}, sheet {desk.sheet}: {done}.\n"
  left = @changes(officer).keys()
  if left.is_empty() { return page }
  page + "Still to acknowledge: {numbers(left)}. Run: navwarn brief {officer.name}\n"
}
