// The rules that `Station.brief` claims of an officer's sheet, and the terms that they use. In a
// rule, `self` is the station once the sheet has been issued, and `was` is the station before.
part of station

spec fn Station.acknowledged(self, officer: Str, number: Number) -> Notice? {
  handover = try @handovers.get(officer)
  handover.briefing.belief(number)
}

spec fn Station.on_sheet(self, officer: Str, number: Number) -> Notice? {
  handover = try @handovers.get(officer)
  handover.briefing.waiting.get(number)
}

spec fn Station.says_replaces(self, officer: Str, newer: Number, older: Number) -> Bool {
  @handovers.get(officer) is some(handover)
    and handover.briefing.replacements.has(Replacement { newer, older })
}

// Read from the roster itself, so that the claims don't depend on how the code looks sectors up.
spec fn concerns(roster: Roster, officer: Str, version: Version) -> Bool {
  opaque
  roster.officers.get(officer) is some(watched) and any name, corners in roster.sectors {
    watched.has(name) and version.touches(Area.polygon(corners))
  }
}

// What the officer has to know of a warning, or none if it isn't in force in their sectors.
spec fn Station.standing(self, officer: Str, number: Number, now: Moment) -> Notice? {
  version = try @register.in_force(number, now)
  if not concerns(@roster, officer, version) { return none }
  if version.has_started(now) { :in_force(version) } else { :not_started(version) }
}

// Whether the warning is on the officer's sheet, or they've acknowledged it as in force.
spec fn Station.has_told(self, officer: Str, number: Number) -> Bool {
  @on_sheet(officer, number) is not none or @acknowledged(officer, number) is not none
}

// A warning in the officer's sectors is on the sheet, unless they've acknowledged these words, as
// started if it has and as not yet started if it hasn't.
spec fn Station.tells_what_is_in_force(self, officer: Str, now: Moment) -> Bool {
  every number: Number {
    if @standing(officer, number, now) is some(notice) {
      @on_sheet(officer, number) == notice or @acknowledged(officer, number) == notice
    }
  }
}

// An officer who takes a warning to be still to come isn't left thinking so once it has started,
// whatever else has become of it.
spec fn Station.tells_what_has_started(self, officer: Str, now: Moment) -> Bool {
  every number: Number {
    if @acknowledged(officer, number) is some(:not_started(_))
        and @register.latest(number) is some(version)
        and version.has_started(now) {
      @on_sheet(officer, number) is some(:in_force(_) | :ended(_) | :canceled | :outside)
    }
  }
}

// An officer who knew of a warning is told that it's canceled, or else that it has ended, or else
// that it has left their sectors.
spec fn Station.tells_what_is_gone(self, was: Station, officer: Str, now: Moment) -> Bool {
  every number: Number {
    if was.has_told(officer, number) {
      if @register.is_canceled(number) {
        @on_sheet(officer, number) == :canceled
      } else if @register.has_ended(number, now) {
        @on_sheet(officer, number) is some(:ended(_))
      } else if @register.in_force(number, now) is not none
          and @standing(officer, number, now) is none {
        @on_sheet(officer, number) == :outside
      } else {
        true
      }
    }
  }
}

// No item drops off the sheet. (`lost_warning` refuses a state whose register lacks one.)
spec fn Station.keeps_every_item(self, was: Station, officer: Str) -> Bool {
  every number: Number {
    if was.on_sheet(officer, number) is not none {
      @on_sheet(officer, number) is not none or not @register.warnings.has(number)
    }
  }
}

// The officer never gets a warning that's new to them, and the cancellation of one that it
// replaces, as two unrelated items.
spec fn Station.pairs_every_replacement(self, officer: Str) -> Bool {
  every said in @register.replacements {
    if @on_sheet(officer, said.newer) is some(:not_started(_) | :in_force(_))
        and @acknowledged(officer, said.newer) is none
        and @on_sheet(officer, said.older) == :canceled {
      @says_replaces(officer, said.newer, said.older)
    }
  }
}

// Nothing is called in force unless it is, in those words, with that mark, and in their sectors.
// Nothing is called canceled or ended unless it is, or outside while it's in force in their
// sectors. What has ended is given in its latest words.
spec fn Station.has_only_true_items(self, officer: Str, now: Moment) -> Bool {
  every number: Number {
    match @on_sheet(officer, number) {
      some(:not_started(_) | :in_force(_)) =>
        @on_sheet(officer, number) == @standing(officer, number, now)
      some(:canceled) => @register.is_canceled(number)
      some(:ended(version)) => not @register.is_canceled(number)
        and @register.has_ended(number, now)
        and @register.latest(number) == version
      some(:outside) => not @register.is_canceled(number)
        and not @register.has_ended(number, now)
        and @standing(officer, number, now) is none
      none => true
    }
  }
}

// The sheet says that one warning replaces another only if an announcement said so, and only while
// it gives the one as in force and the other as canceled.
spec fn Station.has_only_true_pairs(self, officer: Str) -> Bool {
  every said: Replacement {
    if @says_replaces(officer, said.newer, said.older) {
      @register.replacements.has(said)
        and @on_sheet(officer, said.newer) is some(:not_started(_) | :in_force(_))
        and @on_sheet(officer, said.older) == :canceled
    }
  }
}

// What the officer has acknowledged doesn't come back while it stays as it is.
spec fn Station.omits_what_is_acknowledged(self, was: Station, officer: Str, now: Moment) -> Bool {
  every number: Number {
    if @standing(officer, number, now) is some(notice)
        and @acknowledged(officer, number) == notice
        and was.on_sheet(officer, number) is none {
      @on_sheet(officer, number) is none
    }
  }
}

// Only an officer who knew of a warning hears that it's canceled, has ended or has left.
spec fn Station.omits_what_went_unseen(self, was: Station, officer: Str) -> Bool {
  every number: Number {
    if @on_sheet(officer, number) is some(:ended(_) | :canceled | :outside) {
      was.has_told(officer, number)
    }
  }
}
