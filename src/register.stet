// All that the bulletins have said about each warning.
import json { Json }
import ./bulletins { Bulletin, Revision, Wording, Words }
import ./gaps { Span, is_listed, is_skipped }
import ./geometry { Area }
import ./numbers { Number }
import ./roster { Sector }

// A revision of a warning. It has several wordings only if bulletins disagree about it. Nothing
// says which of those is right, so all of them stand.
pub data Version { revision: Revision, wordings: List<Wording> }
pub Version is Json

pub fn Version.touches(self, area: Area) -> Bool {
  // One of the conflicting wordings is enough.
  claim result == any wording in @wordings { wording.area.touches(area) }

  @wordings.any(wording => wording.area.touches(area))
}

pub fn Version.touches_any(self, sectors: [Sector]) -> Bool {
  sectors.any(sector => @touches(sector.area))
}

// The earliest start of any wording, or none if one of them has none.
pub fn Version.start(self) -> Moment? {
  if @wordings.any(wording => wording.from is none) { return none }
  @wordings.filter_map(wording => wording.from?.moment).min()
}

pub fn Version.has_started(self, now: Moment) -> Bool {
  // One of the conflicting wordings is enough. Only an edit by hand leaves a version with none.
  claim result
    == (@wordings.is_empty() or any wording in @wordings {
      if wording.from is some(from) { from.moment <= now }
    })

  (@start() else now) <= now
}

// The latest end of any wording, or none if one of them has none.
pub fn Version.end(self) -> Moment? {
  if @wordings.any(wording => wording.until is none) { return none }
  @wordings.filter_map(wording => wording.until?.moment).max()
}

pub fn Version.has_ended(self, now: Moment) -> Bool {
  // It doesn't end while any of the conflicting wordings has still to.
  claim result
    == (not @wordings.is_empty()
      and every wording in @wordings { wording.until is some(until) and until.moment <= now })

  @end() is some(end) and end <= now
}

// `latest` is none if only the cancellation has arrived.
pub data Warning { is_canceled: Bool = false, latest: Version? = none }
pub Warning is Json

// Why no bulletin is expected for the skipped numbers in a span. The span may hold other numbers
// too, so show `Register.explained` and not this.
pub data Explanation { span: Span, reason: Words }
pub Explanation is Json

// An announcement of `newer` said that it replaces `older`.
pub data Replacement { newer: Number, older: Number }
pub Replacement is Json

pub spec fn Replacement.bulletin(self) -> Bulletin {
  Bulletin { number: @older, action: :cancel(@newer) }
}

pub type Register {
  pub readonly warnings: Map<Number, Warning> = Map(),
  pub readonly explanations: List<Explanation> = [],
  pub readonly replacements: Set<Replacement> = Set(),
}
  claim every method { @keeps_all_of(old self) }

// A canceled warning stays canceled, a wording only gives way to a higher revision, and no number,
// explanation or replacement is forgotten.
pub spec fn Register.keeps_all_of(self, was: Register) -> Bool {
  was.explanations.is_prefix_of(@explanations)
    and (every said in was.replacements { @replacements.has(said) })
    and every number: Number {
      (not was.is_canceled(number) or @is_canceled(number))
        and (not was.warnings.has(number) or @warnings.has(number))
        and if was.latest(number) is some(earlier) {
          @latest(number) is some(later)
            and later.revision >= earlier.revision
            and (later.revision > earlier.revision or earlier.wordings.is_prefix_of(later.wordings))
        }
    }
}

pub Register is Json

pub fn Register.new() -> Register { Register {} }

pub fn Register.is_canceled(self, number: Number) -> Bool {
  @warnings.get(number) is some(warning) and warning.is_canceled
}

pub fn Register.latest(self, number: Number) -> Version? {
  warning = try @warnings.get(number)
  warning.latest
}

pub spec fn Register.has_ended(self, number: Number, now: Moment) -> Bool {
  @latest(number) is some(version) and version.has_ended(now)
}

// The warning's current wording, or none if it's canceled, has ended or has never been heard of.
// An end is worked out afresh and never saved, since this run's clock may be wrong.
pub fn Register.in_force(self, number: Number, now: Moment) -> Version? {
  claim result
    == if @is_canceled(number) or @has_ended(number, now) { none } else { @latest(number) }

  warning = try @warnings.get(number)
  version = try warning.latest
  if warning.is_canceled or version.has_ended(now) { none } else { version }
}

pub spec fn Register.is_missing(self, number: Number) -> Bool {
  is_skipped(@warnings.keys(), number) and not @is_explained(number)
}

spec fn Register.is_explained(self, number: Number) -> Bool {
  any explanation in @explanations { explanation.span.has(number) }
}

pub fn Register.missing(self) -> List<Span> {
  claim every number: Number { is_listed(result, number) == @is_missing(number) }

  var spans = gaps.find(@warnings.keys())
  for explanation in @explanations { spans = gaps.without(spans, explanation.span) }
  spans
}

pub data Explained { spans: List<Span>, reason: Words }

// Each reason, with the skipped numbers that it was the first to explain, if any are left.
pub fn Register.explained(self) -> List<Explained> {
  var unexplained = gaps.find(@warnings.keys()), found = List<Explained>()
  for explanation in @explanations {
    spans = gaps.within(unexplained, explanation.span)
    if not spans.is_empty() { found.push(Explained { spans, reason: explanation.reason }) }
    unexplained = gaps.without(unexplained, explanation.span)
  }

  found
}

// Accounts for the numbers in `span` that are missing now, and returns them. Numbers that haven't
// been skipped yet are left out, so that a generous range can't hide a gap that opens later.
pub fn Register.explain(edit self, span: Span, reason: Words) -> List<Span> {
  claim identical(@warnings, old @warnings)
  claim every number: Number {
    @warnings.has(number)
      or @is_explained(number)
        == ((old self).is_explained(number)
          or (span.has(number) and is_skipped(@warnings.keys(), number)))
  }

  claim every number: Number {
    is_listed(result, number) == ((old self).is_missing(number) and span.has(number))
  }

  claim result.is_empty() or any number: Number { is_listed(result, number) }

  explained = gaps.within(@missing(), span)
  highest = explained.max_by(part => part.last) else return explained
  spec top = Number { sequence: highest.sequence, serial: highest.last }
  prove is_listed(explained, top)
  prove span.has(top) and is_skipped(@warnings.keys(), top)

  // One record covers all the parts, since `missing` makes a pass over the gaps for each record.
  @explanations.push(Explanation { span: Span { ..span, last: highest.last }, reason })
  explained
}

// What a bulletin did to the set in force.
pub table Effect   | text: Str {
  new              | "now in force"
  amended          | "amended"
  conflicting      | "CONFLICT: another bulletin words this revision differently, so both stand"
  canceled         | "canceled"
  repeated         | "no change, already received"
  superseded       | "no change, a later revision has been received"
  already_canceled | "no change, stays canceled"
}

pub fn Register.receive(edit self, bulletin: Bulletin) -> Effect {
  spec number = bulletin.number
  spec before = (old self).latest(number)

  // The warning is on record from now on, and no other is changed.
  claim @warnings.has(number) and @explanations == old @explanations
  claim every other: Number {
    other == number or @warnings.get(other) == (old @warnings).get(other)
  }

  // A cancellation cancels it, and nothing else does.
  claim @is_canceled(number) == ((old self).is_canceled(number) or bulletin.action is :cancel(_))

  // It's on record as replaced just if this or an earlier bulletin said so.
  claim every said: Replacement {
    @replacements.has(said) == ((old @replacements).has(said) or bulletin == said.bulletin())
  }

  // The highest revision stands, with each wording that it has been given.
  claim match bulletin.action {
    :cancel(_) => @latest(number) == before
    :word(revision, wording) =>
      @latest(number) is some(after) and is_merged(before, revision, wording, after)
  }

  // A repeat changes nothing at all, so it can't make an officer acknowledge a warning again.
  claim if (old self).reflects(bulletin) { @warnings.get(number) == (old @warnings).get(number) }

  if bulletin.action is :cancel(some(newer)) {
    _ = @replacements.add(Replacement { newer, older: bulletin.number })
  }

  edit warning = @warnings.get_or_insert(bulletin.number, Warning {})
  was_canceled = warning.is_canceled
  effect = match bulletin.action {
    :word(revision, wording) => warning.reword(revision, wording)
    :cancel(_) => {
      warning.is_canceled = true
      Effect.canceled
    }
  }

  if was_canceled { :already_canceled } else { effect }
}

// A canceled warning is reworded too, so that its record is the same whichever came first.
fn Warning.reword(edit self, revision: Revision, wording: Wording) -> Effect {
  if edit @latest is some(latest) and revision <= latest.revision {
    if revision < latest.revision { return :superseded }
    if latest.wordings.has(wording) { return :repeated }
    latest.wordings.push(wording)
    return :conflicting
  }

  effect: Effect = if @latest is none { :new } else { :amended }
  @latest = Version { revision, wordings: [wording] }
  effect
}

spec fn is_merged(before: Version?, revision: Int, wording: Wording, after: Version) -> Bool {
  if before is some(was) and was.revision > revision { return after == was }
  after.revision == revision and every any_wording: Wording {
    after.wordings.has(any_wording)
      == (any_wording == wording
        or (before is some(was) and was.revision == revision and was.wordings.has(any_wording)))
  }
}

// Whether the bulletin has had its effect, or has been overtaken by a later revision.
pub spec fn Register.reflects(self, bulletin: Bulletin) -> Bool {
  match bulletin.action {
    :cancel(replaced_by) => @is_canceled(bulletin.number)
      and if replaced_by is some(newer) {
        @replacements.has(Replacement { newer, older: bulletin.number })
      }
    :word(revision, wording) => @latest(bulletin.number) is some(latest)
      and (latest.revision > revision
        or (latest.revision == revision and latest.wordings.has(wording)))
  }
}

// Whether `after` is `before` with these bulletins taken in: none is lost, and nothing is made up.
// It doesn't say where a bulletin is in the pile, or how many times.
pub spec fn has_taken_in(before: Register, pile: [Bulletin], after: Register) -> Bool {
  after.explanations == before.explanations
    and (every bulletin in pile { after.reflects(bulletin) })
    and (every said: Replacement {
      after.replacements.has(said) == (before.replacements.has(said) or pile.has(said.bulletin()))
    })
    and every number: Number { has_its_due(before, pile, after, number) }
}

spec fn has_its_due(before: Register, pile: [Bulletin], after: Register, number: Number) -> Bool {
  after.warnings.has(number)
      == (before.warnings.has(number) or any bulletin in pile { bulletin.number == number })
    and after.is_canceled(number)
      == (before.is_canceled(number) or any bulletin in pile { bulletin.cancels(number) })
    and match after.latest(number) {
      none => before.latest(number) is none
      some(version) => is_drawn_from(before.latest(number), pile, number, version)
    }
}

spec fn is_drawn_from(before: Version?, pile: [Bulletin], number: Number, after: Version) -> Bool {
  (before?.revision else 0) <= after.revision
    and (before?.revision == after.revision or any bulletin in pile {
      bulletin.number == number
        and bulletin.action is :word(revision, _)
        and revision == after.revision
    })
    and every wording: Wording {
      after.wordings.has(wording)
        == (pile.has(Bulletin { number, action: :word(after.revision, wording) })
          or (before is some(was) and was.revision == after.revision and was.wordings.has(wording)))
    }
}

// Takes in the bulletins, and returns what each did.
pub fn Register.receive_all(edit self, pile: [Bulletin]) -> List<Effect> {
  claim has_taken_in(old self, pile, self) and result.size == pile.size

  var effects = List<Effect>()
  for at, bulletin in pile {
    invariant has_taken_in(old self, pile[..at], self) and effects.size == at
    invariant @keeps_all_of(old self)

    effects.push(@receive(bulletin))
  }

  effects
}

// The same bulletins, in any order and however often each comes, leave the same warnings in force
// at any time, in the same words, and the same numbers missing. It makes no difference whether a
// cancellation comes by itself or as a `replaces`.
pub fn order_is_irrelevant(
  start: Register,
  first: [Bulletin],
  second: [Bulletin],
  number: Number,
  now: Moment,
) -> ProofOnly<Bool> {
  proved require every bulletin in first { has_its_like(second, bulletin) }
  proved require every bulletin in second { has_its_like(first, bulletin) }
  claim result

  var one = copy start, other = copy start
  _ = one.receive_all(first)
  _ = other.receive_all(second)
  prove every known: Number { one.warnings.has(known) == other.warnings.has(known) }
  prove one.is_missing(number) == other.is_missing(number)
  prove one.is_canceled(number) == other.is_canceled(number)
  prove say_the_same(one.latest(number), other.latest(number))
  proof end_together(one.latest(number), other.latest(number), now)

  (one_gaps, other_gaps) = (one.missing(), other.missing())
  proof_only(
    say_the_same(one.in_force(number, now), other.in_force(number, now))
      and is_listed(one_gaps, number) == is_listed(other_gaps, number)
  )
}

spec fn has_its_like(pile: [Bulletin], bulletin: Bulletin) -> Bool {
  pile.has(bulletin)
    or (bulletin.action is :cancel(_) and any other in pile { other.cancels(bulletin.number) })
}

proof fn end_together(first: Version?, second: Version?, now: Moment) {
  require say_the_same(first, second)
  claim if first is some(a) and second is some(b) { a.has_ended(now) == b.has_ended(now) }

  if first is some(a) and second is some(b) {
    prove every wording in a.wordings { b.wordings.has(wording) }
    prove every wording in b.wordings { a.wordings.has(wording) }
  }
}

spec fn say_the_same(first: Version?, second: Version?) -> Bool {
  a = first else return second is none
  b = second else return false
  a.revision == b.revision
    and every wording: Wording { a.wordings.has(wording) == b.wordings.has(wording) }
}
