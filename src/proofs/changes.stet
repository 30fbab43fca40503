// Why the changes keep the rules, by induction on the stretches. Each part of the invariant says
// what's true of the stretches so far, and has a lemma that one more stretch keeps it true. Three
// of the parts have their own files: no_change_is_missed, urgent_items_leave and
// partners_are_saved.

part of changes

// All that `choose_changes` knows before it goes through the stretches.
spec data Scene { order: List<Id>, roster: Roster, limit: Int, survey: Survey, plan: Plan }

spec fn Scene.is_set(self) -> Bool {
  @survey.describes(@order, @roster, @limit) and @plan.suits(@survey, @limit, @order, @roster)
}

spec fn Scene.last(self) -> Int { @survey.stretches.size - 1 }

// One pass of its loop, which adds `pick` to the changes. `above` is the pick of the pass before.
spec data Turn { index: Size, before: Changes, above: Pick, pick: Pick, after: Changes }

// The loop's invariant. `pick` is that of the stretch above the one at `end`.
spec fn Scene.is_done_above(self, end: Int, changes: Changes, pick: Pick) -> Bool {
  @is_on_budget(end, changes, pick)
    and @is_sound_above(end, changes, pick)
    and @misses_nothing_above(end, changes, pick)
    and @serves_urgent_above(end, changes, pick)
    and @saves_partners_above(end, changes, pick)
}

proof fn nothing_is_done_yet(scene: Scene, changes: Changes, pick: Pick) {
  require scene.is_set(), changes.size() == 0
  require pick.arrivals.to == 0, pick.spare == scene.limit - scene.plan.cost
  claim scene.is_done_above(0, changes, pick)

  prove scene.plan.suits_stretch(0, scene.survey, scene.limit, scene.order, scene.roster)
}

proof fn stretch_is_done(scene: Scene, turn: Turn) {
  require scene.allows(turn), scene.is_done_above(turn.index, turn.before, turn.above)
  claim scene.is_done_above(turn.index + 1, turn.after, turn.pick)

  turn_is_sound(scene, turn)
  turn_is_on_budget(scene, turn)

  // The prover could do without this, but each part has its lemma.
  turn_misses_nothing(scene, turn)
  turn_serves_urgent(scene, turn)
  turn_saves_partners(scene, turn)
}

// Nothing can change in a stretch that has a held item below it, and nothing to take off.
proof fn idle_stretch_is_done(scene: Scene, index: Int, changes: Changes, pick: Pick) {
  require scene.is_set(), 0 <= index < scene.last(), not scene.has_unwanted(index)
  require scene.is_done_above(index, changes, pick)
  claim scene.is_done_above(index + 1, changes, pick)
}

proof fn all_are_done(scene: Scene, changes: Changes, pick: Pick) {
  spec (order, roster, limit) = (scene.order, scene.roster, scene.limit)

  require scene.is_set(), scene.is_done_above(scene.last() + 1, changes, pick)

  claim changes.suits(order, roster) and changes.keeps_held_rows(order, roster)
  claim changes.goes_down_to(scene.last()) and changes.seats_newcomers(order, roster)
  claim changes.are_due(order, roster)
  claim if changes.size() == 0 { roster.has_nothing_to_change(order, limit) }
  claim if changes.only_add_fewer_than(limit) { leaves_above_held(order, roster) }
  claim roster.hurries_urgent(order, changes.outcome(order), limit)
  claim changes.saves_partners(order, roster, limit)

  no_change_is_missed(scene, changes, pick)
  urgent_are_hurried(scene, changes, pick)
  partners_are_saved(scene, changes, pick)
}

// Whether this pick leaves the next stretch all that its share needs.
spec fn Pick.leaves_enough_for(self, share: Share, stretch: Stretch) -> Bool {
  @spare >= 0
    and share.alone + share.pairs <= stretch.urgent
    and max(@arrivals.to, stretch.due.from) + share.pairs <= stretch.due.to - share.set_aside
}

// Whether it has just the share's urgent items, and pays for its other changes from what was spare.
spec fn Pick.serves(self, share: Share, stretch: Stretch, above: Pick) -> Bool {
  @urgent == share.alone + share.pairs
    and @urgent <= stretch.urgent
    and @others <= stretch.others
    and @partners.from == max(above.arrivals.to, stretch.due.from)
    and @partners.from + share.pairs
      == @partners.to
      <= @arrivals.from
      <= @arrivals.to
      <= stretch.due.to
    and 0 <= @spare == above.spare - @others - @arrivals.size()
}

// Whether it only stops when the limit, the departures or the arrivals run out.
spec fn Pick.replaces_all_it_can(self, share: Share, stretch: Stretch) -> Bool {
  stop = stretch.due.to - share.set_aside
  @arrivals.from == @partners.to
    and @arrivals.size() == @others
    and @arrivals.to <= stop
    and (@spare < 2 or @others == stretch.others or @arrivals.to == stop)
}

// What `pick_last` needs of the pick above.
spec fn Pick.can_end(self, survey: Survey, plan: Plan, order: [Id], roster: Roster) -> Bool {
  stretch = survey.stretches.last() else return false
  share = plan.share_at(survey.stretches.size - 1)
  (if plan.shares is some(shares) { shares.size == survey.stretches.size })
    and plan.kept_back <= stretch.due.to == survey.missing.size
    and stretch.is_within(survey.urgent, survey.others)
    and @leaves_enough_for(share, stretch)
    and roster.can_gain(order, -share.alone)
}

// Whether it keeps the range, and only stops short of the limit if nothing more fits.
spec fn Pick.ends(
  self,
  survey: Survey,
  plan: Plan,
  above: Pick,
  order: [Id],
  roster: Roster,
) -> Bool {
  stretch = survey.stretches.last() else return false
  share = plan.share_at(survey.stretches.size - 1)
  gain = @arrivals.size() - @others - share.alone
  (all_leave, all_arrive) = (@others == stretch.others, @arrivals.to == stretch.due.to)
  @serves(share, stretch, above)
    and @arrivals.from == max(@partners.to, plan.kept_back)
    and roster.can_gain(order, gain)
    and (@spare < 1 or all_leave or not roster.can_gain(order, gain - 1))
    and (@spare < 1 or all_arrive or not roster.can_gain(order, gain + 1))
    and (@spare < 2 or all_leave or all_arrive)
}

spec fn Pick.is_within(self, index: Int, survey: Survey) -> Bool {
  stretch = survey.stretches.get(index) else return false
  stretch.is_within(survey.urgent, survey.others)
    and @urgent <= stretch.urgent
    and @others <= stretch.others
    and @partners.from <= @partners.to <= @arrivals.from <= @arrivals.to <= survey.missing.size
}

spec fn Pick.leaving(self, index: Int, survey: Survey) -> [Id] {
  if not @is_within(index, survey) { return [] }
  stretch = survey.stretches[index]
  stretch.urgent_in(survey.urgent)[..@urgent]
    + stretch.others_in(survey.others)[..@others].map(item => item.id)
}

spec fn Pick.arriving(self, index: Int, survey: Survey) -> [Candidate] {
  if not @is_within(index, survey) { return [] }
  survey.missing[@partners.from..@partners.to] + survey.missing[@arrivals.from..@arrivals.to]
}

// Whether these are different items, and none of them is leaving yet.
spec fn Changes.are_new(self, leaving: [Id]) -> Bool {
  has_no_repeats(leaving) and every id in leaving { not @departures.has(id) }
}

spec fn Changes.extends(
  self,
  before: Changes,
  leaving: [Id],
  arriving: [Candidate],
  stretch: Size,
) -> Bool {
  (every id: Id {
    @departures.has(id) == (before.departures.has(id) or leaving.has(id))
  })
    and @arrivals
      == before.arrivals + arriving.map(item => Arrival { id: item.id, gap: item.gap, stretch })
}

// Whether the turn is one that the loop could take.
spec fn Scene.allows(self, turn: Turn) -> Bool {
  (index, pick) = (turn.index, turn.pick)
  stretch = @survey.stretches.get(index) else return false
  share = @plan.share_at(index)
  leaving = pick.leaving(index, @survey)
  @is_set()
    and pick.is_within(index, @survey)
    and pick.serves(share, stretch, turn.above)
    and (if index < @last() {
      pick.replaces_all_it_can(share, stretch)
    } else {
      pick.ends(@survey, @plan, turn.above, @order, @roster)
    })
    and turn.after.extends(turn.before, leaving, pick.arriving(index, @survey), index)
    and if turn.before.are_new(leaving) {
      turn.after.departures.size == turn.before.departures.size + pick.urgent + pick.others
    }
}

// Whether the stretches above the one at `end` have paid for their shares, and left it its own.
spec fn Scene.is_on_budget(self, end: Int, changes: Changes, pick: Pick) -> Bool {
  (above, share) = (@plan.share_at(end - 1), @plan.share_at(end))
  over = @limit - @plan.cost
  changes.size() == above.spent + over - pick.spare
    and 0 <= pick.spare <= over
    and if 0 <= end <= @last() {
      changes.gain() == 0
        and above.reach <= max(pick.arrivals.to, @survey.stretches[end].due.from)
        and pick.leaves_enough_for(share, @survey.stretches[end])
        and (share.alone == 0 or end == @last())
        and @roster.can_gain(@order, -share.alone)
    } else {
      @roster.can_gain(@order, changes.gain())
    }
}

proof fn turn_is_on_budget(scene: Scene, turn: Turn) {
  require scene.allows(turn), scene.is_on_budget(turn.index, turn.before, turn.above)
  require turn.before.are_new(turn.pick.leaving(turn.index, scene.survey))
  claim scene.is_on_budget(turn.index + 1, turn.after, turn.pick)
}

// Whether only the right items arrive and leave, in the right stretches, and none of them twice.
spec fn Scene.is_sound_above(self, end: Int, changes: Changes, pick: Pick) -> Bool {
  opaque
  changes.suits(@order, @roster)
    and changes.keeps_held_rows(@order, @roster)
    and changes.ends_above(end, @order, @roster)
    and changes.goes_down_to(end - 1)
    and every arrival in changes.arrivals {
      may_arrive_in(arrival.stretch, arrival.id, @order, @roster)
        and every at in pick.arrivals.to..@survey.missing.size {
          arrival.id < @survey.missing[at].id
        }
    }
}

// Whether all the changes are in stretches above this one.
spec fn Changes.ends_above(self, stretch: Int, order: [Id], roster: Roster) -> Bool {
  (every arrival in @arrivals { arrival.stretch < stretch })
    and every id in @departures { roster.stretch_at(order, row_of(order, id)) < stretch }
}

// Whether these are different items, which may all leave from this stretch.
spec fn are_unwanted_in(ids: [Id], stretch: Int, order: [Id], roster: Roster) -> Bool {
  has_no_repeats(ids) and every id in ids { may_leave_from(stretch, order.size, id, order, roster) }
}

proof fn turn_is_sound(scene: Scene, turn: Turn) {
  spec (order, roster, index) = (scene.order, scene.roster, turn.index)
  spec leaving = turn.pick.leaving(index, scene.survey)

  require scene.allows(turn), scene.is_sound_above(index, turn.before, turn.above)
  require scene.is_on_budget(index, turn.before, turn.above)

  claim scene.is_sound_above(index + 1, turn.after, turn.pick)
  claim turn.before.ends_above(index, order, roster) and turn.before.are_new(leaving)
  claim are_unwanted_in(leaving, index, order, roster)

  spec arriving = turn.pick.arriving(index, scene.survey)
  leaving_are_unwanted(turn.pick, index, scene.survey, order, roster)
  arriving_are_due(turn.pick, index, scene.survey, order, roster)
  prove every row, id in order {
    if roster.holds(id) and roster.stretch_at(order, row) >= index { index < scene.last() }
  } by {
    counts_grow(order, roster, row, order.size)
  }

  adding_keeps_held_rows(turn.before, turn.after, leaving, arriving, index, order, roster)
  prove turn.after.suits(order, roster)
}

proof fn leaving_are_unwanted(pick: Pick, index: Int, survey: Survey, order: [Id], roster: Roster) {
  require pick.is_within(index, survey)
  require survey.lists_unwanted(index, order, roster)
  claim are_unwanted_in(pick.leaving(index, survey), index, order, roster)
}

proof fn arriving_are_due(pick: Pick, index: Int, survey: Survey, order: [Id], roster: Roster) {
  spec (missing, arriving) = (survey.missing, pick.arriving(index, survey))

  require pick.is_within(index, survey),
    survey.lists_missing(order, roster),
    survey.spans_only_due(order, roster)
  require survey.stretches[index].due.from <= pick.partners.from,
    pick.arrivals.to <= survey.stretches[index].due.to

  claim every i, item in arriving {
    item.id < roster.wanted_size
      and not order.has(item.id)
      and may_arrive_in(index, item.id, order, roster)
      and (every j in 0..i { arriving[j].id < item.id })
      and (every at in pick.arrivals.to..missing.size { item.id < missing[at].id })
      and missing[pick.partners.from].id <= item.id
  }
}

proof fn adding_keeps_held_rows(
  before: Changes,
  after: Changes,
  leaving: [Id],
  arriving: [Candidate],
  stretch: Size,
  order: [Id],
  roster: Roster,
) {
  require has_no_repeats(order), after.extends(before, leaving, arriving, stretch)
  require before.keeps_held_rows(order, roster), before.ends_above(stretch, order, roster)
  require are_unwanted_in(leaving, stretch, order, roster)
  require every row, id in order {
    if roster.holds(id) and roster.stretch_at(order, row) >= stretch {
      leaving.size == arriving.size
    }
  }

  claim after.keeps_held_rows(order, roster) and after.ends_above(stretch + 1, order, roster)

  prove every row, id in order {
    if roster.holds(id) { after.is_balanced_above(row, order, roster) }
  } by {
    adding_keeps_balance(before, after, leaving, arriving, stretch, order, roster, row)
  }
}

proof fn adding_keeps_balance(
  before: Changes,
  after: Changes,
  leaving: [Id],
  arriving: [Candidate],
  stretch: Size,
  order: [Id],
  roster: Roster,
  row: Int,
) {
  require has_no_repeats(order), after.extends(before, leaving, arriving, stretch)
  require 0 <= row < order.size, roster.holds(order[row])
  require before.is_balanced_above(row, order, roster), before.ends_above(stretch, order, roster)
  require are_unwanted_in(leaving, stretch, order, roster)

  spec is_below = roster.stretch_at(order, row) >= stretch

  require if is_below { leaving.size == arriving.size }

  claim after.is_balanced_above(row, order, roster)

  prove every id in leaving { order[..row].has(id) == is_below }

  prove order[..row].count(id => after.departures.has(id))
    == order[..row].count(id => before.departures.has(id))
      + order[..row].count(id => leaving.has(id))
  if is_below { count_members(order[..row], leaving) }
  prove order[..row].count(id => leaving.has(id)) == if is_below { leaving.size } else { 0 }
}
