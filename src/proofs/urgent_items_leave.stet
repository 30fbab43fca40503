// Why an urgent item only stays if it has to. The shares are as large as they could be, and each
// stretch makes the changes in its share.

part of changes

// Whether the changes include the share of each stretch above the one at `end`, and have passed
// over no arrival that's due in that one.
spec fn Scene.serves_urgent_above(self, end: Int, changes: Changes, pick: Pick) -> Bool {
  opaque
  (every index in 0..end { @is_served(index, changes) })
    and if 0 <= end <= @last() {
      changes.brings_in(@survey.missing, @survey.stretches[end].due.from, pick.arrivals.to)
    }
}

// Whether just the share's urgent items leave from this stretch. If one stays, nothing else leaves
// from it, and if that's for want of a partner, all that were due there arrive.
spec fn Scene.is_served(self, index: Int, changes: Changes) -> Bool {
  opaque
  stretch = @survey.stretches.get(index) else return false
  share = @plan.share_at(index)
  (every i, id in stretch.urgent_in(@survey.urgent) {
    changes.departures.has(id) == (i < share.alone + share.pairs)
  })
    and if share.alone + share.pairs < stretch.urgent {
      (every item in stretch.others_in(@survey.others) { not changes.departures.has(item.id) })
        and if share.reach >= stretch.due.to {
          changes.brings_in(@survey.missing, stretch.due.from, stretch.due.to)
            and (index < @last() or changes.gain() <= -share.alone)
        }
    }
}

// Whether all the missing items arrive from one place up to another, which isn't included.
spec fn Changes.brings_in(self, missing: [Candidate], from: Int, to: Int) -> Bool {
  every at, item in missing {
    if from <= at < to { @arriving().has(item.id) }
  }
}

proof fn turn_serves_urgent(scene: Scene, turn: Turn) {
  spec (order, roster, survey) = (scene.order, scene.roster, scene.survey)
  spec (index, before, after) = (turn.index, turn.before, turn.after)
  spec leaving = turn.pick.leaving(index, survey)

  require scene.allows(turn), scene.is_on_budget(index, before, turn.above)
  require before.ends_above(index, order, roster), before.are_new(leaving)
  require are_unwanted_in(leaving, index, order, roster)
  require scene.serves_urgent_above(index, before, turn.above)

  claim scene.serves_urgent_above(index + 1, after, turn.pick)

  turn_brings_in(turn, survey)
  share_is_served(scene, turn)
  prove every above in 0..index { scene.is_served(above, after) } by {
    stays_served(scene, above, before, after)
  }
}

proof fn turn_brings_in(turn: Turn, survey: Survey) {
  spec (index, pick) = (turn.index, turn.pick)

  require pick.is_within(index, survey)
  require turn.after.extends(
    turn.before,
    pick.leaving(index, survey),
    pick.arriving(index, survey),
    index,
  )

  claim every id in turn.before.arriving() { turn.after.arriving().has(id) }
  claim turn.after.brings_in(survey.missing, pick.partners.from, pick.partners.to)
  claim turn.after.brings_in(survey.missing, pick.arrivals.from, pick.arrivals.to)
}

proof fn share_is_served(scene: Scene, turn: Turn) {
  spec (order, roster, survey, index) = (scene.order, scene.roster, scene.survey, turn.index)

  require scene.allows(turn), scene.is_on_budget(index, turn.before, turn.above)
  require turn.before.ends_above(index, order, roster),
    turn.before.are_new(turn.pick.leaving(index, survey))
  require turn.after.brings_in(
    survey.missing,
    survey.stretches[index].due.from,
    turn.pick.partners.to,
  )

  claim scene.is_served(index, turn.after)

  prove scene.survey.lists_unwanted(index, order, roster)
}

// What's added in a lower stretch doesn't undo this one's share.
proof fn stays_served(scene: Scene, index: Int, before: Changes, after: Changes) {
  spec (order, roster) = (scene.order, scene.roster)

  require scene.is_set(), 0 <= index < scene.last(), scene.is_served(index, before)
  require every id in before.arriving() { after.arriving().has(id) }
  require every id in order {
    if roster.stretch_at(order, row_of(order, id)) == index {
      after.departures.has(id) == before.departures.has(id)
    }
  }

  claim scene.is_served(index, after)

  prove scene.survey.lists_unwanted(index, order, roster)
}

// Whether all the stretches are served, and `after` has the items that are then listed.
spec fn Scene.is_served_by(self, changes: Changes, after: [Id]) -> Bool {
  @is_set()
    and changes.suits(@order, @roster)
    and (every index in 0..=@last() { @is_served(index, changes) })
    and (every id in @order { after.has(id) != changes.departures.has(id) })
    and (every id in changes.arriving() { after.has(id) })
    and after.size == @order.size + changes.gain()
}

// Whether this row's item is urgent and free to leave, but is still listed.
spec fn Scene.stays(self, row: Int, after: [Id]) -> Bool {
  0 <= row < @order.size
    and 0 <= @roster.stretch_at(@order, row) <= @last()
    and @roster.hurries(@order[row])
    and @roster.may_leave(@order, @order[row])
    and after.has(@order[row])
}

proof fn urgent_are_hurried(scene: Scene, changes: Changes, pick: Pick) {
  spec (order, roster, limit) = (scene.order, scene.roster, scene.limit)
  spec after = changes.outcome(order)

  require scene.is_set(),
    changes.suits(order, roster),
    scene.serves_urgent_above(scene.last() + 1, changes, pick)

  claim scene.is_served_by(changes, after)
  claim roster.hurries_urgent(order, after, limit)

  prove every id in order { after.has(id) != changes.departures.has(id) }
  outcome_has_gain(changes, order, roster)
  prove every row, id in order {
    if roster.hurries(id) and roster.may_leave(order, id) and after.has(id) {
      roster.keeps_its_turn(order, after, row) and roster.has_to_stay(order, after, row, limit)
    }
  } by {
    stays_behind_its_share(scene, changes, after, row)
    shares_have_gone(scene, changes, after, row, roster.stretch_at(order, row))
    partners_have_come(scene, changes, after, row)
    spends_its_share(scene, after, row)
  }
}

// It's a lemma of its own since the search is otherwise too long for an importer.
proof fn outcome_has_gain(changes: Changes, order: [Id], roster: Roster) {
  require has_no_repeats(order), changes.suits(order, roster)
  claim changes.outcome(order).size == order.size + changes.gain()

  prove order.count(id => changes.departures.has(id)) == changes.departures.size by {
    count_members(order, changes.departures.keys())
  }
}

// An urgent item that stays is below all that leave from its stretch, and isn't in the share.
proof fn stays_behind_its_share(scene: Scene, changes: Changes, after: [Id], row: Int) {
  spec (order, roster) = (scene.order, scene.roster)
  spec index = roster.stretch_at(order, row)
  spec share = scene.plan.share_at(index)

  require scene.is_served_by(changes, after), scene.stays(row, after)

  claim roster.keeps_its_turn(order, after, row)
  claim share.alone + share.pairs < scene.survey.stretches[index].urgent

  spec stretch = scene.survey.stretches[index]
  prove scene.is_served(index, changes) and scene.survey.lists_unwanted(index, order, roster)
  prove stretch.urgent_in(scene.survey.urgent).has(order[row])
  prove share.alone + share.pairs < stretch.urgent
  prove every item in stretch.others_in(scene.survey.others) { not changes.departures.has(item.id) }
  prove every id in changes.departures { roster.may_leave(order, id) }
  prove every at, id in order {
    if not after.has(id) and roster.stretch_at(order, at) == index {
      stretch.urgent_in(scene.survey.urgent).has(id)
    }
  }
}

// The shares down to this stretch's have left from above the row.
proof fn shares_have_gone(scene: Scene, changes: Changes, after: [Id], row: Int, index: Int) {
  spec (order, roster) = (scene.order, scene.roster)
  spec share = scene.plan.share_at(index)

  require scene.is_served_by(changes, after), scene.stays(row, after)
  require 0 <= index <= roster.stretch_at(order, row), roster.keeps_its_turn(order, after, row)
  decreases index

  claim roster.urgent_gone(order, after, row, index, index + 1) >= share.alone + share.pairs
  claim 2 * roster.urgent_gone(order, after, row, 0, index) >= scene.plan.share_at(index - 1).spent

  share_has_gone(scene, changes, after, row, index)
  if index > 0 {
    shares_have_gone(scene, changes, after, row, index - 1)
    prove scene.plan.suits_stretch(index - 1, scene.survey, scene.limit, order, roster)
    prove roster.urgent_gone(order, after, row, 0, index)
      == roster.urgent_gone(order, after, row, 0, index - 1)
        + roster.urgent_gone(order, after, row, index - 1, index)
  }
}

proof fn share_has_gone(scene: Scene, changes: Changes, after: [Id], row: Int, index: Int) {
  spec (order, roster) = (scene.order, scene.roster)
  spec share = scene.plan.share_at(index)

  require scene.is_served_by(changes, after), scene.stays(row, after)
  require 0 <= index <= roster.stretch_at(order, row), roster.keeps_its_turn(order, after, row)

  claim roster.urgent_gone(order, after, row, index, index + 1) >= share.alone + share.pairs

  spec stretch = scene.survey.stretches[index]
  prove scene.is_served(index, changes) and scene.survey.lists_unwanted(index, order, roster)
  spec ids = stretch.urgent_in(scene.survey.urgent)[..share.alone + share.pairs]
  prove every id in ids {
    order[..row].has(id)
      and roster.hurries(id)
      and not after.has(id)
      and roster.stretch_at(order, row_of(order, id)) == index
  } by {
    counts_grow(order, roster, row, row_of(order, id))
  }

  count_members(order[..row], ids)
}

// Whether all that were due in this row's stretch have arrived, if its share ran out of partners.
spec fn Scene.has_no_partner_left(self, row: Int, after: [Id]) -> Bool {
  index = @roster.stretch_at(@order, row)
  share = @plan.share_at(index)
  if @limit >= 2 and 0 <= index <= @last() and share.reach >= @survey.stretches[index].due.to {
    @roster.brings_in_all_due(@order, after, row)
      and (index < @last() or after.size <= @order.size - share.alone)
  }
}

proof fn partners_have_come(scene: Scene, changes: Changes, after: [Id], row: Int) {
  spec (order, roster) = (scene.order, scene.roster)
  spec index = roster.stretch_at(order, row)
  spec share = scene.plan.share_at(index)

  require scene.is_served_by(changes, after), scene.stays(row, after)
  require share.alone + share.pairs < scene.survey.stretches[index].urgent

  claim scene.has_no_partner_left(row, after)

  spec due = scene.survey.stretches[index].due
  if scene.limit >= 2 and share.reach >= due.to {
    prove every place in 0..=order.size {
      every id in 0..roster.wanted_size {
        if roster.stretch_at(order, place) == index and roster.is_due_at(order, id, place) {
          after.has(id)
        }
      }
    } by {
      prove scene.survey.spans(index, id)
    }
  }
}

// A full share leaves too little for one more urgent item.
proof fn spends_its_share(scene: Scene, after: [Id], row: Int) {
  spec (order, roster) = (scene.order, scene.roster)
  spec index = roster.stretch_at(order, row)
  spec share = scene.plan.share_at(index)

  require scene.is_set(), scene.stays(row, after), scene.has_no_partner_left(row, after)
  require share.alone + share.pairs < scene.survey.stretches[index].urgent
  require roster.urgent_gone(order, after, row, index, index + 1) >= share.alone + share.pairs
  require 2 * roster.urgent_gone(order, after, row, 0, index)
    >= scene.plan.share_at(index - 1).spent

  claim roster.has_to_stay(order, after, row, scene.limit)

  prove if index < scene.last() {
    roster.urgent_gone(order, after, row, 0, scene.last())
      >= roster.urgent_gone(order, after, row, 0, index)
        + roster.urgent_gone(order, after, row, index, index + 1)
  }
}
