// Why no change takes an arrival that an urgent item which stays will need as its partner.

part of changes

spec fn Scene.saves_partners_above(self, end: Int, changes: Changes, pick: Pick) -> Bool {
  opaque
  every index in 0..end {
    if @is_in_need(index) {
      // Either its partners have all arrived, or one change at most is over, and they're kept back.
      (pick.arrivals.to >= @survey.stretches[index].due.to
          or @plan.share_at(end - 1).spent + 2 > @limit)
        and @spares(index, changes)
    }
  }
}

spec fn Scene.is_in_need(self, index: Int) -> Bool {
  @limit >= 2 and needs_partner(index, @plan.share_at(index), @survey, @order, @roster)
}

// Whether nothing that was due in this stretch goes below it, and the last stretch doesn't grow.
spec fn Scene.spares(self, index: Int, changes: Changes) -> Bool {
  (index < @last() or changes.gain() <= 0) and every arrival in changes.arrivals {
    arrival.stretch <= index or is_due_elsewhere(index, arrival.id, @order, @roster)
  }
}

proof fn turn_saves_partners(scene: Scene, turn: Turn) {
  spec (order, roster, survey) = (scene.order, scene.roster, scene.survey)
  spec (index, pick) = (turn.index, turn.pick)

  require scene.allows(turn), scene.is_on_budget(index, turn.before, turn.above)
  require turn.before.ends_above(index, order, roster),
    turn.before.are_new(pick.leaving(index, survey))
  require scene.saves_partners_above(index, turn.before, turn.above)

  claim scene.saves_partners_above(index + 1, turn.after, pick)

  prove scene.plan.suits_stretch(index, survey, scene.limit, order, roster)
  prove every above in 0..index {
    if scene.is_in_need(above) { scene.spares(above, turn.after) }
  } by {
    prove scene.plan.suits_stretch(above, survey, scene.limit, order, roster)
    prove every item in pick.arriving(index, survey) {
      is_due_elsewhere(above, item.id, order, roster)
    }
  }
}

proof fn partners_are_saved(scene: Scene, changes: Changes, pick: Pick) {
  spec (order, roster, limit) = (scene.order, scene.roster, scene.limit)
  spec after = changes.outcome(order)

  require scene.is_served_by(changes, after), changes.goes_down_to(scene.last())
  require scene.saves_partners_above(scene.last() + 1, changes, pick)

  claim changes.saves_partners(order, roster, limit)

  if limit >= 2 {
    prove every row, id in order {
      if roster.hurries(id) and roster.may_leave(order, id) and not changes.departures.has(id) {
        (every arrival in changes.arrivals {
          roster.may_land(order, arrival.id, arrival.stretch, row)
        }) and if roster.may_not_grow(order, row) { changes.gain() <= 0 }
      }
    } by {
      spec index = roster.stretch_at(order, row)
      stays_behind_its_share(scene, changes, after, row)
      prove if scene.is_in_need(index) { scene.spares(index, changes) }
    }
  }
}
