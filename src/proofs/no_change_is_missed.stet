// Why a step makes a change if it can, which is what lets a list be called blocked.

part of changes

// Whether the stretches above the one at `end` only made no change if they had none to make. Once
// they're all done, a step that only adds rows with a change to spare had nothing to take off.
spec fn Scene.misses_nothing_above(self, end: Int, changes: Changes, pick: Pick) -> Bool {
  opaque
  (if changes.size() == 0 and @plan.cost == 0 {
    (every index in 0..end { @is_quiet(index) })
      and if 0 <= end <= @last() { pick.arrivals.to <= @survey.stretches[end].due.from }
  }) and if end > @last() and changes.only_add_fewer_than(@limit) { not @has_unwanted(@last()) }
}

// Whether the limit and the range allow no change in this stretch.
spec fn Scene.is_quiet(self, index: Int) -> Bool {
  stretch = @survey.stretches.get(index) else return false
  has_arrivals = stretch.due.from < stretch.due.to
  (if @limit >= 2 { not (@has_unwanted(index) and has_arrivals) })
    and if @limit >= 1 and index == @last() {
      not (@roster.can_gain(@order, -1) and @has_unwanted(index))
        and not (@roster.can_gain(@order, 1) and has_arrivals)
    }
}

spec fn Scene.has_unwanted(self, index: Int) -> Bool {
  @survey.stretches.get(index) is some(stretch) and stretch.urgent + stretch.others > 0
}

proof fn turn_misses_nothing(scene: Scene, turn: Turn) {
  require scene.allows(turn), scene.is_on_budget(turn.index, turn.before, turn.above)
  require turn.before.are_new(turn.pick.leaving(turn.index, scene.survey))
  require scene.misses_nothing_above(turn.index, turn.before, turn.above)
  claim scene.misses_nothing_above(turn.index + 1, turn.after, turn.pick)
}

proof fn no_change_is_missed(scene: Scene, changes: Changes, pick: Pick) {
  spec (order, roster, limit) = (scene.order, scene.roster, scene.limit)

  require scene.is_set(), scene.is_on_budget(scene.last() + 1, changes, pick)
  require scene.misses_nothing_above(scene.last() + 1, changes, pick)

  claim if changes.size() == 0 { roster.has_nothing_to_change(order, limit) }
  claim if changes.only_add_fewer_than(limit) { leaves_above_held(order, roster) }

  prove every row in 0..=order.size { 0 <= roster.stretch_at(order, row) <= scene.last() }
  prove every row, id in order {
    if roster.may_leave(order, id) { scene.has_unwanted(roster.stretch_at(order, row)) }
  } by {
    spec index = roster.stretch_at(order, row)
    prove scene.survey.lists_unwanted(index, order, roster)
  }

  prove every row in 0..=order.size {
    if roster.is_arrival_due(order, row) and allows_arrival(row, order, roster, limit) {
      scene.survey.stretches[roster.stretch_at(order, row)].due.size() > 0
    }
  }
}
