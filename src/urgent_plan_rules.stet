// What the code that follows a plan can rely on. None of this is compiled.

part of urgent_plan

pub spec fn Plan.suits(self, survey: Survey, limit: Int, order: [Id], roster: Roster) -> Bool {
  (if @shares is some(shares) { shares.size == survey.stretches.size })
    and 0 <= @cost == @share_at(survey.stretches.size - 1).spent
    and @cost <= limit
    and @kept_back <= survey.missing.size
    and (if @cost == 0 { @kept_back == 0 })
    and every index in 0..survey.stretches.size {
      @suits_stretch(index, survey, limit, order, roster)
    }
}

pub spec fn Plan.suits_stretch(
  self,
  index: Int,
  survey: Survey,
  limit: Int,
  order: [Id],
  roster: Roster,
) -> Bool {
  opaque
  (share, above) = (@share_at(index), @share_at(index - 1))
  0 <= index < survey.stretches.size
    and share.is_full(above, index, survey, limit, order, roster)
    and share.has_partners(above, index, survey)
    and share.spent <= @cost
    and (if @cost == 0 { share.set_aside == 0 })
    and if limit >= 2
        and @cost == limit - 1
        and needs_partner(index, share, survey, order, roster) {
          survey.stretches[index].due.to <= @kept_back
        }
}

// The share that's above the first is empty.
pub spec fn Plan.share_at(self, index: Int) -> Share {
  if @shares is some(shares) { share_in(shares, index) } else { Share {} }
}

pub spec fn share_in(shares: [Share], index: Int) -> Share {
  if 0 <= index < shares.size { shares[index] } else { Share {} }
}

// Whether the share is within the limit and the range, only has pairs that it needs, and couldn't
// take one more urgent item.
pub spec fn Share.is_full(
  self,
  above: Share,
  index: Int,
  survey: Survey,
  limit: Int,
  order: [Id],
  roster: Roster,
) -> Bool {
  stretch = survey.stretches.get(index) else return false
  is_last = index == survey.stretches.size - 1
  can_shrink = is_last and roster.can_gain(order, -@alone - 1)
  @alone + @pairs <= stretch.urgent
    and 0 <= above.spent
    and above.spent + @alone + 2 * @pairs == @spent <= limit
    and @reach <= max(above.reach, stretch.due.from) + @pairs
    and (is_last or @alone == 0)
    and roster.can_gain(order, -@alone)
    and not (can_shrink and @pairs > 0)
    and if @alone + @pairs < stretch.urgent {
      not (can_shrink and @spent < limit) and (@spent + 2 > limit or @reach >= stretch.due.to)
    }
}

// Whether the share still has its partners, once the stretch above has taken all that it may.
pub spec fn Share.has_partners(self, above: Share, index: Int, survey: Survey) -> Bool {
  stretch = survey.stretches.get(index) else return false
  max(above.last_stop(index - 1, survey), stretch.due.from) + @pairs <= @last_stop(index, survey)
}

// How far down the missing items this share's stretch may go.
pub spec fn Share.last_stop(self, index: Int, survey: Survey) -> Int {
  if 0 <= index < survey.stretches.size { survey.stretches[index].due.to - @set_aside } else { 0 }
}

// Whether this stretch has an urgent item that stays, and that only a partner will let leave.
pub spec fn needs_partner(
  index: Int,
  share: Share,
  survey: Survey,
  order: [Id],
  roster: Roster,
) -> Bool {
  0 <= index < survey.stretches.size
    and share.alone + share.pairs < survey.stretches[index].urgent
    and (index < survey.stretches.size - 1
      or (index > 0 and is_too_short(order.size, roster.wanted_size, roster.range)))
}
