// What a contest keeps true on the way to its verdict.
part of sightings

spec fn is_sound(library: Library, frame: Raster, share: Percent, placement: Placement) -> Bool {
  is_verified(library, frame, share, placement)
    and rests_on_patch(library, frame, placement.drawing, placement.at)
}

spec fn is_candidate(candidates: Candidates, winner: Winner) -> Bool {
  winner.witnesses.size > 0
    and candidates.are_witnesses(winner.witnesses, winner.candidate)
    and candidates.all[winner.candidate].drawing == winner.placement.drawing
    and candidates.all[winner.candidate].at == winner.placement.at
}

spec fn Contest.is_still(self, before: Contest) -> Bool {
  @share == before.share and @candidates.are_still(before.candidates)
}

// The families are the same, and no candidate has come back into the running.
spec fn Contest.goes_on_from(self, before: Contest) -> Bool {
  @candidates.families == before.candidates.families
    and @is_out.size == before.is_out.size
    and every number, was_out in before.is_out { @is_out[number] or not was_out }
}

spec fn Contest.is_done_with(self, family: Int) -> Bool {
  opaque
  @candidates.families.get(family) is some(known)
    and every member in known.members { @is_out.get(member) == true }
}

spec fn Contest.is_fair(self, ticket: Ticket) -> Bool {
  not ticket.is_exact or @candidates.meets(ticket.candidate, @share)
}

spec fn Contest.stands_for(self, ticket: Ticket, family: Int) -> Bool {
  @candidates.families.get(family) is some(known) and known.members.has(ticket.candidate)
}

// Whether a candidate has one of the winner's witnesses, fits equally, and gives way to no winner.
spec fn Contest.is_equal(self, rival: Size, winner: Winner) -> Bool {
  opaque
  each = @candidates.all.get(rival) else return false
  winner.is_listed
    and fits_equally(@library, @frame, @share, each.drawing, each.at, winner.placement)
    and @has_any_of(rival, winner.witnesses)
    and not @gives_way(each.drawing, winner.placement)
}

spec fn Contest.gives_way(self, drawing: Size, best: Placement) -> Bool {
  any other in @winners.all {
    other.is_listed
      and may_give_way(@library, @frame, drawing, other.placement.drawing, other.placement.at, best)
  }
}

spec fn Contest.has_any_of(self, rival: Size, hits: [Size]) -> Bool {
  any hit in hits {
    hit < @candidates.hits.size and @candidates.look_alikes[hit].has(rival)
  }
}

// Whether a candidate meets the share, and may be listed with this winner.
spec fn Contest.may_join(self, rival: Size, index: Int) -> Bool {
  opaque
  each = @candidates.all.get(rival) else return false
  visible = @candidates.true_count(rival)
  0 <= index < @winners.all.size
    and @winners.all[index].is_listed
    and @candidates.meets(rival, @share)
    and 0 <= visible <= each.estimate.most
    and may_tie(
      @library,
      Placement { drawing: each.drawing, at: each.at, visible },
      @winners.all[index].placement,
    )
}

spec fn Contest.are_ties(self, tied_with: Map<Size, List<Int>>) -> Bool {
  every loser, indexes in tied_with {
    every index in indexes { @may_join(loser, index) }
  }
}

spec fn Contest.is_group(self, group: [Placement], index: Int) -> Bool {
  winner = @winners.all.get(index) else return false
  best = winner.placement
  winner.is_listed and group.has(best) and every each in group {
    is_sound(@library, @frame, @share, each) and may_tie(@library, each, best)
  }
}

spec fn Contest.are_groups(self, groups: [List<Placement>]) -> Bool {
  groups.size == @winners.all.size and every index, group in groups {
    if @winners.all[index].is_listed { @is_group(group, index) } else { group.size == 0 }
  }
}

spec fn listed_before(winners: [Winner], index: Int) -> Int {
  if 0 <= index <= winners.size { winners[..index].count(winner => winner.is_listed) } else { 0 }
}

// Whether each listed winner's group is the sighting at its place among the listed winners.
spec fn are_in_order(sightings: [Sighting], groups: [List<Placement>], winners: [Winner]) -> Bool {
  opaque
  every index, group in groups {
    if group.size > 0 {
      sightings.get(listed_before(winners, index)) is some(sighting)
        and is_permutation(sighting.possibilities, group)
    }
  }
}

spec fn is_grouped(groups: [List<Placement>], drawing: Size, at: Point) -> Bool {
  opaque
  any group in groups {
    any each in group { each.drawing == drawing and each.at == at }
  }
}

spec fn Contest.has_equals_among(self, groups: [List<Placement>]) -> Bool {
  every winner in @winners.all {
    (not winner.is_listed or is_grouped(groups, winner.placement.drawing, winner.placement.at))
      and every rival, each in @candidates.all {
        if @is_equal(rival, winner) { is_grouped(groups, each.drawing, each.at) }
      }
  }
}

spec fn Contest.has_groups_in(self, sightings: [Sighting]) -> Bool {
  opaque
  every index, winner in @winners.all {
    if winner.is_listed {
      sightings.get(listed_before(@winners.all, index)) is some(sighting)
        and @is_group(sighting.possibilities, index)
    }
  }
}

proof fn groups_are_kept(
  contest: Contest,
  groups: [List<Placement>],
  winners: [Winner],
  sightings: [Sighting],
) {
  require contest.are_groups(groups), are_in_order(sightings, groups, winners)
  require every index in 0..groups.size {
    listed_before(winners, index) == listed_before(contest.winners.all, index)
  }

  claim contest.has_groups_in(sightings)
}

spec fn Contest.has_equals_in(self, sightings: [Sighting]) -> Bool {
  every winner in @winners.all {
    (not winner.is_listed or is_listed(sightings, winner.placement.drawing, winner.placement.at))
      and every rival, each in @candidates.all {
        if @is_equal(rival, winner) { is_listed(sightings, each.drawing, each.at) }
      }
  }
}

proof fn equals_are_listed(contest: Contest, sightings: [Sighting], winner: Winner) {
  spec (library, frame, share, candidates) =
    (contest.library, contest.frame, contest.share, contest.candidates)

  require contest.winners.all.has(winner), winner.is_listed, contest.has_equals_in(sightings)
  require contest.winners.bounds_ties(
    winner.placement,
    share,
    candidates.followed_to[winner.witnesses[0]],
  )

  claim lists_equals(library, frame, share, sightings, winner.placement)

  (hit, rivals, best) = (
    candidates.hits[winner.witnesses[0]],
    candidates.look_alikes[winner.witnesses[0]],
    winner.placement,
  )
  prove placements.are_placed(
    library,
    candidates.all,
    rivals,
    library.painted_at[hit.patch],
    hit.at,
    candidates.followed_to[winner.witnesses[0]],
  )
  prove every spot in library.painted_at[hit.patch] {
    every at: Point {
      if spot.is_put_at(hit.at, spot.drawing, at)
          and fits_equally(library, frame, share, spot.drawing, at, best) {
        is_listed(sightings, spot.drawing, at)
          or gives_way(library, frame, sightings, spot.drawing, best)
      }
    }
  } by {
    prove contest.gives_way(spot.drawing, best)
      or library.drawings[spot.drawing].painted <= candidates.followed_to[winner.witnesses[0]]
    prove contest.gives_way(spot.drawing, best) or any rival in rivals {
      contest.is_equal(rival, winner)
        and candidates.all.get(rival) is some(each)
        and each.drawing == spot.drawing
        and each.at == at
    }
  }
}
