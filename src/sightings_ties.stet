// Turns the last round's winners into sightings, by finding the losers that tie with each.
part of sightings

// Returns a sighting for each listed winner, in their order.
fn Contest.with_ties(edit self) -> List<Sighting> {
  claim result.size == (old @winners.all).count(winner => winner.is_listed)
  claim every sighting in result {
    any index in 0..old @winners.all.size { (old self).is_group(sighting.possibilities, index) }
  }

  claim (old self).has_groups_in(result)
  claim (old self).has_equals_in(result)

  spec before = self
  groups = @groups()
  sightings = in_listing_order(groups, @winners.all)
  proof groups_are_kept(before, groups, @winners.all, sightings)
  sightings
}

// Returns each listed winner with the losers that it ties with. An unlisted one's group is empty.
// A loser that ties with several joins the one that shows most of the same pixels.
fn Contest.groups(edit self) -> List<List<Placement>> {
  claim (old self).are_groups(result) and (old self).has_equals_among(result)
  claim @winners.are_still(old @winners)

  spec before = self
  var tied_with = @all_ties()
  spec all = tied_with
  for winner in @winners.all {
    invariant before.are_ties(tied_with)
    invariant every rival, _ in all {
      tied_with.has(rival)
        or any each in before.winners.all { each.is_listed and each.candidate == rival }
    }

    if winner.is_listed { _ = tied_with.swap_remove(winner.candidate) }
  }

  var groups = @winners.all.map(winner => List.filled(Int(winner.is_listed), winner.placement))
  for loser, indexes in tied_with {
    invariant before.are_groups(groups)
    invariant every rival, each in @candidates.all {
      if tied_with.has(rival) and not _rest.has(rival) { is_grouped(groups, each.drawing, each.at) }
    }

    placement = @candidates.all[loser].placement()
    index = @closest(placement, indexes)
    proof placements.candidate_rests_on_patch(@candidates, loser)
    prove before.may_join(loser, index)
    prove is_sound(@library, @frame, @share, placement)
      and may_tie(@library, placement, before.winners.all[index].placement)
    join_group(edit groups, index, placement)
  }

  prove every winner in before.winners.all {
    if winner.is_listed {
      is_grouped(groups, winner.placement.drawing, winner.placement.at)
    }
  }

  groups
}

fn join_group(edit groups: List<List<Placement>>, index: Int, placement: Placement) {
  claim is_grouped(groups, placement.drawing, placement.at)
  claim every drawing: Size {
    every at: Point {
      if is_grouped(old groups, drawing, at) { is_grouped(groups, drawing, at) }
    }
  }

  groups[index].push(placement)
}

fn in_listing_order(groups: [List<Placement>], winners: [Winner]) -> List<Sighting> {
  proved require groups.size == winners.size
    and every index, group in groups { winners[index].is_listed == (group.size > 0) }
  claim result.size == listed_before(winners, winners.size)
  claim are_in_order(result, groups, winners)
  claim every sighting in result {
    any group in groups { is_permutation(sighting.possibilities, group) }
  }

  claim every drawing: Size {
    every at: Point {
      if is_grouped(groups, drawing, at) { is_listed(result, drawing, at) }
    }
  }

  var sightings = List<Sighting>()
  for index, group in groups {
    invariant sightings.size == listed_before(winners, index)

    if group.is_empty() { continue }
    possibilities = group.sorted_by(each => listing_order(each))
    sightings.push(Sighting { possibilities, has_unlisted: winners[index].in_doubt })
  }

  sightings
}

// For each candidate that ties with any winners, returns those winners.
fn Contest.all_ties(edit self) -> Map<Size, List<Int>> {
  claim @is_still(old self) and @winners.are_still(old @winners) and (old self).are_ties(result)
  claim every winner in old @winners.all {
    every rival: Size {
      if (old self).is_equal(rival, winner) { rival == winner.candidate or result.has(rival) }
    }
  }

  var tied_with = Map<Size, List<Int>>()
  for index in 0..@winners.all.size {
    invariant @is_still(old self)
      and @winners.are_still(old @winners)
      and (old self).are_ties(tied_with)

    if not @winners.all[index].is_listed { continue }
    spec earlier = tied_with
    losers = @losers_tied_with(index, proof_only(old self))
    for done, loser in losers {
      invariant every rival: Size {
        if earlier.has(rival) or losers[..done].has(rival) { tied_with.has(rival) }
      }

      tied_with.get_or_insert(loser, []).push(index)
    }
  }

  tied_with
}

fn Contest.closest(self, placement: Placement, indexes: [Int]) -> Int {
  claim indexes.has(result)

  if indexes.size == 1 { return indexes[0] }
  shown = placement.shown(@library, @frame)
  indexes.max_by(index => shown.count_common(@winners.all[index].shown)) else panic("it has a tie")
}

// Every lead has been followed by now, so it's known which candidates have each witness. A tie
// that misses the share isn't returned, but leaves the winner in doubt.
fn Contest.losers_tied_with(edit self, index: Int, judged: ProofOnly<Contest>) -> List<Size> {
  proved require @is_still(judged)
    and @winners.are_still(judged.winners)
    and 0 <= index < @winners.all.size
    and @winners.all[index].is_listed
  claim @is_still(judged) and @winners.are_still(judged.winners)
  claim every rival in result { judged.may_join(rival, index) }
  claim every rival: Size {
    if judged.is_equal(rival, judged.winners.all[index]) {
      rival == judged.winners.all[index].candidate or result.has(rival)
    }
  }

  winner = @winners.all[index].candidate
  (clean_witnesses, witnessed) = @clean_witnesses(@winners.all[index])
  var shared = witnessed
  if @winners.is_weakly_witnessed(index, @candidates.hits) { @add_by_evidence(index, edit shared) }
  prove every rival: Size {
    if judged.is_equal(rival, judged.winners.all[index]) { shared.has(rival) }
  }

  var tied = List<Size>()
  best = @winners.all[index].placement
  hits = @winners.all[index].witnesses.map(hit => @candidates.hits[hit])
  for rival, count in shared {
    (drawing, at) = (@candidates.all[rival].drawing, @candidates.all[rival].at)
    if rival == winner or @winners.lies_elsewhere(drawing, at, best, hits, :listed) { continue }
    if @is_tied(rival, index, count == clean_witnesses, judged) {
      tied.push(rival)
    } else if not @winners.all[index].in_doubt
        and @is_unlisted_tie(rival, index, count == clean_witnesses) {
      @winners.all[index].in_doubt =
        not @winners.lies_elsewhere(drawing, at, best, hits, :listed_or_not)
    }
  }

  tied
}

// Adds each candidate that shows all of a winner's evidence to its look-alikes. `shared` counts the
// winner's clean witnesses that each has. This winner has none, so 0 is all of them.
fn Contest.add_by_evidence(edit self, index: Int, edit shared: Map<Size, Int>) {
  claim @is_still(old self) and @winners.are_still(old @winners)
  claim every rival: Size {
    if (old shared).has(rival) { shared.has(rival) }
  }

  for rival, each in @candidates.all {
    if @winners.has_evidence_of(index, each.drawing, each.at) { shared[rival] = 0 }
  }
}

// A clean witness is evidence, and most rivals lack one of those. Returns how many of them the
// winner has, and how many each of its look-alikes has.
fn Contest.clean_witnesses(self, winner: Winner) -> (Int, Map<Size, Int>) {
  claim every rival: Size {
    if @has_any_of(rival, winner.witnesses) { result.1.has(rival) }
  }

  var count = 0, shared = Map<Size, Int>()
  for hit in winner.witnesses {
    is_clean = @winners.is_clean(winner, @candidates.hits[hit].at)
    count += Int(is_clean)
    spec known = shared
    for seen, rival in @candidates.look_alikes[hit] {
      invariant every each: Size {
        if known.has(each) or @candidates.look_alikes[hit][..seen].has(each) { shared.has(each) }
      }

      shared.get_or_insert(rival, 0) += Int(is_clean)
    }
  }

  (count, shared)
}

inline fn Contest.is_tied(
  edit self,
  rival: Size,
  index: Int,
  has_witnesses: Bool,
  judged: ProofOnly<Contest>,
) -> Bool {
  proved require @is_still(judged)
    and @winners.are_still(judged.winners)
    and 0 <= index < @winners.all.size
    and @winners.all[index].is_listed
  claim @is_still(judged) and @winners.are_still(judged.winners)
  claim if result {
    judged.may_join(rival, index)
  } else {
    not judged.is_equal(rival, judged.winners.all[index])
  }

  (drawing, at) = (@candidates.all[rival].drawing, @candidates.all[rival].at)
  best = @winners.all[index].placement
  needed = @library.drawings[drawing].needed(if is_whole(@library, best) { 100 } else { @share })
  if @candidates.all[rival].estimate.most < needed { return false }
  has_evidence = has_witnesses and @winners.has_evidence_of(index, drawing, at)

  // Without the evidence, it takes the very same fit.
  least = if has_evidence { needed } else { max(needed, best.visible) }
  @candidates.reaches(rival, least)
    and ties(@library, @candidates.all[rival].placement(), best, has_evidence)
}

// Whether a rival misses the share, and has all of a winner's evidence or the very same count.
// Neither is enough against a winner that's wholly visible.
inline fn Contest.is_unlisted_tie(edit self, rival: Size, index: Int, has_witnesses: Bool) -> Bool {
  claim @is_still(old self) and @winners.are_still(old @winners)

  best = @winners.all[index].placement
  if is_whole(@library, best) or not @candidates.is_pinned[rival] { return false }
  (drawing, at) = (@candidates.all[rival].drawing, @candidates.all[rival].at)
  needed = @library.drawings[drawing].needed(@share)
  if has_witnesses and @winners.has_evidence_of(index, drawing, at) {
    return not @candidates.reaches(rival, needed)
  }

  best.visible < needed
    and @candidates.reaches(rival, best.visible)
    and @candidates.all[rival].placement().visible == best.visible
}
