// Takes a round's candidates from the best fit down, and counts each as little as it can.
//
// A loser's exact count seldom matters. So candidates queue by an upper bound on it, and only the
// one at the front is counted further. Once winners account for its witnesses, it leaves the queue,
// unless it may be wholly visible. One that misses the share is set aside for unlisted.stet.
part of sightings

// A family queues as one. Its ticket is that of its best member that's still in the running, or at
// first that of any member, with a bound on them all.
fn Contest.judge(edit self) {
  claim @is_still(old self)

  // The queue loses no candidate: it only runs out once the round has done with them all.
  claim every number in 0..@candidates.all.size { @is_out.get(number) == true }

  for winner in take @winners.take_all() {
    if winner.is_listed { @shown[winner.candidate] = take winner.shown }
  }

  @waiting = Waiting.new()
  @last_echoes = replace(edit @echoes, Map())
  @is_free = List.filled(@candidates.hits.size, true)
  @is_out = List.filled_by(@candidates.all.size, number => @hindsight.misplaced.has(number))
  tickets = List.filled_by(@candidates.families.size, family => {
    candidate = @candidates.families[family].members[0]
    Ticket { candidate, most: @candidates.family_most(family) }
  })

  var queue = Heap.of(tickets, (a, b) => a.is_before(b, @candidates))
  while queue.pop((a, b) => a.is_before(b, @candidates)) is some(first) {
    invariant @is_still(old self) and every ticket in queue.items() { (old self).is_fair(ticket) }

    invariant every number in 0..@candidates.families.size {
      @is_done_with(number) or any ticket in queue.items() { @stands_for(ticket, number) }
    }

    family = @candidates.all[first.candidate].family
    if first.is_exact {
      @is_out[first.candidate] = true
      @consider(first.candidate)
    }

    ticket = @ticket_for(family, queue.peek()?.most else 0) else continue
    queue.push(ticket, (a, b) => a.is_before(b, @candidates))
  }
}

// A candidate is only refused by its count if it misses the share, or if it's partly hidden and
// winners account for all of its witnesses.
spec fn Contest.only_refuses_losers(self, before: Contest) -> Bool {
  @is_out.size == before.is_out.size and every number in 0..@is_out.size {
    if @is_out[number] and not before.is_out[number] {
      not before.candidates.meets(
        number,
        if before.candidates.is_witnessed(number, before.is_free) { @share } else { 100 },
      )
    }
  }
}

// Counts each member further, until it's exact or behind what another candidate may show.
fn Contest.ticket_for(edit self, family: Size, rival_most: Int) -> Ticket? {
  claim @is_still(old self) and if result is some(ticket) { (old self).is_fair(ticket) }
  claim @only_refuses_losers(old self)
  claim @goes_on_from(old self) and (result is not none or @is_done_with(family))
  claim if result is some(ticket) { @stands_for(ticket, family) }

  drawing = @library.drawings[@candidates.families[family].drawing]
  needed = drawing.needed(@share)
  var best: Ticket? = none, target = rival_most
  for index in 0..@candidates.families[family].members.size {
    invariant if best is some(ticket) { (old self).is_fair(ticket) and @stands_for(ticket, family) }

    member = @candidates.families[family].members[index]
    if @is_out[member] { continue }

    // One with no witness of its own can only be a correction, which has to be whole.
    has_own = @candidates.has_witness(member, @is_free)
    least = if has_own { needed } else { drawing.painted }
    is_ahead = @candidates.reaches(member, max(least, target))
    ticket = Ticket.of(@candidates, member)
    if ticket.most < least {
      @is_out[member] = true
      if has_own { @waiting.set_aside(@candidates, member) }
      continue
    }

    if is_ahead { target = ticket.most }
    if best is not some(leader) or ticket.is_before(leader, @candidates) { best = ticket }
  }

  best
}
