// The order in which candidates are judged, whether or not they meet the share.
import ./placements { Candidates, Placement }
import ./rivals { is_whole, listing_order }

// A candidate's place in a queue, by a bound on its count. `is_exact` says that it's the count.
pub data Ticket { candidate: Size, most: Size, is_exact: Bool = false }

// Returns a ticket for as far as the candidate has been counted.
pub inline fn Ticket.of(candidates: Candidates, candidate: Size) -> Ticket {
  estimate = candidates.all[candidate].estimate
  Ticket { candidate, most: estimate.most, is_exact: estimate.is_exact() }
}

// Until the count is exact, this is only good for its drawing and its place.
pub inline fn Ticket.placement(self, candidates: Candidates) -> Placement {
  each = candidates.all[@candidate]
  Placement { drawing: each.drawing, at: each.at, visible: @most }
}

pub inline fn Ticket.is_before(self, other: Ticket, candidates: Candidates) -> Bool {
  if @most != other.most { return @most > other.most }

  // Any that might still reach this count is settled before one that has it is judged.
  if not (@is_exact and other.is_exact) { return other.is_exact }
  (ours, theirs) = (@placement(candidates), other.placement(candidates))

  // A wholly visible drawing goes first. Two places of one drawing can't differ in that here.
  if ours.drawing != theirs.drawing {
    is_ours_whole = is_whole(candidates.library, ours)
    if is_ours_whole != is_whole(candidates.library, theirs) { return is_ours_whole }
  }

  listing_order(ours) < listing_order(theirs)
}
