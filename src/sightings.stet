// Decides which of the candidate placements are really in a frame.
//
// Poses of one character have most of their pixels in common, so several often pass the check at
// one place. They're judged from the best fit down, and one only wins if it shows something that
// the better ones don't account for. Otherwise it's dropped, or listed beside one that it ties
// with.
//
// The judging uses these words:
// - A hit is a place where the frame shows an indexed patch. It's free while it has a pixel that no
//   listed winner shows.
// - A candidate is a drawing at a place, and its witnesses are the hits that suggested it. It's
//   pinned if it has a witness that its drawing doesn't repeat as a pattern.
// - A winner is a candidate that's taken to be in the frame. It's listed if it meets the share. An
//   unlisted one has to be pinned, and is never named, but counts against those that fit worse.
// - A winner's ground is what unlisted winners show of it, and backgrounds that were judged after
//   it. Its evidence is the pixels of its whole patches, less its ground and what its earlier
//   neighbors show. A witness that's all evidence is clean.
// - A lead is a witness that's followed to every drawing that has its patch, whether or not that
//   drawing is indexed by it. That finds the look-alikes whose own patches are all covered.
// - An echo only meets the share with the pixels of a winner, its source, which shows through it.
//   If a worse look-alike wins in its place, it gets a pardon: later rounds don't take it for an
//   echo of that source.
//
// Each candidate that meets the share gets the first of these verdicts that applies:
// 1. explained: Winners account for all of its witnesses. If it's wholly visible, they have to show
//    all of its pixels, since a correction that's laid over a pose may differ from it only between
//    its patches, and it's no accident if every pixel matches.
// 2. echo: It's an echo of a listed winner.
// 3. misplaced: It's a background, and a listed one that fits better lies there.
// 4. tie: It fits as well as a listed winner.
// 5. unlisted_echo: It's partly hidden, and an echo of an unlisted winner.
// 6. ruled_out: It's partly hidden, and better fits that miss the share account for its patches.
// 7. adds_nothing: It's just a part of listed winners, with some of their ties and its ground.
// 8. listed: It wins, and is in doubt if an unlisted winner may be there in its place.
//
// That makes a round, and another is needed if a lead is new or hindsight.stet finds a misjudgment.
// After the last, each listed winner and the losers that tie with it become a sighting.
part proofs/sightings

import ./art
import ./backdrops
import ./bitmap { Bitmap }
import ./drawing { Percent }
import ./hindsight { Hindsight }
import ./library { Library }
import ./patch_table { Hit }
import ./picture { Point }
import ./placements { Candidates, Lead, Placement, is_verified, rests_on_patch, vouches }
import ./raster { Raster }
import ./rivals { Echo, Winner, Winners, is_whole, listing_order, may_tie, shows_all, ties }
import ./scenery { may_give_way }
import ./tickets { Ticket }
import ./unlisted { Unlisted, Waiting }

// One thing in a frame. It has several possibilities if they fit equally well. If a drawing that
// misses the share fits as well too, that's an unlisted possibility.
pub data Sighting { possibilities: List<Placement>, has_unlisted: Bool }
  where possibilities.size > 0

pub fn Sighting.first(self) -> Placement { @possibilities[0] }

pub fn Sighting.is_found(self) -> Bool { @possibilities.size == 1 and not @has_unlisted }

// Whether any named possibility shows this pixel of the frame.
pub spec fn Sighting.shows(self, library: Library, frame: Raster, x: Int, y: Int) -> Bool {
  any each in @possibilities { each.shows(library, frame, x, y) }
}

// Whether a drawing here would meet the share, match as many pixels as the best, and be as whole.
spec fn fits_equally(
  library: Library,
  frame: Raster,
  share: Percent,
  drawing: Size,
  at: Point,
  best: Placement,
) -> Bool {
  is_verified(library, frame, share, Placement { drawing, at, visible: best.visible })
    and shows_all(library, drawing, best.visible) == shows_all(library, best.drawing, best.visible)
}

spec fn is_listed(sightings: [Sighting], drawing: Size, at: Point) -> Bool {
  opaque
  any sighting in sightings {
    any each in sighting.possibilities { each.drawing == drawing and each.at == at }
  }
}

spec fn gives_way(
  library: Library,
  frame: Raster,
  sightings: [Sighting],
  drawing: Size,
  best: Placement,
) -> Bool {
  any other: Size {
    any at: Point {
      is_listed(sightings, other, at) and may_give_way(library, frame, drawing, other, at, best)
    }
  }
}

// Whether some patch vouches for the best, and every placement that fits equally is listed, of
// those that the index says would have that patch there too. A background needn't be, if another
// is.
spec fn lists_equals(
  library: Library,
  frame: Raster,
  share: Percent,
  sightings: [Sighting],
  best: Placement,
) -> Bool {
  opaque
  any hit: Hit {
    vouches(library, frame, hit, best.drawing, best.at)
      and lists_equals_by(library, frame, share, sightings, best, hit)
  }
}

spec fn lists_equals_by(
  library: Library,
  frame: Raster,
  share: Percent,
  sightings: [Sighting],
  best: Placement,
  hit: Hit,
) -> Bool {
  opaque
  hit.patch < library.painted_at.size and every spot in library.painted_at[hit.patch] {
    every at: Point {
      if spot.is_put_at(hit.at, spot.drawing, at)
          and fits_equally(library, frame, share, spot.drawing, at, best) {
        is_listed(sightings, spot.drawing, at)
          or gives_way(library, frame, sightings, spot.drawing, best)
      }
    }
  }
}

// Returns what the frame shows, with the best fit first.
pub fn locate(library: Library, frame: Raster, share: Percent) -> List<Sighting> {
  // Each count is exact, and meets the share.
  claim every sighting in result {
    every each in sighting.possibilities { is_verified(library, frame, share, each) }
  }

  // Nothing is reported for flat color alone.
  claim every sighting in result {
    every each in sighting.possibilities { rests_on_patch(library, frame, each.drawing, each.at) }
  }

  // A look-alike that fits equally is listed, and a partly hidden one doesn't join a whole one.
  claim every sighting in result {
    any best in sighting.possibilities {
      lists_equals(library, frame, share, result, best)
        and every each in sighting.possibilities { may_tie(library, each, best) }
    }
  }

  (hits, backdrop) = backdrops.search(library, frame)
  candidates = Candidates.new(library, frame, hits)
  (winners, hindsight) = (Winners.new(library, frame), Hindsight.new(library, frame))
  var contest = Contest { library, frame, share, candidates, winners, hindsight }
  if take backdrop is some(known) {
    proof art.count_of_shown(library.drawings[known.drawing].art, frame, known.at, known.shown)
    number = contest.candidates.settle(known.drawing, known.at, known.shown.count())
    contest.shown[number] = Frozen.of(take known.shown)
  }

  // A drawing whose own patches are all covered may still fit as well as one that was accepted, or
  // better. If so it has that one's patches too, so each of those is followed as a lead. The
  // drawings that turn up can change the verdict, and then there may be new leads.
  loop {
    contest.judge()
    var leads = contest.winners.leads(share)
    leads.extend(contest.loose_leads)
    if contest.candidates.follow(leads) or contest.look_back() { continue }
    spec last = contest
    prove every winner in last.winners.all {
      if winner.is_listed { last.winners.has_lead(leads, winner, share) }
    }

    sightings = contest.with_ties()
    prove every winner in last.winners.all {
      if winner.is_listed {
        lists_equals(library, frame, share, sightings, winner.placement)
      }
    } by {
      if winner.is_listed { equals_are_listed(last, sightings, winner) }
    }

    return sightings
  }
}

type Contest {
  library: read Library,
  frame: read Raster,
  share: Percent,
  candidates: Candidates,
  winners: Winners,
  hindsight: Hindsight,
  waiting: Waiting = Waiting.new(),
  is_free: List<Bool> = [],  // For each hit, whether it has a pixel that no listed winner shows.
  is_out: List<Bool> = [],  // For each candidate, whether this round has done with it.
  shown: Map<Size, Frozen<Bitmap>> = Map(),  // Candidates' pixels that have been found already.
  echoes: Map<Size, Echo> = Map(),  // The candidates that this round has dropped as echoes.
  last_echoes: Map<Size, Echo> = Map(),  // Those that the round before did.
  // The witnesses of those that lost to unlisted drawings, which may still lead to a listed one.
  loose_leads: List<Lead> = [],
}
  claim @candidates.is_for(@library, @frame)
    and identical(@winners.library, @library)
    and @winners.frame == @frame
  claim every winner in @winners.all {
    if winner.is_listed {
      is_sound(@library, @frame, @share, winner.placement) and is_candidate(@candidates, winner)
    }
  }

// A family queues as one. Its ticket is that of its best member that's still in the running, or at
// first that of any member, with a bound on them all.
fn Contest.judge(edit self) {
  claim @is_still(old self)

  // The queue loses no candidate: it only runs out once the round has done with them all.
  claim every number in 0..@candidates.all.size { @is_out.get(number) == true }

  for winner in take @winners.take_all() {
    if winner.is_listed { @shown[winner.candidate] = take winner.shown }
  }

  @waiting = Waiting.new()
  @last_echoes = replace(edit @echoes, Map())
  @is_free = List.filled(@candidates.hits.size, true)
  @is_out = List.filled_by(@candidates.all.size, number => @hindsight.misplaced.has(number))
  tickets = List.filled_by(@candidates.families.size, family => {
    candidate = @candidates.families[family].members[0]
    Ticket { candidate, most: @candidates.family_most(family) }
  })

  var queue = Heap.of(tickets, (a, b) => a.is_before(b, @candidates))
  while queue.pop((a, b) => a.is_before(b, @candidates)) is some(first) {
    invariant @is_still(old self) and every ticket in queue.items() { (old self).is_fair(ticket) }

    invariant every number in 0..@candidates.families.size {
      @is_done_with(number) or any ticket in queue.items() { @stands_for(ticket, number) }
    }

    family = @candidates.all[first.candidate].family
    if first.is_exact {
      @is_out[first.candidate] = true
      @consider(first.candidate)
    }

    ticket = @ticket_for(family, queue.peek()?.most else 0) else continue
    queue.push(ticket, (a, b) => a.is_before(b, @candidates))
  }
}

// A candidate is only refused by its count if it misses the share, or if it's partly hidden and
// winners account for all of its witnesses.
spec fn Contest.only_refuses_losers(self, before: Contest) -> Bool {
  @is_out.size == before.is_out.size and every number in 0..@is_out.size {
    if @is_out[number] and not before.is_out[number] {
      not before.candidates.meets(
        number,
        if before.candidates.is_witnessed(number, before.is_free) { @share } else { 100 },
      )
    }
  }
}

// Counts each member further, until it's exact or behind what another candidate may show.
fn Contest.ticket_for(edit self, family: Size, rival_most: Int) -> Ticket? {
  claim @is_still(old self) and if result is some(ticket) { (old self).is_fair(ticket) }
  claim @only_refuses_losers(old self)
  claim @goes_on_from(old self) and (result is not none or @is_done_with(family))
  claim if result is some(ticket) { @stands_for(ticket, family) }

  drawing = @library.drawings[@candidates.families[family].drawing]
  needed = drawing.needed(@share)
  var best: Ticket? = none, target = rival_most
  for index in 0..@candidates.families[family].members.size {
    invariant if best is some(ticket) { (old self).is_fair(ticket) and @stands_for(ticket, family) }

    member = @candidates.families[family].members[index]
    if @is_out[member] { continue }

    // One with no witness of its own can only be a correction, which has to be whole.
    has_own = @candidates.has_witness(member, @is_free)
    least = if has_own { needed } else { drawing.painted }
    is_ahead = @candidates.reaches(member, max(least, target))
    ticket = Ticket.of(@candidates, member)
    if ticket.most < least {
      @is_out[member] = true
      if has_own { @waiting.set_aside(@candidates, member) }
      continue
    }

    if is_ahead { target = ticket.most }
    if best is not some(leader) or ticket.is_before(leader, @candidates) { best = ticket }
  }

  best
}

// These are in the order that they're tried, which the top of sightings.stet explains.
type Verdict =
  | explained
  | echo(Echo)
  | misplaced
  | tie(Winner)
  | unlisted_echo(Echo, Winner)
  | ruled_out(Winner)
  | adds_nothing
  | listed(Winner)

// Judges the best candidate that's left, and records what follows from that.
fn Contest.consider(edit self, candidate: Size) {
  proved require @candidates.meets(candidate, @share)
  claim @is_still(old self) and @goes_on_from(old self)

  match take @verdict_on(candidate) {
    :explained | :misplaced | :adds_nothing => {}
    :echo(echo) => @echoes[candidate] = echo
    :tie(loser) => @winners.note_tie(loser.shown)
    :unlisted_echo(echo, loser) => {
      @echoes[candidate] = echo

      // No look-alike of its size could fit better than a source that matches more than it has.
      source = @candidates.all[echo.source].placement()
      if source.visible <= @library.drawings[loser.placement.drawing].painted {
        @loose_leads.append(@winners.leads_of(loser, @share))
      }
    }
    :ruled_out(loser) => @loose_leads.append(@winners.leads_of(loser, @share))
    :listed(winner) => {
      @winners.add(winner)
      @take_hits()
    }
  }
}

// Every reason to drop a candidate that has been counted in full is here.
fn Contest.verdict_on(edit self, candidate: Size) -> Verdict {
  proved require @candidates.meets(candidate, @share)
  claim @is_still(old self) and @goes_on_from(old self)
  claim if result is :listed(winner) {
    is_sound(@library, @frame, @share, winner.placement) and is_candidate(@candidates, winner)
  }

  placement = @candidates.all[candidate].placement()
  proof placements.candidate_rests_on_patch(@candidates, candidate)
  is_partly_hidden = not is_whole(@library, placement)
  var witnesses = @candidates.witnesses(candidate)
  has_own = witnesses.any(hit => @is_free[hit])
  if is_partly_hidden and not has_own { return :explained }
  if has_own { witnesses.retain(hit => @is_free[hit]) }

  // Only now does it matter which better fits miss the share.
  @waiting.judge_above(placement.visible, edit @candidates, edit @winners, @is_free)
  (neighbors, unlisted) = @winners_near(placement)
  hits = @candidates.hits[..]
  if is_partly_hidden {
    unlisted.drop_explained(@winners, hits, placement, edit witnesses)
  }

  if witnesses.is_empty() { return :explained }

  pardons = @hindsight.pardons_of(candidate)
  if @known_echo(candidate, neighbors, pardons) is some(echo) { return :echo(echo) }
  shown = @shown.swap_remove(candidate) else Frozen.of(placement.shown(@library, @frame))
  if not has_own and @winners.show_all(neighbors, shown) { return :explained }
  needed = @library.drawings[placement.drawing].needed(@share)
  if @winners.echo_of(neighbors, placement, shown, needed, pardons) is some(echo) {
    return :echo(echo)
  }

  if @winners.is_misplaced(placement, shown, witnesses.map(hit => hits[hit]), :listed) {
    return :misplaced
  }

  var newcomer = Winner { candidate, placement, is_listed: true, shown, witnesses, neighbors }
  if ties_with_neighbor(edit @winners, hits, newcomer) { return :tie(newcomer) }
  if is_partly_hidden {
    if unlisted.echo_of(edit @winners, hits, newcomer, needed, pardons) is some(echo) {
      return :unlisted_echo(echo, newcomer)
    }

    if unlisted.rules_out(edit @winners, hits, newcomer, @share) { return :ruled_out(newcomer) }
  }

  newcomer.ground = unlisted.ground_of(edit @winners, hits, newcomer)
  @hindsight.add_ground(edit newcomer)
  if @winners.adds_nothing(newcomer, hits) { return :adds_nothing }
  newcomer.in_doubt = unlisted.casts_doubt_on(edit @winners, hits, newcomer)
  :listed(newcomer)
}

// Returns the listed ones, and then the unlisted ones.
fn Contest.winners_near(self, placement: Placement) -> (List<Int>, Unlisted) {
  var listed = @winners.near(placement)
  indexes = listed.filter(index => not @winners.all[index].is_listed)
  listed.retain(index => @winners.all[index].is_listed)
  (listed, Unlisted { indexes })
}

// Whether one placement echoes another depends on those two alone. So last round's echo is still
// one if its source has won again and there's no pardon, and its pixels needn't be found again.
fn Contest.known_echo(self, candidate: Size, neighbors: [Int], pardons: [Size]) -> Echo? {
  echo = try @last_echoes.get(candidate)
  has_won_again = neighbors.any(index => @winners.all[index].candidate == echo.source)
  if has_won_again and not pardons.has(echo.source) { echo } else { none }
}

fn ties_with_neighbor(edit winners: Winners, hits: [Hit], newcomer: Winner) -> Bool {
  claim winners.are_still(old winners)

  (library, placement) = (winners.library, newcomer.placement)
  for index in newcomer.neighbors {
    is_alike = winners.all[index].witnesses.any(hit => {
      newcomer.shown.has_square(hits[hit].at, library.table.size)
    })

    if not (is_alike or winners.is_weakly_witnessed(index, hits)) { continue }
    has_evidence = winners.has_evidence_of(index, placement.drawing, placement.at)
    if not (is_alike or has_evidence) { continue }
    if ties(library, placement, winners.all[index].placement, has_evidence) { return true }
  }

  false
}

// Finds the hits that the latest winner has left with no free pixel.
fn Contest.take_hits(edit self) {
  (winner, size) = (@winners.all[@winners.all.size - 1], @library.table.size)
  (shown, hits) = (winner.shown, @candidates.hits[..])
  for number in hits.partition_point(hit => hit.at.y + size <= shown.corner.y)..hits.size {
    at = hits[number].at
    if at.y >= shown.corner.y + shown.height { break }
    if not @is_free[number] or shown.misses_square(at, size) { continue }
    @is_free[number] = not (shown.has_square(at, size) or @winners.account_for(at, winner))
  }
}

// Returns whether the round misjudged anything, and so has to be done again.
fn Contest.look_back(edit self) -> Bool {
  claim @is_still(old self) and @winners.list_the_same(old @winners)

  if @winners.all.any(winner => winner.is_listed) {
    @waiting.judge_rest(edit @candidates, edit @winners, @is_free)
  }

  @hindsight.find_misplaced(@candidates, @winners.all)
    or @hindsight.find_late_backgrounds(@candidates, @winners.all, @echoes)
    or @hindsight.pardon_echoes(@candidates, edit @winners, @echoes)
}

// Returns a sighting for each listed winner, in their order.
fn Contest.with_ties(edit self) -> List<Sighting> {
  claim result.size == (old @winners.all).count(winner => winner.is_listed)
  claim every sighting in result {
    any index in 0..old @winners.all.size { (old self).is_group(sighting.possibilities, index) }
  }

  claim (old self).has_groups_in(result)
  claim (old self).has_equals_in(result)

  spec before = self
  groups = @groups()
  sightings = in_listing_order(groups, @winners.all)
  proof groups_are_kept(before, groups, @winners.all, sightings)
  sightings
}

// Returns each listed winner with the losers that it ties with. An unlisted one's group is empty.
// A loser that ties with several joins the one that shows most of the same pixels.
fn Contest.groups(edit self) -> List<List<Placement>> {
  claim (old self).are_groups(result) and (old self).has_equals_among(result)
  claim @winners.are_still(old @winners)

  spec before = self
  var tied_with = @all_ties()
  spec all = tied_with
  for winner in @winners.all {
    invariant before.are_ties(tied_with)
    invariant every rival, _ in all {
      tied_with.has(rival)
        or any each in before.winners.all { each.is_listed and each.candidate == rival }
    }

    if winner.is_listed { _ = tied_with.swap_remove(winner.candidate) }
  }

  var groups = @winners.all.map(winner => List.filled(Int(winner.is_listed), winner.placement))
  prove every index, group in groups {
    if before.winners.all[index].is_listed { group[0] == before.winners.all[index].placement }
  }

  for loser, indexes in tied_with {
    invariant before.are_groups(groups)
    invariant every rival, each in @candidates.all {
      if tied_with.has(rival) and not _rest.has(rival) { is_grouped(groups, each.drawing, each.at) }
    }

    placement = @candidates.all[loser].placement()
    index = @closest(placement, indexes)
    proof placements.candidate_rests_on_patch(@candidates, loser)
    prove before.may_join(loser, index)
    prove is_sound(@library, @frame, @share, placement)
      and may_tie(@library, placement, before.winners.all[index].placement)
    join_group(edit groups, index, placement)
  }

  prove every winner in before.winners.all {
    if winner.is_listed {
      is_grouped(groups, winner.placement.drawing, winner.placement.at)
    }
  }

  groups
}

fn join_group(edit groups: List<List<Placement>>, index: Int, placement: Placement) {
  claim is_grouped(groups, placement.drawing, placement.at)
  claim every drawing: Size {
    every at: Point {
      if is_grouped(old groups, drawing, at) { is_grouped(groups, drawing, at) }
    }
  }

  groups[index].push(placement)
}

fn in_listing_order(groups: [List<Placement>], winners: [Winner]) -> List<Sighting> {
  proved require groups.size == winners.size
    and every index, group in groups { winners[index].is_listed == (group.size > 0) }
  claim result.size == listed_before(winners, winners.size)
  claim are_in_order(result, groups, winners)
  claim every sighting in result {
    any group in groups { is_permutation(sighting.possibilities, group) }
  }

  claim every drawing: Size {
    every at: Point {
      if is_grouped(groups, drawing, at) { is_listed(result, drawing, at) }
    }
  }

  var sightings = List<Sighting>()
  for index, group in groups {
    invariant sightings.size == listed_before(winners, index)
    invariant are_in_order(sightings, groups[..index], winners)
    invariant every drawing: Size {
      every at: Point {
        if is_grouped(groups[..index], drawing, at) { is_listed(sightings, drawing, at) }
      }
    }

    if group.is_empty() { continue }
    possibilities = group.sorted_by(each => listing_order(each))
    sightings.push(Sighting { possibilities, has_unlisted: winners[index].in_doubt })
  }

  sightings
}

// For each candidate that ties with any winners, returns those winners.
fn Contest.all_ties(edit self) -> Map<Size, List<Int>> {
  claim @is_still(old self) and @winners.are_still(old @winners) and (old self).are_ties(result)
  claim every winner in old @winners.all {
    every rival: Size {
      if (old self).is_equal(rival, winner) { rival == winner.candidate or result.has(rival) }
    }
  }

  var tied_with = Map<Size, List<Int>>()
  for index in 0..@winners.all.size {
    invariant @is_still(old self)
      and @winners.are_still(old @winners)
      and (old self).are_ties(tied_with)
    invariant every winner in (old @winners.all)[..index] {
      every rival: Size {
        if (old self).is_equal(rival, winner) { rival == winner.candidate or tied_with.has(rival) }
      }
    }

    if not @winners.all[index].is_listed { continue }
    spec earlier = tied_with
    losers = @losers_tied_with(index, proof_only(old self))
    for done, loser in losers {
      invariant (old self).are_ties(tied_with)
      invariant every rival: Size {
        if earlier.has(rival) or losers[..done].has(rival) { tied_with.has(rival) }
      }

      tied_with.get_or_insert(loser, []).push(index)
    }
  }

  tied_with
}

fn Contest.closest(self, placement: Placement, indexes: [Int]) -> Int {
  claim indexes.has(result)

  if indexes.size == 1 { return indexes[0] }
  shown = placement.shown(@library, @frame)
  indexes.max_by(index => shown.count_common(@winners.all[index].shown)) else panic("it has a tie")
}

// Every lead has been followed by now, so it's known which candidates have each witness. A tie
// that misses the share isn't returned, but leaves the winner in doubt.
fn Contest.losers_tied_with(edit self, index: Int, judged: ProofOnly<Contest>) -> List<Size> {
  proved require @is_still(judged)
    and @winners.are_still(judged.winners)
    and 0 <= index < @winners.all.size
    and @winners.all[index].is_listed
  claim @is_still(judged) and @winners.are_still(judged.winners)
  claim every rival in result { judged.may_join(rival, index) }
  claim every rival: Size {
    if judged.is_equal(rival, judged.winners.all[index]) {
      rival == judged.winners.all[index].candidate or result.has(rival)
    }
  }

  winner = @winners.all[index].candidate
  (clean_witnesses, witnessed) = @clean_witnesses(@winners.all[index])
  var shared = witnessed
  if @winners.is_weakly_witnessed(index, @candidates.hits) { @add_by_evidence(index, edit shared) }
  prove every rival: Size {
    if judged.is_equal(rival, judged.winners.all[index]) { shared.has(rival) }
  }

  var tied = List<Size>()
  best = @winners.all[index].placement
  hits = @winners.all[index].witnesses.map(hit => @candidates.hits[hit])
  for rival, count in shared {
    (drawing, at) = (@candidates.all[rival].drawing, @candidates.all[rival].at)
    if rival == winner or @winners.lies_elsewhere(drawing, at, best, hits, :listed) { continue }
    if @is_tied(rival, index, count == clean_witnesses, judged) {
      tied.push(rival)
    } else if not @winners.all[index].in_doubt
        and @is_unlisted_tie(rival, index, count == clean_witnesses) {
      @winners.all[index].in_doubt =
        not @winners.lies_elsewhere(drawing, at, best, hits, :listed_or_not)
    }
  }

  tied
}

// Adds each candidate that shows all of a winner's evidence to its look-alikes. `shared` counts the
// winner's clean witnesses that each has. This winner has none, so 0 is all of them.
fn Contest.add_by_evidence(edit self, index: Int, edit shared: Map<Size, Int>) {
  claim @is_still(old self) and @winners.are_still(old @winners)
  claim every rival: Size {
    if (old shared).has(rival) { shared.has(rival) }
  }

  for rival, each in @candidates.all {
    if @winners.has_evidence_of(index, each.drawing, each.at) { shared[rival] = 0 }
  }
}

// A clean witness is evidence, and most rivals lack one of those. Returns how many of them the
// winner has, and how many each of its look-alikes has.
fn Contest.clean_witnesses(self, winner: Winner) -> (Int, Map<Size, Int>) {
  claim every rival: Size {
    if @has_any_of(rival, winner.witnesses) { result.1.has(rival) }
  }

  var count = 0, shared = Map<Size, Int>()
  for hit in winner.witnesses {
    is_clean = @winners.is_clean(winner, @candidates.hits[hit].at)
    count += Int(is_clean)
    spec known = shared
    for seen, rival in @candidates.look_alikes[hit] {
      invariant every each: Size {
        if known.has(each) or @candidates.look_alikes[hit][..seen].has(each) { shared.has(each) }
      }

      shared.get_or_insert(rival, 0) += Int(is_clean)
    }
  }

  (count, shared)
}

inline fn Contest.is_tied(
  edit self,
  rival: Size,
  index: Int,
  has_witnesses: Bool,
  judged: ProofOnly<Contest>,
) -> Bool {
  proved require @is_still(judged)
    and @winners.are_still(judged.winners)
    and 0 <= index < @winners.all.size
    and @winners.all[index].is_listed
  claim @is_still(judged) and @winners.are_still(judged.winners)
  claim if result {
    judged.may_join(rival, index)
  } else {
    not judged.is_equal(rival, judged.winners.all[index])
  }

  (drawing, at) = (@candidates.all[rival].drawing, @candidates.all[rival].at)
  best = @winners.all[index].placement
  needed = @library.drawings[drawing].needed(if is_whole(@library, best) { 100 } else { @share })
  if @candidates.all[rival].estimate.most < needed { return false }
  has_evidence = has_witnesses and @winners.has_evidence_of(index, drawing, at)

  // Without the evidence, it takes the very same fit.
  least = if has_evidence { needed } else { max(needed, best.visible) }
  @candidates.reaches(rival, least)
    and ties(@library, @candidates.all[rival].placement(), best, has_evidence)
}

// Whether a rival misses the share, and has all of a winner's evidence or the very same count.
// Neither is enough against a winner that's wholly visible.
inline fn Contest.is_unlisted_tie(edit self, rival: Size, index: Int, has_witnesses: Bool) -> Bool {
  claim @is_still(old self) and @winners.are_still(old @winners)

  best = @winners.all[index].placement
  if is_whole(@library, best) or not @candidates.is_pinned[rival] { return false }
  (drawing, at) = (@candidates.all[rival].drawing, @candidates.all[rival].at)
  needed = @library.drawings[drawing].needed(@share)
  if has_witnesses and @winners.has_evidence_of(index, drawing, at) {
    return not @candidates.reaches(rival, needed)
  }

  best.visible < needed
    and @candidates.reaches(rival, best.visible)
    and @candidates.all[rival].placement().visible == best.visible
}
