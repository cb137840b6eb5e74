// Decides whether a candidate that meets the share wins, given those that have won before it.
part of sightings

// These are in the order that they're tried, which the top of sightings.stet explains.
type Verdict =
  | explained
  | echo(Echo)
  | misplaced
  | tie(Winner)
  | unlisted_echo(Echo, Winner)
  | ruled_out(Winner)
  | adds_nothing
  | listed(Winner)

// Judges the best candidate that's left, and records what follows from that.
fn Contest.consider(edit self, candidate: Size) {
  proved require @candidates.meets(candidate, @share)
  claim @is_still(old self) and @goes_on_from(old self)

  match take @verdict_on(candidate) {
    :explained | :misplaced | :adds_nothing => {}
    :echo(echo) => @echoes[candidate] = echo
    :tie(loser) => @winners.note_tie(loser.shown)
    :unlisted_echo(echo, loser) => {
      @echoes[candidate] = echo

      // No look-alike of its size could fit better than a source that matches more than it has.
      source = @candidates.all[echo.source].placement()
      if source.visible <= @library.drawings[loser.placement.drawing].painted {
        @loose_leads.append(@winners.leads_of(loser, @share))
      }
    }
    :ruled_out(loser) => @loose_leads.append(@winners.leads_of(loser, @share))
    :listed(winner) => {
      @winners.add(winner)
      @take_hits()
    }
  }
}

// Every reason to drop a candidate that has been counted in full is here.
fn Contest.verdict_on(edit self, candidate: Size) -> Verdict {
  proved require @candidates.meets(candidate, @share)
  claim @is_still(old self) and @goes_on_from(old self)
  claim if result is :listed(winner) {
    is_sound(@library, @frame, @share, winner.placement) and is_candidate(@candidates, winner)
  }

  placement = @candidates.all[candidate].placement()
  proof placements.candidate_rests_on_patch(@candidates, candidate)
  is_partly_hidden = not is_whole(@library, placement)
  var witnesses = @candidates.witnesses(candidate)
  has_own = witnesses.any(hit => @is_free[hit])
  if is_partly_hidden and not has_own { return :explained }
  if has_own { witnesses.retain(hit => @is_free[hit]) }

  // Only now does it matter which better fits miss the share.
  @waiting.judge_above(placement.visible, edit @candidates, edit @winners, @is_free)
  (neighbors, unlisted) = @winners_near(placement)
  hits = @candidates.hits[..]
  if is_partly_hidden {
    unlisted.drop_explained(@winners, hits, placement, edit witnesses)
  }

  if witnesses.is_empty() { return :explained }

  pardons = @hindsight.pardons_of(candidate)
  if @known_echo(candidate, neighbors, pardons) is some(echo) { return :echo(echo) }
  shown = @shown.swap_remove(candidate) else Frozen.of(placement.shown(@library, @frame))
  if not has_own and @winners.show_all(neighbors, shown) { return :explained }
  needed = @library.drawings[placement.drawing].needed(@share)
  if @winners.echo_of(neighbors, placement, shown, needed, pardons) is some(echo) {
    return :echo(echo)
  }

  if @winners.is_misplaced(placement, shown, witnesses.map(hit => hits[hit]), :listed) {
    return :misplaced
  }

  var newcomer = Winner { candidate, placement, is_listed: true, shown, witnesses, neighbors }
  if ties_with_neighbor(edit @winners, hits, newcomer) { return :tie(newcomer) }
  if is_partly_hidden {
    if unlisted.echo_of(edit @winners, hits, newcomer, needed, pardons) is some(echo) {
      return :unlisted_echo(echo, newcomer)
    }

    if unlisted.rules_out(edit @winners, hits, newcomer, @share) { return :ruled_out(newcomer) }
  }

  newcomer.ground = unlisted.ground_of(edit @winners, hits, newcomer)
  @hindsight.add_ground(edit newcomer)
  if @winners.adds_nothing(newcomer, hits) { return :adds_nothing }
  newcomer.in_doubt = unlisted.casts_doubt_on(edit @winners, hits, newcomer)
  :listed(newcomer)
}

// Returns the listed ones, and then the unlisted ones.
fn Contest.winners_near(self, placement: Placement) -> (List<Int>, Unlisted) {
  var listed = @winners.near(placement)
  indexes = listed.filter(index => not @winners.all[index].is_listed)
  listed.retain(index => @winners.all[index].is_listed)
  (listed, Unlisted { indexes })
}

// Whether one placement echoes another depends on those two alone. So last round's echo is still
// one if its source has won again and there's no pardon, and its pixels needn't be found again.
fn Contest.known_echo(self, candidate: Size, neighbors: [Int], pardons: [Size]) -> Echo? {
  echo = try @last_echoes.get(candidate)
  has_won_again = neighbors.any(index => @winners.all[index].candidate == echo.source)
  if has_won_again and not pardons.has(echo.source) { echo } else { none }
}

fn ties_with_neighbor(edit winners: Winners, hits: [Hit], newcomer: Winner) -> Bool {
  claim winners.are_still(old winners)

  (library, placement) = (winners.library, newcomer.placement)
  for index in newcomer.neighbors {
    is_alike = winners.all[index].witnesses.any(hit => {
      newcomer.shown.has_square(hits[hit].at, library.table.size)
    })

    if not (is_alike or winners.is_weakly_witnessed(index, hits)) { continue }
    has_evidence = winners.has_evidence_of(index, placement.drawing, placement.at)
    if not (is_alike or has_evidence) { continue }
    if ties(library, placement, winners.all[index].placement, has_evidence) { return true }
  }

  false
}

// Finds the hits that the latest winner has left with no free pixel.
fn Contest.take_hits(edit self) {
  (winner, size) = (@winners.all[@winners.all.size - 1], @library.table.size)
  (shown, hits) = (winner.shown, @candidates.hits[..])
  for number in hits.partition_point(hit => hit.at.y + size <= shown.corner.y)..hits.size {
    at = hits[number].at
    if at.y >= shown.corner.y + shown.height { break }
    if not @is_free[number] or shown.misses_square(at, size) { continue }
    @is_free[number] = not (shown.has_square(at, size) or @winners.account_for(at, winner))
  }
}
