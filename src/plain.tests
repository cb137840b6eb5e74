// The whole search, done a pixel at a time and with every candidate counted in full. The program
// has to give the same answers, so this shares none of its code.
import ./picture { Color, Picture, Point }
import ./placements { Placement }
import ./sightings { Sighting }
import ./sketches { color_at, crop, point }

pub data Settings { clear: Color, size: Int, count: Int, share: Int }

pub fn corners(picture: Picture, size: Int) -> List<Point> {
  var all = List<Point>()
  for y in 0..=picture.height - size {
    for x in 0..=picture.width - size { all.push(point(x, y)) }
  }

  all
}

pub fn square(corner: Point, size: Int) -> List<Point> {
  List.filled_by(size * size, i => point(corner.x + i % size, corner.y + i / size))
}

fn window(picture: Picture, corner: Point, size: Int) -> List<Color> {
  var colors = List<Color>()
  for y in corner.y..corner.y + size {
    start = y * picture.width + corner.x
    colors.extend(picture.pixels[start..start + size])
  }

  colors
}

pub fn hash(colors: [Color], size: Int) -> u32 {
  var total: u32 = 0
  for x in 0..size {
    var column: u32 = 0
    for y in 0..size {
      column = (column +% u32(colors[y * size + x])) *% 0x9e37_79b1
    }

    total = (total +% column) *% 0x85eb_ca6b
  }

  total
}

pub fn trim(cel: Picture, clear: Color) -> Picture {
  painted = corners(cel, 1).filter(at => color_at(cel, at.x, at.y) != clear)
  if painted.is_empty() { return Picture { width: 0, height: 0, pixels: [] } }
  xs = painted.map(at => at.x).sorted()
  (top, bottom) = (painted[0].y, painted[painted.size - 1].y)
  crop(cel, point(xs[0], top), xs[xs.size - 1] - xs[0] + 1, bottom - top + 1)
}

// Returns the corner of every window that could be indexed.
pub fn patches(art: Picture, clear: Color, size: Int) -> List<Point> {
  corners(art, size).filter(at => {
    colors = window(art, at, size)
    not colors.has(clear)
      and colors.any(color => color != colors[0])
      and hash(colors, size) != hash(List.filled(size * size, colors[0]), size)
  })
}

pub fn chosen(art: Picture, settings: Settings) -> List<Point> {
  size = settings.size
  all = patches(art, settings.clear, size)
  var repeats = Map<u32, Int>(), picked = List<Point>()
  for at in all { repeats.increment(hash(window(art, at, size), size)) }
  var left = all.map(at => {
    colors = window(art, at, size)
    var across = 0, down = 0
    for i, color in colors {
      if i % size > 0 and color != colors[i - 1] { across += 1 }
      if i >= size and color != colors[i - size] { down += 1 }
    }

    (at, F64(1 + min(across, down)) / F64(repeats[hash(colors, size)]))
  })

  while picked.size < settings.count {
    best = left.find_max_by(((at, worth)) => {
      worth * F64(picked.map(other => at.minus(other).length_squared()).min() else 1)
    }) else break

    picked.push(left.swap_remove(best).0)
  }

  picked
}

type Scene {
  arts: List<Picture>,
  frame: Picture,
  settings: Settings,
  indexed: List<List<Point>>,
  // Each drawing and position that has been suggested, and the corners of the patches that did so.
  witnesses: Map<(Int, Point), Set<Point>> = Map(),
  hits: Set<Point> = Set(),
  // For each window's colors, every drawing and corner that has them.
  spots: Map<List<Color>, List<(Int, Point)>> = Map(),
  // The backgrounds that have turned up behind a figure that matches as many pixels, or more.
  late: List<Match> = [],
  misplaced: Set<Placement> = Set(),  // Backgrounds that only fit best thanks to their copies.
  // Each echo that a worse pose was accepted in place of, with what it echoed.
  pardons: Set<(Placement, Placement)> = Set(),
}

type Match {
  placement: Placement,
  painted: Int,
  shown: Set<Point>,
  witnesses: List<Point>,
  evidence: Set<Point> = Set(),  // This is filled in once it's accepted.
  in_doubt: Bool = false,  // Whether one that matches more, but misses the share, may be there.
}

pub fn locate(cels: [Picture], frame: Picture, settings: Settings) -> List<Sighting> {
  arts = cels.map(cel => trim(cel, settings.clear))
  indexed = arts.map(art => chosen(art, settings))
  var scene = Scene { arts, frame, settings, indexed }
  everywhere = scene.arts.map(art => corners(art, settings.size))
  for drawing, spots in everywhere {
    for spot in spots {
      colors = window(scene.arts[drawing], spot, settings.size)
      scene.spots.get_or_insert(colors, []).push((drawing, spot))
    }
  }

  scene.suggest(corners(frame, settings.size), indexed)

  loop {
    round = scene.judge()
    if not (scene.follow(round.leads)
        or scene.find_misplaced(round)
        or scene.find_late(round)
        or scene.pardon(round)) {
      return scene.with_ties(round)
    }
  }
}

// The witnesses of a placement, its count, and whether it's a figure on a listed background.
type Lead { hits: List<Point>, visible: Int, is_on_background: Bool }

// Puts every spot that has a lead's pixels on it, unless the spot is in a pattern, and its drawing
// is too large to tie. Returns whether any was new.
fn Scene.follow(edit self, leads: [Lead]) -> Bool {
  var has_new = false
  for lead in leads {
    for hit in lead.hits {
      for drawing, spots in @spots[window(@frame, hit, @settings.size)].group_by(spot => spot.0) {
        painted = @arts[drawing].pixels.count(color => color != @settings.clear)
        is_too_large = 100 * lead.visible < @settings.share * painted
          or (lead.is_on_background and 2 * painted >= @frame.pixels.size)
        if spots.size > 512 and is_too_large { continue }
        for (_, spot) in spots {
          if @witnesses.get_or_insert((drawing, hit.minus(spot)), Set()).add(hit) { has_new = true }
        }
      }
    }
  }

  has_new
}

// Puts each drawing's spots on the hits that have the same pixels.
fn Scene.suggest(edit self, hits: [Point], spots: [List<Point>]) {
  size = @settings.size
  hits_by_colors = hits.group_by(hit => window(@frame, hit, size))
  for drawing in 0..spots.size {
    for spot in spots[drawing] {
      for hit in hits_by_colors.get(window(@arts[drawing], spot, size)) else continue {
        _ = @witnesses.get_or_insert((drawing, hit.minus(spot)), Set()).add(hit)
        @hits.add(hit)
      }
    }
  }
}

fn Scene.match_at(self, drawing: Int, at: Point, witnesses: [Point]) -> Match {
  art = @arts[drawing]
  var painted = 0, shown = Set<Point>()
  for i, color in art.pixels {
    if color == @settings.clear { continue }
    painted += 1
    (x, y) = (at.x + i % art.width, at.y + i / art.width)
    if color_at(@frame, x, y) == color { _ = shown.add(point(x, y)) }
  }

  Match { placement: Placement { drawing, at, visible: shown.size }, painted, shown, witnesses }
}

fn Scene.meets_share(self, each: Match) -> Bool {
  100 * each.shown.size >= @settings.share * each.painted
}

// Whether it has a witness that its drawing repeats at most 512 times.
fn Scene.is_pinned(self, each: Match) -> Bool {
  each.witnesses.any(hit => not @is_pattern(each, hit))
}

fn Scene.is_pattern(self, each: Match, hit: Point) -> Bool {
  @spots[window(@frame, hit, @settings.size)].count(spot => spot.0 == each.placement.drawing) > 512
}

// Returns the placements that meet the share or are pinned, from the best fit down.
fn Scene.matches(self) -> List<Match> {
  var matches = List<Match>()
  for (drawing, at), witnesses in @witnesses {
    each = @match_at(drawing, at, witnesses.keys())
    if @meets_share(each) or @is_pinned(each) { matches.push(each) }
  }

  matches.sorted_by(
    each => (-each.shown.size, not @meets_share(each), not each.is_whole(), order(each.placement))
  )
}

fn Match.is_whole(self) -> Bool { @shown.size == @painted }
fn Match.fit(self) -> (Int, Bool) { (@shown.size, @is_whole()) }
fn Match.shared(self, other: Match) -> Int { @shown.count(pixel => other.shown.has(pixel)) }
fn order(each: Placement) -> (Int, Int, Int) { (each.drawing, each.at.y, each.at.x) }

fn Scene.is_background(self, each: Match) -> Bool { 2 * each.painted >= @frame.pixels.size }

// Whether it shows some of the other's pixels, but not all.
fn Match.shows_some_of(self, other: Match) -> Bool { 0 < other.shared(self) < other.shown.size }

fn Scene.paints(self, each: Match, pixel: Point) -> Bool {
  spot = pixel.minus(each.placement.at)
  color_at(@arts[each.placement.drawing], spot.x, spot.y) is some(color)
    and color != @settings.clear
}

fn Scene.is_late_for(self, back: Match, figure: Match) -> Bool {
  back.shown.size <= figure.shown.size
    and back.shows_some_of(figure)
    and figure.shown.all(at => @paints(back, at))
}

fn Scene.competes(self, one: Match, other: Match) -> Bool {
  drawings = [one.placement.drawing, other.placement.drawing]
  (drawings[0] == drawings[1] and @is_background(one)) or drawings.all(drawing => {
    art = @arts[drawing]
    art.width >= @frame.width
      and art.height >= @frame.height
      and not art.pixels.has(@settings.clear)
  })
}

// Returns the figures that this window of the frame is an indexed patch of.
fn Scene.figures_at(self, hit: Point) -> List<Match> {
  spots = @spots.get(window(@frame, hit, @settings.size)) else return []
  spots
    .filter(((drawing, spot)) => @indexed[drawing].has(spot))
    .filter(
      ((drawing, _)) => 2 * @arts[drawing].pixels.count(color => color != @settings.clear)
        < @frame.pixels.size
    )
    .map(((drawing, spot)) => @match_at(drawing, hit.minus(spot), []))
}

fn Scene.copies(self, background: Match) -> Set<Point> {
  var pixels = Set<Point>()
  for hit in @hits {
    if is_shown(square(hit, @settings.size), [background]) and not @is_pattern(background, hit) {
      for figure in @figures_at(hit) { pixels.add_all(figure.shown) }
    }
  }

  pixels
}

// Returns the backgrounds that it competes with, and that paint under all of these patches.
fn Scene.against(self, each: Match, hits: [Point], others: [Match]) -> List<Match> {
  others.filter(other => {
    @competes(other, each)
      and hits.all(hit => square(hit, @settings.size).all(at => @paints(other, at)))
  })
}

fn Scene.is_misplaced(self, each: Match, hits: [Point], better: [Match]) -> Bool {
  @against(each, hits, better).any(other => {
    own = each.shown.difference(other.shown)
    @is_echo(each, other, Int.max_value()) or 2 * own.intersection(@copies(each)).size > own.size
  })
}

fn Scene.lies_elsewhere(
  self,
  rival: Match,
  figure: Match,
  hits: [Point],
  present: [Match],
) -> Bool {
  rival.placement.drawing != figure.placement.drawing
    and @against(rival, hits, present)
      .any(other => not [figure.placement, rival.placement].has(other.placement))
}

fn Scene.find_misplaced(edit self, round: Round) -> Bool {
  wrong = round.present.first_where(each => {
    if not @is_background(each) { return false }
    copies = @copies(each)
    copies.size > 0 and @matches().any(other => {
      @competes(each, other)
        and @is_pinned(other)
        and not @misplaced.has(other.placement)
        and other.witnesses.any(
          hit => not is_shown(square(hit, @settings.size), [each]) and @figures_at(hit).is_empty()
        )
        and copies.all(at => @paints(other, at))
        and other.shown.difference(copies.union(@copies(other))).size
          > each.shown.difference(copies).size
    })
  }) else return false

  @misplaced.add(wrong.placement)
}

fn Scene.find_late(edit self, round: Round) -> Bool {
  var found = round.present.filter(each => round.accepted.any(figure => @is_late_for(each, figure)))
  for (echo, source) in round.echoes {
    if @meets_share(source)
        and 2 * echo.shared(source) <= echo.shown.size
        and @is_late_for(echo, source) {
      found.push(echo)
    }
  }

  found.retain(
    each => @is_background(each) and not @late.any(known => known.placement == each.placement)
  )
  @late.extend(found)
  found.size > 0
}

fn Scene.pardon(edit self, round: Round) -> Bool {
  known = @pardons.size
  for (echo, source) in round.echoes {
    is_double = echo.placement.drawing == source.placement.drawing
      or (@is_background(echo) and @is_background(source))
    was_replaced = round.accepted.any(worse => {
      worse.shown.size < echo.shown.size
        and worse.witnesses.any(hit => echo.witnesses.has(hit))
        and (echo.shown.has_all(worse.evidence)
          or echo.shown.difference(source.shown).size >= worse.shown.difference(source.shown).size)
        and (worse.shown.any(at => not @paints(source, at)) or not (worse.is_whole() or is_double))
    })

    if was_replaced { @pardons.add((echo.placement, source.placement)) }
  }

  @pardons.size > known
}

// `present` has the accepted placements, and those that only miss the share.
type Round {
  accepted: List<Match>,
  rejected: List<Match>,
  present: List<Match>,
  echoes: List<(Match, Match)>,
  leads: List<Lead>,
}

fn Scene.judge(self) -> Round {
  var accepted = List<Match>(), rejected = List<Match>()
  var leads = List<Lead>(), taken = Set<Point>(), tied = List<Match>()
  var present = List<Match>(), echoes = List<(Match, Match)>()
  for each in take @matches() {
    if @misplaced.has(each.placement) {
      rejected.push(each)
      continue
    }

    if not @meets_share(each) {
      unexplained = each.witnesses.filter(hit => not is_shown(square(hit, @settings.size), present))
      if not unexplained.is_empty()
          and not present.any(rival => @is_echo(each, rival, 50 * each.shown.size))
          and not @is_misplaced(each, unexplained, present) {
        present.push(Match { ..each, witnesses: unexplained, evidence: @evidence(each, present) })
      }

      rejected.push(each)
      continue
    }

    larger = present.filter(other => not each.is_whole() and @dwarfs(other, each))
    own = each.witnesses.filter(hit => {
      pixels = square(hit, @settings.size)
      pixels.any(at => not taken.has(at)) and not larger.any(other => is_shown(pixels, [other]))
    })

    is_correction = own.is_empty() and each.is_whole() and not taken.has_all(each.shown)
    witnesses = if is_correction { copy each.witnesses } else { own }
    if witnesses.is_empty() {
      rejected.push(each)
      continue
    }

    if @source_of_echo(each, accepted) is some(source) {
      echoes.push((each, source))
      rejected.push(each)
      continue
    }

    if @is_misplaced(each, witnesses, accepted) {
      rejected.push(each)
      continue
    }

    if not @tied_with(each, accepted).is_empty() {
      tied.push(each)
      rejected.push(each)
      continue
    }

    others = present.filter(other => @meets_share(other) or not @ties(each, other))
    unlisted = others.filter(other => not @meets_share(other))
    late = @late.filter(other => @is_late_for(other, each))
    ground = (unlisted + late).filter(other => other.shows_some_of(each))
    is_on_background = not @is_background(each) and accepted.any(other => @is_background(other))
    lead = Lead { hits: witnesses, visible: each.shown.size, is_on_background }
    if @source_of_echo(each, others) is some(source) {
      if source.shown.size <= each.painted { leads.push(lead) }
      echoes.push((each, source))
      rejected.push(each)
    } else if @is_stand_in(each, witnesses, others, present)
        or @is_ruled_out(each, witnesses, others) {
      leads.push(lead)
      rejected.push(each)
    } else if taken.has_any(each.shown) and is_shown(each.shown.keys(), accepted + tied + ground) {
      rejected.push(each)
    } else {
      leads.push(lead)
      taken.add_all(each.shown)
      in_doubt = is_shown(each.shown.keys(), present) or others.size < present.size
      accepted.push(Match {
        ..each,
        witnesses,
        evidence: @evidence(each, accepted + ground),
        in_doubt,
      })

      present.push(Match { ..each, witnesses })
    }
  }

  Round { accepted, rejected, present, echoes, leads }
}

// Whether it matches more pixels than the other has, and has a witness clear of the other's art.
fn Scene.dwarfs(self, each: Match, other: Match) -> Bool {
  (art, corner) = (@arts[other.placement.drawing], other.placement.at)
  each.shown.size > other.painted and each.witnesses.any(hit => {
    square(hit.minus(corner), @settings.size).all(at => color_at(art, at.x, at.y) is none)
  })
}

fn is_shown(pixels: [Point], by: [Match]) -> Bool {
  pixels.all(at => by.any(each => each.shown.has(at)))
}

fn Scene.is_ruled_out(self, each: Match, witnesses: [Point], others: [Match]) -> Bool {
  not each.is_whole() and witnesses.all(hit => is_shown(square(hit, @settings.size), others))
}

fn Scene.source_of_echo(self, each: Match, better: [Match]) -> Match? {
  better.first_where(rival => {
    @is_echo(each, rival, @settings.share * each.painted)
      and not @pardons.has((each.placement, rival.placement))
  })
}

fn Scene.is_stand_in(
  self,
  each: Match,
  witnesses: [Point],
  better: [Match],
  present: [Match],
) -> Bool {
  if each.is_whole() { return false }
  size = @settings.size
  rarest = witnesses.min_by(hit => (@spots[window(@frame, hit, size)].size, hit.y, hit.x))
    else panic("it has a witness")
  spots = @spots[window(@frame, rarest, size)]
  spots.any(((drawing, spot)) => {
    if spots.count(other => other.0 == drawing) > 512 { return false }
    rival = @match_at(drawing, rarest.minus(spot), [])
    rival.shown.size > each.shown.size
      and not @meets_share(rival)
      and not @lies_elsewhere(rival, each, witnesses, present)
      and rival.shown.has_all(@evidence(each, better))
      and not each.shown.has_all(@evidence(rival, better))
  })
}

// `needed` is in hundredths of a pixel.
fn Scene.is_echo(self, each: Match, rival: Match, needed: Int) -> Bool {
  (art, at) = (@arts[each.placement.drawing], each.placement.at)
  own = each.shown.size - each.shared(rival)
  overruled = rival.shown.count(pixel => {
    color = color_at(art, pixel.x - at.x, pixel.y - at.y) else @settings.clear
    color != @settings.clear and not each.shown.has(pixel)
  })

  100 * own < needed and overruled > own
}

fn Scene.tied_with(self, other: Match, accepted: [Match]) -> List<Int> {
  List.filled_by(accepted.size, i => i).filter(i => @ties(other, accepted[i]))
}

fn Scene.ties(self, other: Match, last: Match) -> Bool {
  if other.fit() > last.fit() or (last.is_whole() and not other.is_whole()) { return false }
  @looks_the_same(other, last)
}

fn Scene.looks_the_same(self, other: Match, last: Match) -> Bool {
  if last.witnesses.any(hit => square(hit, @settings.size).all(at => other.shown.has(at))) {
    other.shown.size == last.shown.size or other.shown.has_all(last.evidence)
  } else {
    @meets_share(last) and last.evidence.size > 0 and other.shown.has_all(last.evidence)
  }
}

// Returns the pixels of each patch that it shows, apart from those that the others show.
fn Scene.evidence(self, each: Match, others: [Match]) -> Set<Point> {
  var evidence = Set<Point>()
  for corner in patches(@arts[each.placement.drawing], @settings.clear, @settings.size) {
    pixels = square(corner.plus(each.placement.at), @settings.size)
    if pixels.all(at => each.shown.has(at)) { evidence.extend(pixels) }
  }

  evidence.retain(at => not is_shown([at], others))
  evidence
}

fn Scene.with_ties(self, round: Round) -> List<Sighting> {
  Round { accepted, rejected, present, .. } = round
  var groups = accepted.map(each => List.filled(1, each.placement))
  for other in rejected {
    if not @meets_share(other) { continue }
    closest = @tied_with(other, accepted)
      .filter(
        index => not @lies_elsewhere(other, accepted[index], accepted[index].witnesses, accepted)
      )
      .max_by(index => other.shared(accepted[index]))
    if closest is some(index) { groups[index].push(other.placement) }
  }

  List.filled_by(groups.size, index => {
    best = accepted[index]
    has_unlisted = best.in_doubt
      or (not best.is_whole() and rejected.any(other => {
        not @meets_share(other)
          and @looks_the_same(other, best)
          and not @lies_elsewhere(other, best, best.witnesses, present)
      }))

    Sighting { possibilities: groups[index].sorted_by(each => order(each)), has_unlisted }
  })
}
