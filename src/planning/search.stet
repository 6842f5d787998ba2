// Making room for a piece by rearranging its neighbors.
//
// Cuts of different widths that share a depth make this a hard packing problem, so the search has a
// limit. It lifts the pieces in a zone around the newcomer and tries to lay them all down again. If
// they don't fit, it widens the zone to wherever they could go, and tries again.
part of board

// `cannot_fit` means that no arrangement exists, and `unknown` that the search ran out of effort.
pub type Fit = fits | cannot_fit | unknown

// A step is about the work of looking at one millimeter. Counting steps and not time makes the
// same round come out the same way on any machine.
pub data Effort { steps: Int }

pub fn Effort.is_spent(self) -> Bool { @steps <= 0 }

// Runs `work` on one of `parts` equal shares. What it doesn't use is kept for later.
pub fn Effort.share<T: Plain>(edit self, parts: Int, work: fn(edit Effort) -> T) -> T {
  given = @steps / parts
  var share = Effort { steps: given }
  result = work(edit share)
  @steps -= given - share.steps
  result
}

// What it costs to handle a piece or a row, apart from the millimeters that are looked at.
const overhead_steps = 20

// `pack` recurses once for each piece.
const most_lifted = 2_000

// The pieces of a row from `next` up to `end`.
data Run { row: Int, next: Int, end: Int }

fn places_in(runs: [Run]) -> List<Place> {
  var places = List<Place>()
  for run in runs {
    for at in run.next..run.end { places.push(Place { row: run.row, at }) }
  }

  places
}

fn Board.reach(self, place: Place) -> Zone {
  Zone.reached(@piece(place).window, @rows[place.row].series.length_mm)
}

// Puts down a lifted piece, and moves others if it has to. Nothing changes unless it fits.
fn Board.fit(edit self, place: Place, edit effort: Effort) -> Fit {
  effort.steps -= 2 * @reach(place).size() + 5 * overhead_steps
  if @put_nearest(place) { return :fits }

  (top, series) = (@piece(place).top, @rows[place.row].series)
  var zone = @reach(place).joined(Zone { top, bottom: top + series.length_mm })
  var inner = List<Run>(), tries = 0
  while not effort.is_spent() {
    runs = @movable_in(zone)
    places = places_in(runs)

    // A series that was refused mustn't cost the others anything, not even effort.
    effort.steps -= overhead_steps * (@rows.count(row => not row.pieces.is_empty()) + places.size)
    if places.size > most_lifted { break }

    var reach = zone
    for lifted in places {
      reach = reach.joined(@reach(lifted))
      effort.steps -= 4 * @reach(lifted).size()
    }

    effort.steps -= 8 * reach.size()
    tops = places.map(lifted => @piece(lifted).top)
    for lifted in places {
      if lifted != place { @lift(lifted) }
    }

    // The pieces of the last try now have all the room that they could ever have.
    is_hopeless = @is_overfull(zone, places, series.width_mm)
      or effort.share(4, share => @cannot_pack(inner, edit share))

    // If nothing can leave the zone, nothing outside it could help.
    is_last = is_hopeless or reach == zone
    fit = if is_hopeless or @is_overfull(reach, places, series.width_mm) {
      Fit.cannot_fit
    } else {
      effort.share(if is_last { 1 } else { 3 }, share => @pack(runs, edit share))
    }

    if fit is :fits {
      for at, moved in places {
        if moved != place { @moves.push((moved, tops[at])) }
      }

      @relax(places)
      return :fits
    }

    for at, lifted in places {
      if lifted != place { @put(lifted, tops[at]) }
    }

    @rows[place.row].pieces[place.at].top = top
    if is_last { return fit }

    // A long chain of touching cuts would otherwise be taken in one link at a time.
    tries += 1
    margin = if tries > 2 { zone.size() / 2 } else { 0 }
    zone = reach.joined(Zone { top: zone.top - margin, bottom: zone.bottom + margin })
    inner = runs
  }

  :unknown
}

// The pieces that touch a zone and aren't fixed in place.
fn Board.movable_in(self, zone: Zone) -> List<Run> {
  var runs = List<Run>()
  for row, Row { series, pieces } in @rows {
    var next = pieces.partition_point(piece => piece.top + series.length_mm <= zone.top)
    end = pieces.partition_point(piece => piece.top < zone.bottom)
    next += pieces[next..max(next, end)].partition_point(piece => piece.is_fixed())
    if next < end { runs.push(Run { row, next, end }) }
  }

  runs
}

// A row's fixed pieces come before its others.
fn Piece.is_fixed(self) -> Bool { @window.low == @window.high and not @is_lifted }

// Whether the lifted pieces need more of a zone than is free, wherever they're put. It compares
// areas, and also strips of the newcomer's width, which shows when what's left over is too narrow.
fn Board.is_overfull(self, zone: Zone, places: [Place], width: Int) -> Bool {
  [1, width].any(strip => {
    needed = places.sum(place => {
      (window, series) = (@piece(place).window, @rows[place.row].series)
      inside = min(
        overlap(zone, window.low, series.length_mm),
        overlap(zone, window.high, series.length_mm),
      )
      inside * (series.width_mm / strip)
    })

    widths = @room.between(zone.top, zone.bottom)
    needed > widths.sum(free => if free < strip { 0 } else { free / strip })
  })
}

fn overlap(zone: Zone, top: Int, length: Int) -> Int {
  max(min(zone.bottom, top + length) - max(zone.top, top), 0)
}

// `pack` leaves pieces as high as they go. This slides them back toward their requested depths,
// starting with the deepest, which makes way for the rest.
fn Board.relax(edit self, places: [Place]) {
  for place in places.sorted_by(each => -@piece(each).top) { @slide_home(place) }
}

fn Board.slide_home(edit self, place: Place) {
  @lift(place)
  if not @put_nearest(place) { panic("a piece fits where it just was") }
}
