// Choosing the final depths, once it's known which samples are granted.
part of board

// Brings each piece as near its requested depth as it can get, best grade first. A piece may push
// aside those that haven't had their turn, and is then fixed. Each row gets the same effort.
pub fn Board.settle(edit self, steps_per_row: Int) {
  for row in 0..@rows.size {
    count = @rows[row].pieces.size
    var effort = Effort { steps: steps_per_row }
    for at in 0..count {
      place = Place { row, at }
      @slide_home(place)
      effort.share(count - at, share => @press_home(place, edit share))
      top = @piece(place).top
      @rows[row].pieces[at].window = Window { low: top, high: top }
      @moves.clear()
    }
  }

  // Where a search ran out, whatever was in a piece's way may have moved since.
  var places = List<Place>()
  for row in 0..@rows.size {
    for at in 0..@rows[row].pieces.size {
      @rows[row].pieces[at].window = @rows[row].series.tolerated(@rows[row].pieces[at].index)
      places.push(Place { row, at })
    }
  }

  @slide_until_still(places)
}

// Slides these pieces home, and then those that could use the rock that they left, and so on. A
// piece only moves nearer its depth, or to the shallower of two that are as near, so this ends.
fn Board.slide_until_still(edit self, take places: List<Place>) {
  var waiting = places
  while not waiting.is_empty() {
    var next = Set<Place>()
    for place in waiting {
      top = @piece(place).top
      @slide_home(place)
      if @piece(place).top == top { continue }
      left = Zone { top, bottom: top + @rows[place.row].series.length_mm }
      next.extend(@able_to_use(left))
    }

    waiting = next.keys().sorted_by(place => (place.row, place.at))
  }
}

// The pieces that touch a zone, and the next on either side. The rest can't get past those.
fn Board.able_to_use(self, zone: Zone) -> List<Place> {
  var runs = List<Run>()
  for row, Row { series, pieces } in @rows {
    above = pieces.partition_point(piece => piece.top + series.length_mm <= zone.top)
    below = pieces.partition_point(piece => piece.top < zone.bottom)
    runs.push(Run { row, next: max(above - 1, 0), end: min(below + 1, pieces.size) })
  }

  places_in(runs)
}

fn Board.press_home(edit self, place: Place, edit effort: Effort) {
  wanted = @rows[place.row].series.requested_top(@piece(place).index)
  var shift = (@piece(place).top - wanted).abs(), least = 0

  // Most pieces can't do any better, which the first try shows. After that, it's a binary search.
  var tried = shift - 1
  while least < shift {
    window = Window { low: wanted - tried, high: wanted + tried }
    if effort.share(2, share => @move_into(place, window, edit share)) {
      shift = (@piece(place).top - wanted).abs()
    } else {
      least = tried + 1
    }

    tried = (least + shift - 1) / 2
  }

  // Of two depths that are as near, the shallower is taken.
  if @piece(place).top > wanted {
    _ = @move_into(place, Window { low: wanted - shift, high: wanted - shift }, edit effort)
  }
}

// Confines a piece to a part of its tolerance, or else leaves everything as it was.
fn Board.move_into(edit self, place: Place, window: Window, edit effort: Effort) -> Bool {
  before = @piece(place)
  @lift(place)
  @rows[place.row].pieces[place.at].window = window
  if @fit(place, edit effort) is :fits { return true }
  @rows[place.row].pieces[place.at].window = before.window
  @put(place, before.top)
  false
}
