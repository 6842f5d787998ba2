// The cuts that have been placed so far. Samples of one series stay in their order, and never
// overlap each other.
part packing, search, settling

import /src/free_width { FreeWidth }
import /src/rock { Window }
import /src/series { Series }
import ./zone { Zone }

// A sample that has been granted, or is being tried. While it's lifted, it takes up no room.
data Piece { index: Int, window: Window, top: Int, is_lifted: Bool }

// A series and its pieces, in order of depth.
data Row { series: Series, pieces: List<Piece> = [] }

// A piece, by its row and its position there.
data Place { row: Int, at: Int }

// Rows are in the order that they're served. `moves` has the former top of each piece that was
// moved for the latest series.
pub type Board {
  pub readonly room: FreeWidth,
  rows: List<Row> = [],
  moves: List<(Place, Int)> = [],
}

// A point in the latest series to go back to.
pub type Mark { pieces: Int, moves: Int }

pub fn Board.new(take room: FreeWidth) -> Board { Board { room } }

// Starts on the next series.
pub fn Board.add_row(edit self, series: Series) {
  @rows.push(Row { series })
  @moves.clear()
}

// Tries to add a sample to the latest series, below those that it has. Other pieces move only if
// it has no free spot, and the board is unchanged unless it fits.
pub fn Board.add_sample(edit self, index: Int, edit effort: Effort) -> Fit {
  row = @rows.size - 1
  Row { series, pieces } = @rows[row]
  place = Place { row, at: pieces.size }

  // Searches rely on a row's tops being in order, even for a piece that's lifted.
  var top = series.requested_top(index)
  if pieces.last() is some(above) { top = max(top, above.top + series.length_mm) }

  @rows[row].pieces.push(Piece { index, window: series.tolerated(index), top, is_lifted: true })
  fit = @fit(place, edit effort)
  if fit is not :fits { @rows[row].pieces.truncate(place.at) }
  fit
}

pub fn Board.mark(self) -> Mark {
  Mark { pieces: @rows[@rows.size - 1].pieces.size, moves: @moves.size }
}

// Takes back the samples that were added since the mark, and undoes the moves that they caused.
pub fn Board.go_back(edit self, mark: Mark) {
  for _, (place, top) in reverse @moves.split_off(mark.moves) {
    @lift(place)
    @put(place, top)
  }

  row = @rows.size - 1
  for at in mark.pieces..@rows[row].pieces.size { @lift(Place { row, at }) }
  @rows[row].pieces.truncate(mark.pieces)
}

// Starts the latest series again, with a sample at each of these tops, and slides them toward their
// requested depths. The tops have to be in order, and to have been free before the series was
// added.
pub fn Board.replace_latest(edit self, tops: [Int?]) {
  @go_back(Mark { pieces: 0, moves: 0 })
  row = @rows.size - 1
  var places = List<Place>()
  for index, spot in tops {
    top = spot else continue
    window = @rows[row].series.tolerated(index)
    place = Place { row, at: places.size }
    @rows[row].pieces.push(Piece { index, window, top, is_lifted: true })
    @put(place, top)
    places.push(place)
  }

  @relax(places)
}

// The index and the top of each sample that a row has.
pub fn Board.samples(self, row: Int) -> List<(Int, Int)> {
  @rows[row].pieces.map(piece => (piece.index, piece.top))
}

pub fn Board.latest_samples(self) -> List<(Int, Int)> { @samples(@rows.size - 1) }

fn Board.piece(self, place: Place) -> Piece { @rows[place.row].pieces[place.at] }

fn Board.lift(edit self, place: Place) {
  require not @piece(place).is_lifted

  @room.release(@rows[place.row].series, @piece(place).top)
  @rows[place.row].pieces[place.at].is_lifted = true
}

fn Board.put(edit self, place: Place, top: Int) {
  require @piece(place).is_lifted

  @room.claim_for(@rows[place.row].series, top)
  @rows[place.row].pieces[place.at] = Piece { ..@piece(place), top, is_lifted: false }
}

// The part of a piece's window that lies between its neighbors in the series.
fn Board.open_window(self, place: Place) -> Window {
  Row { series, pieces } = @rows[place.row]
  var window = pieces[place.at].window
  if pieces.get(place.at - 1) is some(above) and not above.is_lifted {
    window.low = max(window.low, above.top + series.length_mm)
  }

  if pieces.get(place.at + 1) is some(below) and not below.is_lifted {
    window.high = min(window.high, below.top - series.length_mm)
  }

  window
}

// Puts a lifted piece in the free spot that's nearest its requested depth, if there is one.
fn Board.put_nearest(edit self, place: Place) -> Bool {
  series = @rows[place.row].series
  wanted = series.requested_top(@piece(place).index)
  top = @room.nearest_fit(series, @open_window(place), wanted) else return false
  @put(place, top)
  true
}
