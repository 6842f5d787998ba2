// The cuts that have been placed so far. Samples of one series stay in their order, and never
// overlap each other.
import /src/series { Series }
import ./room { Room, Window }

// A sample that has been granted, or is being tried. While it's lifted, it takes up no room.
data Piece { index: Int, window: Window, top: Int, is_lifted: Bool }

// A series and its pieces, in order of depth.
data Row { series: Series, pieces: List<Piece> = [] }

// A piece, by its row and its position there.
data Place { row: Int, at: Int }

// Rows are in the order that they're served.
pub type Board { room: Room, rows: List<Row> = [] }

pub fn Board.new(take room: Room) -> Board { Board { room } }

pub fn tolerated(series: Series, index: Int) -> Window {
  wanted = series.requested_top(index)
  Window { low: wanted - series.tolerance_mm, high: wanted + series.tolerance_mm }
}

// Starts on the next series.
pub fn Board.add_row(edit self, series: Series) { @rows.push(Row { series }) }

// Tries to add a sample to the latest series, below those that it has. Returns whether it fit.
pub fn Board.add_sample(edit self, index: Int) -> Bool {
  row = @rows.size - 1
  series = @rows[row].series
  place = Place { row, at: @rows[row].pieces.size }
  top = series.requested_top(index)
  @rows[row].pieces.push(Piece { index, window: tolerated(series, index), top, is_lifted: true })
  if @put_nearest(place) { return true }
  @rows[row].pieces.truncate(place.at)
  false
}

// Takes back all but the first `kept` samples of the latest series.
pub fn Board.take_back(edit self, kept: Int) {
  row = @rows.size - 1
  for at in kept..@rows[row].pieces.size { @lift(Place { row, at }) }
  @rows[row].pieces.truncate(kept)
}

// The index and the top of each sample that a row has.
pub fn Board.samples(self, row: Int) -> List<(Int, Int)> {
  @rows[row].pieces.map(piece => (piece.index, piece.top))
}

fn Board.piece(self, place: Place) -> Piece { @rows[place.row].pieces[place.at] }

fn Board.lift(edit self, place: Place) {
  require not @piece(place).is_lifted

  @room.release(@rows[place.row].series, @piece(place).top)
  @rows[place.row].pieces[place.at].is_lifted = true
}

fn Board.put(edit self, place: Place, top: Int) {
  require @piece(place).is_lifted

  @room.claim_for(@rows[place.row].series, top)
  @rows[place.row].pieces[place.at] = Piece { ..@piece(place), top, is_lifted: false }
}

// The part of a piece's window that lies between its neighbors in the series.
fn Board.open_window(self, place: Place) -> Window {
  Row { series, pieces } = @rows[place.row]
  var window = pieces[place.at].window
  if pieces.get(place.at - 1) is some(above) and not above.is_lifted {
    window.low = max(window.low, above.top + series.length_mm)
  }

  if pieces.get(place.at + 1) is some(below) and not below.is_lifted {
    window.high = min(window.high, below.top - series.length_mm)
  }

  window
}

// Puts a lifted piece in the free spot that's nearest its requested depth, if there is one.
fn Board.put_nearest(edit self, place: Place) -> Bool {
  series = @rows[place.row].series
  wanted = series.requested_top(@piece(place).index)
  top = @room.nearest_fit(series, @open_window(place), wanted) else return false
  @put(place, top)
  true
}
