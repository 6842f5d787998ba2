// The search for a way to put down a set of lifted pieces.
part of board

// A way to put down the next piece of a run. They're tried from the top of the core, and among
// equals, the piece that can go least deep is first.
data Choice { top: Int, deepest: Int, run: Int }
Choice is Ordered

// How far `pack` has got. `runs` are the pieces that are still lifted.
data Packing { runs: List<Run>, dead_ends: Set<Situation> = Set() }

// All that the rest of a packing depends on. Many arrangements higher up lead to the same one.
data Situation { last: Choice?, nexts: List<Int>, choices: List<Choice>, widths: List<u16> }

// Puts down all the runs' pieces, or else none.
//
// If any arrangement exists, then so does one in which no piece could go higher by itself. That
// one comes from putting the pieces down in order of depth, each as high as it fits, so only the
// order has to be searched.
fn Board.pack(edit self, runs: [Run], edit effort: Effort) -> Fit {
  var packing = Packing { runs: copy runs }
  @pack_after(none, 0, edit packing, edit effort)
}

// `last` is the choice that the next has to follow, and `bottom` is where the choices so far end.
fn Board.pack_after(
  edit self,
  last: Choice?,
  bottom: Int,
  edit packing: Packing,
  edit effort: Effort,
) -> Fit {
  var choices = List<Choice>(), first_bottom = Int.max_value()
  for number, run in packing.runs {
    effort.steps -= overhead_steps
    if run.next == run.end { continue }
    (series, window) = (@rows[run.row].series, @open_window(Place { row: run.row, at: run.next }))
    found = @room.first_fit(series, window)
    effort.steps -= max((found else window.high) - window.low, 0) + series.length_mm
    top = found else return :cannot_fit
    if last is some(before) and window.high < before.top { return :cannot_fit }
    choices.push(Choice { top, deepest: window.high, run: number })
    first_bottom = min(first_bottom, top + series.length_mm)
  }

  choices.sort()
  first = choices.first() else return :fits
  widths = @room.between(first.top, bottom).map(free => u16(max(free, 0)))
  effort.steps -= 2 * widths.size + overhead_steps * (5 + choices.size)
  situation = Situation { last, nexts: packing.runs.map(run => run.next), choices, widths }
  if packing.dead_ends.has(situation) { return :cannot_fit }

  for choice in situation.choices {
    // Starting this deep would leave a hole that a whole piece could go up into.
    if choice.top >= first_bottom { break }
    if last is some(before) and choice <= before { continue }
    if effort.is_spent() { return :unknown }

    place = Place { row: packing.runs[choice.run].row, at: packing.runs[choice.run].next }
    length = @rows[place.row].series.length_mm
    effort.steps -= length + 5 * overhead_steps
    @put(place, choice.top)
    packing.runs[choice.run].next += 1

    // allow(may-not-terminate): each call puts down a piece, of which `most_lifted` is the limit.
    fit = @pack_after(choice, max(bottom, choice.top + length), edit packing, edit effort)
    if fit is :fits { return :fits }
    packing.runs[choice.run].next -= 1
    @lift(place)
    if fit is :unknown { return :unknown }
  }

  packing.dead_ends.add(situation)
  :cannot_fit
}

// Whether the runs' pieces surely can't all be put down. They stay lifted.
fn Board.cannot_pack(edit self, runs: [Run], edit effort: Effort) -> Bool {
  fit = @pack(runs, edit effort)
  if fit is :fits {
    for place in places_in(runs) { @lift(place) }
  }

  fit is :cannot_fit
}
