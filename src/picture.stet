// Draws the yard from above, with the hump in profile.
import extra/tui { Frame, Run }
import ./contact { Contact }
import ./cut { Cut }
import ./forecast { Arrival }
import ./grid { Span, car_cell, cells_of, row_at, rows }
import ./layout { Line, cell }
import ./look
import ./rolling_stock
import ./scenery
import ./sign_layout { Placed, Sign }
import ./report
import ./trim { Engine }
import ./yard { Yard }

pub const cross = Run { text: "✗", style: look.bad }

// `covered` has the cells that something will be put on top of. A sign or a spill that reaches in
// there is left out, so that no part of one can stick out.
pub fn draw(yard: Yard, engine: Engine = :idle, covered: [Span] = []) -> Frame {
  var frame = scenery.draw(yard)
  backdrop = cells_of(frame)
  rolling_stock.draw_waiting(edit frame, yard)
  signs = draw_cuts(edit frame, yard.cuts, forecast.arrivals(yard), covered)
  rolling_stock.draw_trim(edit frame, yard, engine)
  kept_clear = signs.map(each => each.widened()) + covered
  draw_spills(edit frame, yard.contacts, backdrop, kept_clear)
  frame
}

// Broken crates that are shown as one number, such as `*2`. One of a single digit begins at
// `column`, and a longer one may reach out to either side of that.
data Spill { line: Line, column: Int, crates: Int }

fn Spill.text(self) -> Text { "*{@crates}" }

fn Spill.reach(self) -> Int { @text().size - 2 }

// By a switch, the spills of different lines can be given the same space.
fn Spill.may_overlap(self, other: Spill, backdrop: [List<Char>]) -> Bool {
  (@column - other.column).abs() < 2 + @reach() + other.reach()
    and (@line == other.line or space_for(self, backdrop).overlaps(space_for(other, backdrop)))
}

// Cars often crash on the same spot after a trim, so spills that would cover each other are added
// up.
fn spills_from(contacts: [Contact], backdrop: [List<Char>]) -> List<Spill> {
  var spills = List<Spill>()
  for contact in contacts.filter(each => each.crates() > 0) {
    var spill = Spill {
      line: contact.line,
      column: contact.position / cell - 2,
      crates: contact.crates(),
    }

    while spills.find_where(other => other.may_overlap(spill, backdrop)) is some(at) {
      earlier = spills.remove(at)
      spill = Spill { ..earlier, crates: earlier.crates + spill.crates }
    }

    spills.push(spill)
  }

  spills
}

// These go on last, so that nothing can cover a part of one. A spill is left out while anything has
// been drawn in its space, or any of that is to be kept clear.
fn draw_spills(edit frame: Frame, contacts: [Contact], backdrop: [List<Char>], kept_clear: [Span]) {
  cells = cells_of(frame)
  for spill in spills_from(contacts, backdrop) {
    space = space_for(spill, backdrop)
    if space.is_blank_in(cells) and space.is_clear_of(kept_clear) {
      frame.put(space.column, space.row, spill.text(), look.bad)
    }
  }
}

// Crates stay beside the track where they fell, in the first space below it that's free of the
// backdrop's rails and labels.
fn space_for(spill: Spill, backdrop: [List<Char>]) -> Span {
  var row = row_at(spill.line, spill.column)
  loop {
    row += 1
    for column in spill.column - spill.reach()..=spill.column {
      space = Span { column, row, width: spill.text().size }
      if space.is_blank_in(backdrop) { return space }
    }
  }
}

// The cars go on last, so that the space before a cross can't hide one. Returns where the signs
// are.
fn draw_cuts(
  edit frame: Frame,
  cuts: [Cut],
  arrivals: [Arrival?],
  covered: [Span] = [],
) -> List<Span> {
  var signs_by_row = List.filled(rows, List<Sign>()), cars_by_row = List.filled(rows, List<Int>())
  for at, cut in cuts {
    for place in 0..cut.cars.size {
      (column, row) = car_cell(cut.line, cut.nose_of(place))
      cars_by_row[row].push(column)
      signs_by_row[row - 1].append(signs_above(cut, place, column, arrivals[at]))
    }
  }

  var spans = List<Span>()
  for row, in_row in signs_by_row {
    placed = sign_layout.arrange(in_row.sorted_by(sign => sign.car), cars_by_row[row])
    draw_signs(edit frame, row, placed.filter(each => span_of(each, row).is_clear_of(covered)))
    spans.append(placed.map(each => span_of(each, row)))
  }

  rolling_stock.draw_cuts(edit frame, cuts)
  spans
}

fn span_of(placed: Placed, row: Int) -> Span {
  Span { column: placed.column, row, width: placed.end() - placed.column }
}

// Above a cut goes how it's going to arrive, and above each misrouted car a cross.
fn signs_above(cut: Cut, place: Size, column: Int, arrival: Arrival?) -> List<Sign> {
  var above = List<Sign>(), end = column
  if place == 0 and not cut.is_home() {
    kind: sign_layout.Kind = if arrival is none { :stuck } else { :forecast }
    run = tag(arrival)
    end += run.text.char_count()
    above.push(Sign { kind, run, car: column, usual: column })
  }

  if report.fate(cut, cut.cars[place]) is :misrouted {
    above.push(Sign { kind: :cross, run: cross, car: column, usual: end + 1 })
  }

  above
}

fn draw_signs(edit frame: Frame, row: Int, placed: [Placed]) {
  for at, each in placed {
    // There may be a rail behind the space that sets a sign apart.
    if each.sign.kind is :cross or (at > 0 and placed[at - 1].end() + 1 == each.column) {
      frame.put(each.column - 1, row, " ", each.sign.run.style)
    }

    frame.put_row(each.column, row, [each.sign.run])
  }
}

pub fn tag(arrival: Arrival?) -> Run {
  expected = arrival else return Run { text: "stuck", style: look.warning }
  match expected {
    :short => Run { text: "short", style: look.warning }
    :close => Run { text: "close", style: look.warning }
    :gentle(speed) => Run { text: "{look.speed(speed)}✓", style: look.good }
    :hard(speed) => Run { text: "{look.speed(speed)}!", style: look.bad }
  }
}
