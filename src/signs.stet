// A *sign* stands above a car. It's a tag, which says how the car will arrive, or the cross of one
// that's misrouted. sign_layout.stet finds room for those that share a row.
import extra/tui { Frame, Run }
import ./cut { Cut }
import ./forecast { Arrival }
import ./grid { Span, car_cell, rows }
import ./look
import ./report
import ./sign_layout { Sign }

pub const cross = Run { text: "✗", style: look.bad }

pub fn tag(arrival: Arrival?) -> Run {
  expected = arrival else return Run { text: "stuck", style: look.warning }
  match expected {
    :short => Run { text: "short", style: look.warning }
    :close => Run { text: "close", style: look.warning }
    :gentle(speed) => Run { text: "{look.speed(speed)}✓", style: look.good }
    :hard(speed) => Run { text: "{look.speed(speed)}!", style: look.bad }
  }
}

pub data PlacedSign { sign: Sign, span: Span }

// Returns the signs that there's room for, row by row and from left to right. There's an arrival
// for each cut.
pub fn arrange(cuts: [Cut], arrivals: [Arrival?]) -> List<PlacedSign> {
  var signs_by_row = List.filled(rows, List<Sign>()), cars_by_row = List.filled(rows, List<Int>())
  for at, cut in cuts {
    for place in 0..cut.cars.size {
      (column, row) = car_cell(cut.line, cut.nose_of(place))
      cars_by_row[row].push(column)
      signs_by_row[row - 1].append(signs_above(cut, place, column, arrivals[at]))
    }
  }

  var placed = List<PlacedSign>()
  for row, in_row in signs_by_row {
    for each in sign_layout.arrange(in_row.sorted_by(sign => sign.car), cars_by_row[row]) {
      span = Span { column: each.column, row, width: each.end() - each.column }
      placed.push(PlacedSign { sign: each.sign, span })
    }
  }

  placed
}

// Above a cut goes how it's going to arrive, and above each misrouted car a cross.
fn signs_above(cut: Cut, place: Size, column: Int, arrival: Arrival?) -> List<Sign> {
  var above = List<Sign>(), end = column
  if place == 0 and not cut.is_home() {
    kind: sign_layout.Kind = if arrival is none { :stuck } else { :forecast }
    run = tag(arrival)
    end += run.text.char_count()
    above.push(Sign { kind, run, car: column, usual: column })
  }

  if report.fate(cut, cut.cars[place]) is :misrouted {
    above.push(Sign { kind: :cross, run: cross, car: column, usual: end + 1 })
  }

  above
}

pub fn draw(edit frame: Frame, placed: [PlacedSign]) {
  for at, each in placed {
    // There may be a rail behind the space that sets a sign apart.
    is_one_space_on = at > 0 and placed[at - 1].span.widened().overlaps(each.span.widened())
    if each.sign.kind is :cross or is_one_space_on {
      frame.put(each.span.column - 1, each.span.row, " ", each.sign.run.style)
    }

    frame.put_row(each.span.column, each.span.row, [each.sign.run])
  }
}
