// Draws the yard from above, with the hump in profile.
import extra/tui { Frame }
import ./cut { Cut }
import ./forecast
import ./grid { Span }
import ./rolling_stock
import ./scenery
import ./signs { PlacedSign }
import ./spills
import ./trim { Engine }
import ./yard { Yard }

// `covered` has the cells that something will be put on top of. A sign or a spill that reaches in
// there is left out, so that no part of one can stick out.
pub fn draw(yard: Yard, engine: Engine = :idle, covered: [Span] = []) -> Frame {
  var frame = scenery.draw(yard)
  above = signs.arrange(yard.cuts, forecast.arrivals(yard))
  placed = spills.arrange(yard.contacts, frame, above.map(each => each.span))
  rolling_stock.draw_waiting(edit frame, yard)
  draw_cuts(edit frame, yard.cuts, above.filter(each => each.span.is_clear_of(covered)))
  rolling_stock.draw_trim(edit frame, yard, engine)
  spills.draw(edit frame, placed.filter(spill => spill.span.is_clear_of(covered)))
  frame
}

// On a slope, the space before a cross can fall on a car, so the cars go over their signs.
pub fn draw_cuts(edit frame: Frame, cuts: [Cut], above: [PlacedSign]) {
  signs.draw(edit frame, above)
  rolling_stock.draw_cuts(edit frame, cuts)
}
