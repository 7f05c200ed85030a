// The yard from above, with the hump in profile. This puts the layers of that picture together.
import extra/tui { Frame }
import ./cut { Cut }
import ./forecast
import ./rolling_stock
import ./scenery
import ./signs { PlacedSign }
import ./spills { PlacedSpill }
import ./trim { Engine }
import ./yard { Yard }

// A picture that has been laid out. A sign or a spill can still be taken out before it's drawn,
// which moves nothing else.
pub type Picture {
  yard: read Yard,
  engine: Engine,
  scenery: Frame,
  pub signs: List<PlacedSign>,
  pub spills: List<PlacedSpill>,
}

pub fn Picture.new(yard: Yard, engine: Engine) -> Picture {
  bare = scenery.draw(yard)
  above = signs.arrange(yard.cuts, forecast.arrivals(yard))
  fallen = spills.arrange(yard.contacts, bare, above.map(each => each.span))
  Picture { yard, engine, scenery: bare, signs: above, spills: fallen }
}

// The spills go on last, since they give way to all the rest.
pub fn Picture.draw(take self) -> Frame {
  var frame = take @scenery
  rolling_stock.draw_waiting(edit frame, @yard)
  draw_cuts(edit frame, @yard.cuts, @signs)
  rolling_stock.draw_trim(edit frame, @yard, @engine)
  spills.draw(edit frame, @spills)
  frame
}

// On a slope, the space before a cross can fall on a car, so the cars go over their signs.
pub fn draw_cuts(edit frame: Frame, cuts: [Cut], above: [PlacedSign]) {
  signs.draw(edit frame, above)
  rolling_stock.draw_cuts(edit frame, cuts)
}
