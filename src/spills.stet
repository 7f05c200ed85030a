// A *spill* shows how many crates broke at one spot of the picture, as in `*2`.
import extra/tui { Frame }
import ./contact { Contact }
import ./grid { Span, cells_of, row_at }
import ./layout { Line, cell }
import ./look

// A spill of one digit begins at `column`, and a longer one may reach out to either side of that.
data Spill { line: Line, column: Int, crates: Int }

pub data PlacedSpill { text: Text, span: Span }

// `scenery` has to be a picture with nothing else on it, so that a spill doesn't move as cars pass.
// One that a sign would cover or touch is left out.
pub fn arrange(contacts: [Contact], scenery: Frame, signs: [Span]) -> List<PlacedSpill> {
  backdrop = cells_of(scenery)
  spills_from(contacts, backdrop)
    .map(spill => PlacedSpill { text: spill.text(), span: space_for(spill, backdrop) })
    .filter(spill => spill.span.widened().is_clear_of(signs))
}

// A spill is left out if anything, such as a car, has been drawn in its space.
pub fn draw(edit frame: Frame, spills: [PlacedSpill]) {
  cells = cells_of(frame)
  for spill in spills {
    if spill.span.is_blank_in(cells) {
      frame.put(spill.span.column, spill.span.row, spill.text, look.bad)
    }
  }
}

fn Spill.text(self) -> Text { "*{@crates}" }

fn Spill.reach(self) -> Int { @text().size - 2 }

// By a switch, the spills of different lines can be given the same space.
fn Spill.may_overlap(self, other: Spill, backdrop: [List<Char>]) -> Bool {
  (@column - other.column).abs() < 2 + @reach() + other.reach()
    and (@line == other.line or space_for(self, backdrop).overlaps(space_for(other, backdrop)))
}

// Cars often crash on the same spot after a trim, so spills that would cover each other are added
// up.
fn spills_from(contacts: [Contact], backdrop: [List<Char>]) -> List<Spill> {
  var spills = List<Spill>()
  for contact in contacts.filter(each => each.crates() > 0) {
    var spill = Spill {
      line: contact.line,
      column: contact.position / cell - 2,
      crates: contact.crates(),
    }

    while spills.find_where(other => other.may_overlap(spill, backdrop)) is some(at) {
      earlier = spills.remove(at)
      spill = Spill { ..earlier, crates: earlier.crates + spill.crates }
    }

    spills.push(spill)
  }

  spills
}

// Crates stay beside the track where they fell, in the first space below it that's free of the
// backdrop's rails and labels.
//
// The loop ends at the bottom row, if not before. That's below every rail, and is empty to the left
// of the engines. No crash is beyond an engine, and the first space that's tried in a row ends
// where the crash was.
fn space_for(spill: Spill, backdrop: [List<Char>]) -> Span {
  var row = row_at(spill.line, spill.column)
  loop {
    row += 1
    for column in spill.column - spill.reach()..=spill.column {
      space = Span { column, row, width: spill.text().size }
      if space.is_blank_in(backdrop) { return space }
    }
  }
}
