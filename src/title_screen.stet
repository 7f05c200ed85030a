// The first screen, which teaches the game and lists the shifts.
import extra/term_ui as ui
import extra/tui { Run }
import ./contact { walking_pace }
import ./cut { Car, Weight, mph, tick }
import ./layout { Junction, Track }
import ./look
import ./shift { Shift }
import ./signs
import ./trim

pub fn show() {
  ui.column(height: :fill, gap: 1, padding: (3, 0), () => {
    ui.column(() => {
      ui.styled_text([Run { text: "GENTLY DOWN THE HUMP   ", style: look.bold }] + sample_train())
      ui.text(
        "Freight cars are pushed over the hump, and roll free. Send each to the "
          + "train with its letter, and slow it so that it couples at no more than "
          + "a walking pace, which is {walking_pace / mph} mph."
      )
    })

    ui.column(() => {
      control(
        Track.all.map(track => look.route_key(track)),
        "in a shift, set the route to Alder, Birch, Cedar or Dover",
      )
      control(
        Junction.all.map(junction => look.switch_key(junction)),
        "flip a switch, unless a car is on it",
      )
      control(
        Junction.all.map(junction => look.brake_key(junction)),
        "squeeze a brake for a moment: tap, again and again if need be",
      )
      control(
        Track.all.map(track => look.trim_key(track)),
        "call the trim engine to that track, up to {trim.trims_per_shift} times a shift",
      )
      legend(
        Run { text: "Enter", style: look.warning },
        "end the shift during the last call for a trim",
      )
    })

    ui.column(() => {
      ui.label("The tag above a car says how it will arrive, if you brake it no more:")
      legend(signs.tag(:hard(7200)), "too fast, and crates will break")
      legend(signs.tag(:gentle(3100)), "just right, so leave it be")
      legend(signs.tag(:short), "too slow to reach its train")
      legend(signs.tag(:close), "too close to the car ahead for a switch to move between them")
      legend(signs.tag(none), "stranded: the trim engine can shove it home")
      legend(signs.cross, "misrouted: a trim pulls it, and all behind it, back to the hump")
      ui.label("Heavy cars ≡ need more braking than light ones -, and tracks fill up.")
    })

    ui.column(() => {
      for shift in Shift.all { shift_line(shift) }
    })
  })
}

pub table shift_key(shift: Shift) -> Char {
  :day     => '1'
  :evening => '2'
  :night   => '3'
}

fn sample_train() -> List<Run> {
  var runs = List<Run>()
  for at, train in Track.all {
    runs.push(Run { text: "──", style: look.faint })
    runs.push(look.car(Car { number: at + 1, train, weight: Weight.all[at % Weight.all.size] }))
  }

  runs + [Run { text: "──", style: look.faint }]
}

fn control(keys: [Char], meaning: Str) {
  legend(Run { text: keys.map(key => "{key}").join(" "), style: look.warning }, meaning)
}

fn shift_line(shift: Shift) {
  pace = "{shift.car_count()} cars, {(tick * shift.headway).seconds()} seconds apart"
  legend(Run { text: "{shift_key(shift)}", style: look.warning }, "{shift.title} shift: {pace}")
}

fn legend(symbol: Run, meaning: Str) {
  ui.styled_text([Run { ..symbol, text: "  " + symbol.text.pad_end(8) }, Run { text: meaning }])
}
