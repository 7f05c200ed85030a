// These tests run the real main on a fake terminal. Time is simulated, so waiting takes no time.
import sockets { FakeSignals }
import system { FakeEnv, FakeLog, FakeStdin, FakeStdout }
import unix { FakeTerminal }
import extra/tui
import ./shift { Shift }

with Env = FakeEnv.new(),
  Log = FakeLog.new(),
  Signals = FakeSignals.new(),
  Stdin = FakeStdin { input: [], stays_open: true },
  Stdout, Console = FakeStdout.new(),
  Terminal = FakeTerminal.new()

// The list of the next cars, as the terminal had it just before the first pause was drawn.
fn next_cars_at_pause() -> List<Text> {
  var screen = tui.Pane.new(80, 24, 0)
  _ = screen.push(Stdout.out.cut_bytes("Paused").0)
  screen.frame(0).text().lines()[13..17].map(row => "{row.trim()}")
}

test "q quits, and the terminal is put back" {
  // If the q were lost, the program would rightly keep running.
  run_as_written()
  Stdin.after(1s, "1")
  Stdin.after(2s, " q")
  expect main() == 0 and Terminal.mode is :normal
  expect Stdout.out.contains("Next over the hump")
}

test "with Caps Lock on, Q quits at the title, in a pause, at the list and in a small terminal" {
  run_as_written()
  (size, keys, shown) = each(
    ((80, 24), "", "GENTLY DOWN THE HUMP"),
    ((80, 24), "1 ", "Paused"),
    ((80, 24), "1", "End of the day shift"),
    ((60, 20), "", "Enlarge"),
  )
  (Terminal.columns, Terminal.rows) = size
  Stdin.after(1s, keys)
  Stdin.after(120s, "Q")

  // If the Q does nothing, this ends the program with another status.
  Stdin.after(121s, "\x03")
  expect main() == 0 and Stdout.out.contains(shown)
}

test "Ctrl-C isn't a success" {
  run_as_written()
  Stdin.after(1s, "\x03")
  expect main() == 130
}

test "the terminal is put back after SIGTERM" {
  run_as_written()  // If the signal were lost, the program would rightly keep running.
  Signals.after(1s, :term)
  _ = main()
  expect Terminal.mode is :normal and Signals.exit_signal == :term
}

test "it says so if there's no terminal" {
  Terminal.attached = false
  expect main() == 1 and Log.lines.any(line => line.contains("can't use the terminal"))
}

test "--seed decides the cars" {
  run_as_written()
  seed = each(1, 2)
  Env.arguments = ["--seed", "{seed}"]
  Stdin.after(1s, "1")
  Stdin.after(2s, " ")
  Stdin.after(3s, "q")
  expect main() == 0
  rows = next_cars_at_pause()
  for at, car in Shift.day.deal(u64(seed)).cars.first_items(4) {
    expect rows[at].contains("{car.weight.tons} t, {car.train.town}")
  }
}

test "the seed after the largest is 0" {
  run_as_written()
  Env.arguments = ["--seed", "18446744073709551615"]
  Stdin.after(1s, "1")
  Stdin.after(2s, " t1")  // These come at once, so this pause is never drawn.
  Stdin.after(3s, " ")
  Stdin.after(4s, "q")
  expect main() == 0
  expect next_cars_at_pause().map(row => "{row.cut(' ').0}") == ["[C≡]", "[D≡]", "[D-]", "[C=]"]
}

test "a seed that isn't a whole number from 0 up is refused" {
  Env.arguments = ["--seed", each("x", "-1", "18446744073709551616")]
  expect main() == 2
}
