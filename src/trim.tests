// The trim engine and the last call, as the player meets them. game.tests has the finer rules.
import ./cut { tick }
import ./desk { Desk, Screen }
import ./layout { Switches }

// Sends the first car to Cedar, and strands it with this many taps of the lower brake. They begin
// 12.5 seconds into the shift, and this stops at 15.
fn Desk.with_first_car_stranded(taps: Size) -> Desk {
  var desk = Desk.playing(:day, 7)
  desk.press("3")
  desk.wait(12_500ms)
  desk.tap("m", taps)
  desk.wait(2500ms - 250ms * taps)
  desk
}

// The radio comes to say this, within half a second of this long from now.
fn Desk.expect_news_after(edit self, time: Duration, line: Str) {
  @wait(time - 500ms)
  expect not @radio().has(line)
  @wait(1s)
  expect @radio().has(line)
}

test "each track's letter calls the trim engine, and the radio says why it won't come" {
  (key, town) = each(("a", "Alder"), ("b", "Birch"), ("c", "Cedar"), ("d", "Dover"))
  var desk = Desk.playing(:day, 1)
  before = desk.yard()
  desk.press(key)
  expect desk.screen().contains("{town} doesn't need trimming.")
  desk.wait(tick)
  expect desk.yard().pushed_to > before.pushed_to
}

test "a capital calls the trim engine, and what it pulls leaves the count of cars" {
  var desk = Desk.playing(:day, 3)
  desk.wait_for("Cars 2/12")
  desk.wait(1s)
  desk.press("Ab")
  expect desk.screen().contains("The hump has stopped for a trim on Alder.")
  expect desk.screen().contains("The trim engine is already called or working.")
  desk.wait_for("The trim engine pulled 2 cars back on Alder.")
  expect desk.screen().contains("Cars 0/12   Trains 0/4   Misrouted 0   Crates broken 5")
}

test "the screen follows the trim engine from its call until it has gone" {
  var desk = Desk.playing(:day, 3)
  desk.wait_for("Cars 2/12")
  desk.wait(1s)
  expect desk.screen().lines()[1].words().list().join(" ") == "Trims left 3 a trim"

  desk.press("a")
  expect desk.screen().contains("Trims left 3   Trim engine called to Alder, to pull « cars")
  expect desk.screen().contains("a TRIM") and desk.screen().contains("«D-«")
  expect not desk.screen().contains("▟TRIM▙")

  desk.wait_for("Trim engine working on Alder")
  expect desk.screen().contains("━▟TRIM▙«B=««D-«1 Alder")
  desk.wait(3s)
  expect desk.screen().lines()[1].trim() == "Trims left 2"
  expect not desk.screen().contains("TRIM") and not desk.screen().contains("«")
}

test "a trim that only shoves a car home says nothing of pulling" {
  var desk = Desk.with_first_car_stranded(taps: 6)
  desk.press("1")
  desk.wait(15s)
  desk.press("c")
  expect desk.screen().lines()[1].contains("Trim engine called to Cedar")
  expect not desk.screen().contains("pull")
  desk.expect_news_after(12_500ms, "The trim engine shoved 1 car home on Cedar.")
  expect desk.screen().contains("Trims left 2")
}

test "the radio says that no trim was used, if another car pushes the stranded one home" {
  var desk = Desk.with_first_car_stranded(taps: 5)
  desk.press("1")
  desk.wait(19s)
  desk.press("3")
  desk.wait(3s)
  desk.press("c")
  desk.expect_news_after(15s, "Cedar no longer needs trimming, so no trim was used.")
  expect desk.yard().cuts.any(cut => cut.is_home() and cut.cars.map(car => car.number) == [1, 5])
  expect desk.screen().contains("Trims left 3")
}

test "one trim can shove some cars and pull others, and leaves their broken crates where they fell" {
  var desk = Desk.with_first_car_stranded(taps: 8)
  desk.wait(15s)
  desk.press("c")
  desk.expect_news_after(16s, "The trim engine shoved 2 cars home and pulled 2 cars back on Cedar.")
  rows = desk.screen().lines().map(row => "{row}")
  expect rows[0].contains("Cars 2/12") and rows[0].contains("Crates broken 13")
  expect rows[11].contains("3 Cedar") and rows[12].contains("*4") and rows[12].contains("*9")
}

test "once no trims are left, a track doesn't show its key, and the radio says why" {
  var desk = Desk.playing(:day, 3)
  for left in reverse 0..3 {
    desk.wait_for("a trim")
    desk.wait(1s)
    desk.press("a")
    desk.wait_for("Trims left {left}")
  }

  while not desk.yard().cuts.any(cut => cut.line == :a and cut.cars.any(car => car.train != :a)) {
    desk.wait(tick)
  }

  expect not desk.screen().contains("a trim")
  desk.press("a")
  expect desk.radio().has("No trims are left.")
}

test "the same cars can be pulled three times, and then there's no last call" {
  var desk = Desk.playing(:day, 3)
  fresh = desk.game()
  for trims in 0..3 {
    desk.skip_to_the_end()
    expect desk.yard().cuts
        .map(cut => cut.cars.map(car => "{car.train.letter}{car.number}").join(" "))
      == ["D1 B2 A3 A4 B5 B6 D7 D8 A9 C10 C11 C12"]
    expect desk.screen()
      .contains("12/12   Trains 0/4   Misrouted 9   Crates broken {53 * (trims + 1)}")
    expect desk.screen()
      .contains("Trims left {3 - trims}   Last call for a trim: the shift ends in 10 s")

    desk.wait(2s)
    desk.press("a")
    desk.wait(3s)
    expect desk.yard().cuts.is_empty()
    expect desk.screen()
      .contains(" 0/12   Trains 0/4   Misrouted 0   Crates broken {53 * (trims + 1)}")
  }

  desk.skip_to_the_end()
  list = desk.screen()
  expect list.contains("0 of 4     Trims used: 3     Cars pulled: 36")
  expect list.contains("Cars misrouted: 9") and list.contains("Crates broken: 212")
  for number in 1..=12 { expect list.count("#{number}: ") == 1 }

  desk.press("r")
  expect desk.game() == fresh
  expect desk.screen().contains("Trims left 3") and desk.screen().contains("Crates broken 0")
}

test "a last call counts down ten seconds, which a refused call doesn't put off, and Enter cuts short" {
  var desk = Desk.with_last_car_stranded()
  var refused = copy desk, hurried = copy desk
  expect desk.screen().contains("Last call for a trim: the shift ends in 10 s")
  expect desk.screen().lines()[23].contains("end the shift")
  list = desk.list_after(10s)
  expect list.contains("3 of 4") and list.contains("Cars stranded: 1") and list.contains("#12 C")

  refused.wait(4s)
  refused.press("a")
  expect refused.screen().contains("Alder doesn't need") and refused.screen().contains("in 6 s")
  expect refused.list_after(6s) == list

  hurried.press("\r")
  expect hurried.screen() == list
}

test "a call in the countdown saves the shift, three seconds later" {
  var desk = Desk.with_last_car_stranded()
  desk.wait(each(0s, 9950ms))
  desk.press("c\r")
  expect not desk.screen().contains("Last call")
  list = desk.list_after(3s)
  expect list.contains("4 of 4     Trims used: 1     Cars pulled: 0")
  expect list.contains("Cars stranded: 0") and list.contains("thanks to the trim engine")
}

test "whatever stops the clock stops the countdown and the engine" {
  start = Desk.with_last_car_stranded()
  for (key, time) in [("", 10s), ("c", 3s)] {
    var paused = copy start
    paused.press(key)
    paused.wait(1s)
    var shrunk = copy paused

    paused.press(" \rc")
    paused.wait(60s)
    paused.press(" ")
    _ = paused.list_after(time - 1s)

    shrunk.session.resize((79, 24))
    shrunk.press("\rc")
    shrunk.wait(60s)
    shrunk.session.resize((80, 24))
    _ = shrunk.screen()
    _ = shrunk.list_after(time - 1s)
  }
}

test "there's no last call if no track needs a trim" {
  var desk = Desk.before_last_car()
  while not desk.yard().is_over() { desk.play_carefully(ticks: 1) }
  expect desk.screen().contains("A faultless shift.")
}

test "Enter does nothing outside a last call" {
  screen = each(Screen.all)
  var desk = Desk.showing(screen)
  before = desk.app
  desk.press("\r")
  expect (desk.app == before) == (screen != :last_call)
}

test "a yard that has backed up to the hump gets a last call, and a trim sets it going again" {
  var desk = Desk.playing(:night, 1)
  desk.skip_to_the_end()
  expect desk.screen().contains("Last call") and desk.screen().contains("Cars 16/24")

  var ignored = copy desk
  expect ignored.list_after(10s)
    .contains("The yard backed up to the hump, with 8 cars still to go.")

  desk.press("a")
  desk.wait(3s)
  desk.press("sw")
  expect desk.yard().switches == Switches { first: :down, upper: :down }
  desk.wait(5s)
  expect desk.yard().cuts.last()?.cars == [desk.yard().cars[16]]
}
