// Where the player is: at the title, in a shift, or reading its list.
import ./game { Game }
import ./shift { Shift }

pub data App {
  // Decides the cars of the shift that's being played, or else of the next one.
  seed: u64,
  // None at the title.
  game: Game? = none,
  is_paused: Bool = false,
}

pub fn App.start(edit self, shift: Shift) {
  @game = Game.new(shift, @seed)
  @is_paused = false
}

// Plays the same shift again, with the same cars.
pub fn App.retry(edit self) {
  if @game?.shift is some(shift) { @start(shift) }
}

// Goes back to the title. The next shift will have other cars.
pub fn App.leave_shift(edit self) {
  @game = none
  @seed = @seed +% 1
}
