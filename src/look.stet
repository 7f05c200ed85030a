// The words, colors and keys that stand for things, so that every screen agrees on them. Nothing is
// told by color alone.
import extra/tui { Color, Run, Style }
import ./cut { Car, Speed, Weight, mph }
import ./layout { Junction, Track }

pub const plain = Style {}
pub const bold = Style { bold: true }
pub const faint = Style { dim: true }
pub const good = Style { color: :green, bold: true }
pub const warning = Style { color: :yellow, bold: true }
pub const bad = Style { color: :red, bold: true }

// Each hand has a column of keys, which are placed as the junctions are.
pub table switch_key(junction: Junction) -> Char {
  :upper => 'w'
  :first => 's'
  :lower => 'x'
}

pub table brake_key(junction: Junction) -> Char {
  :upper => 'u'
  :first => 'j'
  :lower => 'm'
}

pub table route_key(track: Track) -> Char {
  :a => '1'
  :b => '2'
  :c => '3'
  :d => '4'
}

pub table trim_key(track: Track) -> Char {
  :a => 'a'
  :b => 'b'
  :c => 'c'
  :d => 'd'
}

table color_of(track: Track) -> Color {
  :a => :numbered(208)
  :b => :numbered(39)
  :c => :numbered(177)
  :d => :numbered(43)
}

pub fn ink(track: Track) -> Style { Style { color: color_of(track), bold: true } }

pub fn paint(track: Track) -> Style { Style { ..ink(track), reverse: true } }

pub table load(weight: Weight) -> Str {
  :light  => "-"
  :medium => "="
  :heavy  => "≡"
}

pub fn car(shown: Car) -> Run {
  Run { text: "[{shown.train.letter}{load(shown.weight)}]", style: paint(shown.train) }
}

// Stands at both ends of a car that the trim engine will pull.
pub const pull_arrow = "«"

pub fn car_to_pull(shown: Car) -> Run {
  Run { ..car(shown), text: "{pull_arrow}{shown.train.letter}{load(shown.weight)}{pull_arrow}" }
}

// In miles an hour. It's rounded up, so a speed that breaks a crate never reads as 4.0.
pub fn speed(shown: Speed) -> Text {
  tenths = shown.ceil_div(mph / 10)
  "{tenths / 10}.{tenths % 10}"
}

expect [0, 4000, 4001, 12_300].map(each => speed(each)) == ["0.0", "4.0", "4.1", "12.3"]
