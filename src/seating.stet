// Who sits where, and whom the conductor's gaze takes in.

// A line of sight from the podium. They fan out across the stage from left to right.
pub type Line = Int where 0 <= it <= 12

// Where the conductor is looking. The gaze is two lines wide: this line and the next.
pub type Aim = Int where 0 <= it <= 11

// Two aims take in the middle line, and this is the left one. Every concert opens with it.
pub const straight_ahead: Aim = 5

// Each row ducks to a rhythm of a different length, so that two players on one line don't stay in
// step.
pub table Row | beats_up: Int | beats_down: Int {
  front       | 3             | 3
  middle      | 4             | 3
  back        | 5             | 4
}

pub table Instrument | title: Str | row: Row | line: Line {
  triangle           | "Triangle" | :back    | 1
  horn               | "Horn"     | :back    | 3
  trumpet            | "Trumpet"  | :back    | 5
  trombone           | "Trombone" | :back    | 7
  tuba               | "Tuba"     | :back    | 9
  cymbals            | "Cymbals"  | :back    | 11
  celesta            | "Celesta"  | :middle  | 0
  piccolo            | "Piccolo"  | :middle  | 2
  flute              | "Flute"    | :middle  | 4
  oboe               | "Oboe"     | :middle  | 6
  clarinet           | "Clarinet" | :middle  | 8
  bassoon            | "Bassoon"  | :middle  | 10
  gong               | "Gong"     | :middle  | 12
  harp               | "Harp"     | :front   | 0
  violin             | "Violin"   | :front   | 3
  viola              | "Viola"    | :front   | 6
  cello              | "Cello"    | :front   | 9
  bass               | "Bass"     | :front   | 12
}

// Nobody shields anybody: the gaze goes through every row.
pub fn is_in_gaze(line: Line, aim: Aim) -> Bool {
  claim result == (line == aim or line == aim + 1)

  0 <= line - aim <= 1
}

pub type Direction = left | right

// Moves the gaze by one line. It stops at the edge of the stage.
pub fn swept(aim: Aim, direction: Direction) -> Aim {
  match direction {
    :left => Aim.of(aim - 1) else aim
    :right => Aim.of(aim + 1) else aim
  }
}

// Returns every aim that takes in this line.
pub fn aims_at(line: Line) -> List<Aim> { [line - 1, line].filter_map(aim => Aim.of(aim)) }
