// What the tests of the sheet's reader share.
import ./mistake { Problem }
import ./sheet { read }

// A sheet up to its first workshop's name, and the same sheet with that workshop's wishes.
pub const start = "positions: a, b\nworkshop: Lan\n"
pub const whole = "{start}needs: 1\nprefers: a\n"

pub fn mistake_in(text: Str) -> (Int, Problem)? {
  _ = read(text) catch mistake { return (mistake.line, mistake.problem) }
  none
}

// The line that the sheet is refused at, if it is.
pub fn line_refused(text: Str) -> Int? { mistake_in(text).map(((line, _)) => line) }
