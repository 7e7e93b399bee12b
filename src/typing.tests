// Gets a bargain or a day to the point that a test is about.
import ./playable { Playable }

pub fn after<T: Playable>(take played: T, lines: [Str]) -> T {
  for line in lines { _ = played.respond(line) }
  played
}

// These are for stall 1, alone or at the start of day 1. She opens at $80 for the trunk.

// A is then $136 for trunk + portrait, tonight, cash, and B is $160 with the teapot too.
pub const to_first_counter: List<Str> = ["75 with portrait tonight"]

// A has come down to $125, and there's no B.
pub const to_second_counter = to_first_counter + ["90"]

// A has the clock too, so there are three other sets of terms to go back to.
pub const to_clock_counter = to_second_counter + ["96 with clock"]

// Her last word is $107, for the same terms as her first counteroffer.
pub const to_call_back = to_second_counter + ["walk"]

// This is for stall 23. A is then $159 for the desk, paid later, and B is $120 for it in cash.
pub const to_cash_suggestion: List<Str> = ["75 later", "85"]
