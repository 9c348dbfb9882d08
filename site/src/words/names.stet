// What people and things are called.
import ../rules/cast { Resident }

const minutes_per_round = 5

pub table name(who: Resident) -> Str {
  :colonel => "Colonel Bourbon"
  :aunt    => "Aunt Maud"
  :tilly   => "Tilly"
  :dog     => "Garibaldi"
}

pub table short_name(who: Resident) -> Str {
  :colonel => "Colonel"
  :aunt    => "Maud"
  :tilly   => "Tilly"
  :dog     => "Garibaldi"
}

// Tea is at four.
pub fn clock_time(rounds_left: Int) -> Text {
  minutes = 4 * 60 - rounds_left * minutes_per_round
  "{minutes / 60}:{(minutes % 60).zero_pad(2)}"
}
