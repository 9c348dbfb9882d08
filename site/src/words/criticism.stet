// The critic's words for his marks and his verdict.
import ../rules/household { Side }
import ../rules/review { Mark, Review }
import ./moves { move_name }
import ./names { clock_time }

pub table mark_title(mark: Mark) -> Str {
  :on_course  => "On course"
  :blunder(_) => "Blunder"
  :no_hope    => "No hope"
}

pub table side_title(side: Side) -> Str {
  :parrot      => "The parrot"
  :housekeeper => "Mrs Latch"
}

// `lead` is the side that the scene favours.
pub fn summing_up(review: Review, lead: Side) -> Text {
  at = review.turning_point() else return "Nobody blundered, and the scene favours the {lead.name}."
  notice = review.notices[at]
  whose = if notice.side() == :parrot { "the parrot's" } else { "Mrs Latch's" }
  time = clock_time(notice.house.rounds_left)
  "The turning point was {whose} blunder at {time}: {move_name(notice.choice)}."
}
