test "an improvised scene can be won by the side that asked for it, and not in three rounds" {
  set_time_limit(2m)
  lead = each(Side.parrot, :housekeeper)
  opening = made_up_scene(lead, u32(each(0..8))).opening
  expect opening.winner() is none and rightful_winner(opening) == lead
  expect rightful_winner(opening.with_tea_in(3)) == :housekeeper
}
