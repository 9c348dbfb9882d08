// Who plays which side.
import ./household { Side }

// Which parts the player takes. The page takes the rest.
pub table Casting | title: Str {
  parrot          | "The parrot"
  housekeeper     | "The housekeeper"
  both            | "Both, with a friend"
  neither         | "Nobody, just watch"
}

pub table plays(who: Casting, side: Side) -> Bool {
  :both        | _            => true
  :parrot      | :parrot      => true
  :housekeeper | :housekeeper => true
  _            | _            => false
}

pub fn only(side: Side) -> Casting {
  if side == :parrot { :parrot } else { :housekeeper }
}
