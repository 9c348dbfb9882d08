// The programme. Each scene is written for one side, which can always win it by playing well.
import ./house { Room }
import ./household { Household, Side }
import ./walker { Trust, Walker }

// In rounds. A flawless opponent and the prompter have to see this far.
pub const longest_scene = 6

pub table Scene | title: Str              | lead: Side {
  wrong_number  | "A Wrong Number"        | :parrot
  watched_pot   | "A Watched Pot"         | :housekeeper
  vicar         | "Waiting for the Vicar" | :parrot
  full_house    | "A Full House"          | :housekeeper
  once_bitten   | "Once Bitten"           | :parrot
  last_biscuit  | "The Last Biscuit"      | :housekeeper
}

pub table blurb(scene: Scene) -> Str {
  :wrong_number => "Only the Colonel is guarding the tin, and Mrs Latch has breath for one call."
  :watched_pot  => "Everyone is longing for tea. Save your one call for when no door will do."
  :vicar        => "The Colonel is hovering in the hall, and Aunt Maud will believe anything."
  :full_house   => "There are three people in the parlour. How hard can it be to keep one?"
  :once_bitten  => "Aunt Maud has sworn off the telephone, so she'll need some other excuse."
  :last_biscuit => "The tin has been left with Tilly, who never stays anywhere for long."
}

// What's on the stage. `scene` is none if it was improvised.
pub data Production { title: Text, blurb: Text, lead: Side, opening: Household, scene: Scene? }

// No scene is over before it has begun, and Mrs Latch always has one call or two.
pub spec fn is_fit_to_open(house: Household) -> Bool {
  house.winner() is none and house.rounds_left <= longest_scene and 1 <= house.calls_left <= 2
}

pub fn Scene.production(self) -> Production {
  // The page plays this opening, and pays the prize to this scene's lead.
  claim result.opening == @opening() and is_fit_to_open(result.opening)
  claim result.lead == @lead and result.scene == self

  Production { title: @title, blurb: blurb(self), lead: @lead, opening: @opening(), scene: self }
}

pub fn Scene.opening(self) -> Household {
  claim is_fit_to_open(result)

  match self {
    :wrong_number => Household {
      walkers: [
        Walker(:parlour, [2, 2, 3]),
        Walker(:landing, [2, 2, 2]),
        Walker(:nursery, [3, 3, 3]),
        dog(:parlour, 2),
      ],
      calls_left: 1,
      rounds_left: 4,
    }
    :watched_pot => Household {
      walkers: [
        Walker(:parlour, [2, 3, 1]),
        Walker(:parlour, [2, 2, 0]),
        Walker(:parlour, [3, 2, 2]),
        dog(:hall, 3),
      ],
      calls_left: 1,
      rounds_left: 4,
    }
    :vicar => Household {
      walkers: [
        Walker(:hall, [2, 2, 1]),
        Walker(:parlour, [3, 3, 3]),
        Walker(:parlour, [1, 3, 1]),
        dog(:parlour, 1),
      ],
      calls_left: 1,
      rounds_left: 5,
    }
    :full_house => Household {
      walkers: [
        Walker(:parlour, [2, 3, 2]),
        Walker(:parlour, [2, 1, 1]),
        Walker(:parlour, [2, 1, 1]),
        dog(:parlour, 1),
      ],
      calls_left: 2,
      rounds_left: 5,
    }
    :once_bitten => Household {
      walkers: [
        Walker(:parlour, [2, 3, 3]),
        Walker(:parlour, [1, 3, 0]),
        Walker(:parlour, [1, 2, 2]),
        dog(:parlour, 1),
      ],
      calls_left: 2,
      rounds_left: 6,
    }
    :last_biscuit => Household {
      walkers: [
        Walker(:hall, [3, 2, 2]),
        Walker(:kitchen, [1, 2, 3]),
        Walker(:parlour, [1, 1, 3]),
        dog(:parlour, 2),
      ],
      calls_left: 2,
      rounds_left: 6,
    }
  }
}

// The dog has never cared for anything but the doorbell.
fn dog(room: Room, trust: Trust) -> Walker { Walker(room, [trust, 0, 0]) }
