test sound_loss {
  :kitchen, :kitchen, none                 => 0
  :kitchen, :parlour, none                 => 2
  :kitchen, :nursery, none                 => 4
  :kitchen, :parlour, some(:kitchen_hatch) => 4
  // The parlour is right above the laundry, but no stairs join them.
  :laundry, :parlour, none                 => 3
  // The telephone has two ways to the parlour, so one door can't muffle it.
  :study, :parlour, some(:study_door)      => 2
}

test steps_between {
  :hall, :parlour, none                 => 1
  :hall, :parlour, some(:hall_door)     => 3
  :cellar, :laundry, some(:cellar_door) => 5
}
