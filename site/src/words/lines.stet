// The dialogue. What people say follows from how much they still trust a trick.
import ../rules/cast { Resident, Trick }
import ../rules/household { Side }
import ../rules/scenes { longest_scene }

pub table setting_off(who: Resident, trick: Trick, trust: Int) -> Str {
  :colonel | :doorbell  | 1 => "If that's nobody, I shall thrash him!"
  :colonel | :doorbell  | 2 => "Visitors! Repel them!"
  :colonel | :doorbell  | _ => "Halt! Who goes there?"
  :colonel | :kettle    | 1 => "One last push for tea!"
  :colonel | :kettle    | 2 => "Tea, by thunder!"
  :colonel | :kettle    | _ => "The whistle! Over the top!"
  :colonel | :telephone | 1 => "This had better be the King."
  :colonel | :telephone | 2 => "That'll be the War Office!"
  :colonel | :telephone | _ => "They want me back. I knew it!"
  :aunt    | :doorbell  | 1 => "I shall give the vicar one more chance."
  :aunt    | :doorbell  | _ => "The vicar! Is my hair straight?"
  :aunt    | :kettle    | 1 => "One lives in hope."
  :aunt    | :kettle    | _ => "Nobody else warms the pot."
  :aunt    | :telephone | 1 => "I shall be extremely short with them."
  :aunt    | :telephone | _ => "Somebody has died. How thrilling!"
  :tilly   | :doorbell  | 1 => "It might still be a pony."
  :tilly   | :doorbell  | _ => "My pony's come!"
  :tilly   | :kettle    | 1 => "It's cocoa or I scream."
  :tilly   | :kettle    | _ => "Cocoa! Out of my way!"
  :tilly   | :telephone | 1 => "I'm going to say a rude word to it."
  :tilly   | :telephone | _ => "I'll get it! I'll get it!"
  :dog     | _          | 1 => "Woof. (On principle.)"
  :dog     | _          | _ => "Woof! Woof! Woof!"
}

// `trust` is what's left after the discovery.
pub table finding_out(who: Resident, trick: Trick, trust: Int) -> Str {
  :colonel | :doorbell  | 0 => "That door may ring till doomsday."
  :colonel | :doorbell  | 1 => "Show yourself, blast you!"
  :colonel | :doorbell  | _ => "Nobody! The cowards have fled."
  :colonel | :kettle    | 0 => "From now on, whisky."
  :colonel | :kettle    | 1 => "We had hotter water at Mafeking."
  :colonel | :kettle    | _ => "Stone cold. Sabotage!"
  :colonel | :telephone | 0 => "The Empire can manage without me."
  :colonel | :telephone | 1 => "No, I do not want a cracker!"
  :colonel | :telephone | _ => "Who is a pretty boy, sir?"
  :aunt    | :doorbell  | 0 => "That settles it. I'm turning Methodist."
  :aunt    | :doorbell  | 1 => "He does move in mysterious ways."
  :aunt    | :doorbell  | _ => "Jilted. On a Tuesday."
  :aunt    | :kettle    | 0 => "I shall never trust steam again."
  :aunt    | :kettle    | 1 => "And I had brought my own cup."
  :aunt    | :kettle    | _ => "It isn't even lit!"
  :aunt    | :telephone | 0 => "In future they may write."
  :aunt    | :telephone | 1 => "Somebody is breathing. Through a beak."
  :aunt    | :telephone | _ => "Only the line is dead. Pity."
  :tilly   | :doorbell  | 0 => "There never was a pony, was there?"
  :tilly   | :doorbell  | 1 => "Perhaps it bolted."
  :tilly   | :doorbell  | _ => "Not even a small pony."
  :tilly   | :kettle    | 0 => "I'm too old to believe in kettles."
  :tilly   | :kettle    | 1 => "I'm telling on you, kettle."
  :tilly   | :kettle    | _ => "That kettle told a fib!"
  :tilly   | :telephone | 0 => "Telephones are for babies."
  :tilly   | :telephone | 1 => "It hung up on me!"
  :tilly   | :telephone | _ => "Hello? Are you a ghost?"
  :dog     | _          | 0 => "Hrmph. (There is no postman.)"
  :dog     | _          | _ => "Woof? (Not one ankle.)"
}

pub table scoffing(who: Resident) -> [Str; 2] {
  :colonel => ["Enemy propaganda.", "Hah! An obvious feint."]
  :aunt    => ["I am not at home to that noise.", "How very unconvincing."]
  :tilly   => ["That's just the parrot.", "Shan't."]
  :dog     => ["(Yawns.)", "(Lifts one ear, and drops it.)"]
}

pub table pressing_on(who: Resident) -> [Str; 2] {
  :colonel => ["Onward!", "Left, right, left…"]
  :aunt    => ["I am coming as fast as is decent.", "This house gets longer every year."]
  :tilly   => ["Nearly there!", "Wait for me!"]
  :dog     => ["Woof!", "Arf!"]
}

pub table drifting(who: Resident) -> [Str; 2] {
  :tilly => ["This is boring.", "My dolls need shouting at."]
  :dog   => ["(Strolls, innocently.)", "(Thinks only of biscuits.)"]
  else   => ["Back to my post.", "A tactical withdrawal."]
}

pub table obeying(who: Resident) -> Str {
  :colonel => "Reporting for duty, madam!"
  :aunt    => "There is no need to bellow."
  else     => "It's not fair!"
}

pub table calling(who: Resident) -> Str {
  :colonel => "COLONEL! The tin, sir!"
  :aunt    => "MISS MAUD! The parlour, if you please!"
  else     => "MATILDA! Parlour! Now!"
}

pub const mishearing: [Str; 3] = [
  "Eh? Did somebody cough?",
  "Quiet. Too quiet.",
  "Peaceful sort of day.",
]

pub const slamming: [Str; 3] = [
  "Oh no you don't.",
  "Were you all born in a barn?",
  "Not in my house.",
]

pub const scrubbing: [Str; 3] = [
  "These sheets won't wring themselves.",
  "I know a recipe for parrot.",
  "I could have married a grocer.",
]

pub const plotting: [Str; 3] = [
  "(Studies a claw.)",
  "(Pretends to be stuffed.)",
  "(Says nothing, loudly.)",
]

// Each side has a heckle for each round, counting back from tea, so none is heard twice.
pub table heckling(side: Side) -> [Str; longest_scene] {
  :parrot      => [
    "And on the very stroke of tea! Boo!",
    "I have seen better timing from a cuckoo!",
    "Bring on the understudy!",
    "Bird-brained, sir! Bird-brained!",
    "That parrot is wooden!",
    "Ruined, and I have barely sat down!",
  ]
  :housekeeper => [
    "At the last fence, madam! Shame!",
    "Behind you, woman! The biscuits!",
    "Give that woman her notice!",
    "Call that housekeeping?",
    "Rubbish, madam! Rubbish!",
    "I want my ninepence back!",
  ]
}

pub table imitation(trick: Trick) -> Str {
  :doorbell  => "Ding-dong!"
  :kettle    => "Pheeeeeee!"
  :telephone => "Brring-brring!"
}
