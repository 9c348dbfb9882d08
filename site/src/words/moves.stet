// A move, put into words.
import ../rules/choices { Choice }
import ./names { name, short_name }

// As the critic speaks of it.
pub fn move_name(choice: Choice) -> Text {
  match choice {
    :ring(some(trick)) => "the {trick.name}"
    :ring(none) => "silence"
    :answer(:call(:colonel)) => "calling the Colonel"
    :answer(:call(who)) => "calling {short_name(who)}"
    :answer(:wait) => "waiting"
    :answer(:shut(door)) => "shutting the {door.title}"
  }
}

// As the button that makes it says it.
pub fn move_command(choice: Choice) -> Text {
  match choice {
    :ring(some(trick)) => "Do the {trick.name}"
    :ring(none) => "Keep quiet"
    :answer(:call(who)) => "Call {name(who)} back"
    :answer(:wait) => "Get on with the washing"
    :answer(:shut(door)) => "Shut the {door.title}"
  }
}
