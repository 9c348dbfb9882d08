// The keyboard's shortcuts.
import widgets/shortcuts { Command }
import ./game
import ./show

pub type Key = first | second | third | fourth | go | prompt | take_back | mute

pub const commands: List<Command<Key>> = [
  Command { id: :first, label: "Doorbell, or call the Colonel", keys: "1" },
  Command { id: :second, label: "Kettle, or call Maud", keys: "2" },
  Command { id: :third, label: "Telephone, or call Tilly", keys: "3" },
  Command { id: :fourth, label: "Silence, or wait", keys: "4" },
  Command { id: :go, label: "Go ahead with the move, or skip", keys: "g" },
  Command { id: :prompt, label: "Ask the prompter", keys: "p" },
  Command { id: :take_back, label: "Take a move back", keys: "u" },
  Command { id: :mute, label: "Sound on or off", keys: "m" },
]

pub fn run(key: Key) {
  is_parrot = game.contest.turn == :parrot
  match key {
    :first => game.pick(if is_parrot { :ring(:doorbell) } else { :answer(:call(:colonel)) })
    :second => game.pick(if is_parrot { :ring(:kettle) } else { :answer(:call(:aunt)) })
    :third => game.pick(if is_parrot { :ring(:telephone) } else { :answer(:call(:tilly)) })
    :fourth => game.pick(if is_parrot { :ring(none) } else { :answer(:wait) })
    :go => if show.is_acting { show.catch_up() } else { game.confirm() }
    :prompt => game.prompt()
    :take_back => game.take_back()
    :mute => show.toggle_sound()
  }
}
