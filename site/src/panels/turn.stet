// The panel in which the player makes a move.
import icons { Icon }
import ../critic
import ../game
import ../rules/cast { Resident, Trick, call_loudness }
import ../rules/choices { Choice }
import ../rules/house { Door }
import ../rules/household { Household }
import ../shelf
import ../show
import ../words/moves { move_command }
import ../words/names { clock_time, short_name }
import ../words/prize { prize_on_offer }
import ./notices { Notices }
import ./prospect { Prospect }
import ./replay { ReplayControls }
import ./trick_icon { TrickIcon }
import ./verdict { Verdict }

pub view Tally(house: Household) {
  <p class="tally">
    <b class="clock">{clock_time(house.rounds_left)}</b>
    <span>"{house.rounds_left.with_noun("round", "rounds")} until tea"</span>
    <span>"Mrs Latch has {house.calls_left.with_noun("call", "calls")}"</span>
  </p>
}

pub view TurnPanel() {
  // To the audience, a match is open until its last round has been acted.
  if not show.is_replay and (show.is_acting or game.contest.turn is not :over(_)) {
    <p class="prize" role="status">{prize_on_offer(shelf.current)}</p>
  }
  match game.contest.turn {
    _ if show.is_replay => <ReplayControls/>
    _ if show.is_acting => <Action/>
    _ if critic.picked is not none and critic.review is some(review) => <Notices review={review}/>
    :over(winner) => <Verdict winner={winner}/>
    _ if game.is_pages_turn => <h2>"The page is thinking…"</h2>
    :parrot => <ParrotsTurn/>
    :housekeeper(trick) => <HousekeepersTurn trick={trick}/>
  }
}

// The latest stage directions of this round, while it's being acted.
view Action() {
  shown = show.beats[..min(show.cue + 1, show.beats.size)]
  start = shown.find_last_where(beat => beat.act is :first_ring(_)) else 0

  <ol class="action">
    for i in max(start, shown.size - 6)..shown.size { <li>{shown[i].direction}</li> }
  </ol>
  <button class="skip" on.click={show.catch_up()}><Icon name={icons.skip_forward}/>"Skip"</button>
}

view ParrotsTurn() {
  <h2>"Parrot, pick a noise"</h2>
  <div class="options">
    for trick in Trick.all {
      <Option choice={:ring(trick)} aria-label={trick.name}>
        <TrickIcon trick={trick}/>{trick.name}<small>"loudness {trick.volume}"</small>
      </Option>
    }
    <Option choice={:ring(none)} aria-label="silence">
      <Icon name={icons.volume_off}/>"silence"<small>"let them walk"</small>
    </Option>
  </div>
  <Confirmation/>
}

view HousekeepersTurn(trick: Trick?) {
  <h2>
    if trick is some(heard) {
      "Mrs Latch, the {heard.name} will ring again"
    } else {
      "Mrs Latch, the parrot is keeping quiet"
    }
  </h2>
  <div class="options">
    for who in Resident.all {
      if who != :dog { <CallOption who={who}/> }
    }
    <Option choice={:answer(:wait)} aria-label="Do nothing">
      "Wait"<small>"do nothing"</small>
    </Option>
  </div>
  <DoorPicker/>
  <Confirmation/>
}

view CallOption(who: Resident) {
  house = game.contest.house
  loudness = call_loudness(house.room(who), house.shut)

  <Option choice={:answer(:call(who))} aria-label="Call {short_name(who)}">
    "Call {short_name(who)}"
    <small>
      if house.calls_left == 0 {
        "no calls left"
      } else if loudness < who.hearing {
        "too faint at {loudness}"
      } else {
        "heard at {loudness}"
      }
    </small>
  </Option>
}

view DoorPicker() {
  chosen: Text = if game.picked is some(:answer(:shut(door))) { door.name } else { "" }

  <select
    aria-label="Door to shut"
    value={chosen}
    on.change={game.pick(
      :answer(if Door.from_name(value) is some(door) { :shut(door) } else { :wait })
    )}
  >
    <option value="">"Or shut a door: pick it here, or in the house"</option>
    for door in Door.all {
      <option value={door.name} disabled={not game.can_pick(:answer(:shut(door)))}>
        "The {door.title}"
      </option>
    }
  </select>
}

view Option(choice: Choice, children: view(), ...button) {
  <button
    class="option"
    aria-pressed={game.picked == choice}
    disabled={not game.can_pick(choice)}
    on.click={game.pick(choice)}
    on.pointerenter={game.hover(choice)}
    on.pointerleave={game.stop_hovering()}
    ...
  >
    children()
  </button>
}

view Confirmation() {
  if game.can_still_win is some(wins) {
    <p class="whisper" role="status">
      if wins {
        "Psst! This move keeps you on course to win."
      } else {
        "Psst! Only a blunder can save you now."
      }
    </p>
  }
  if game.forecast is some(round) {
    <Prospect round={round} turn={game.contest.turn}/>
  } else {
    <p class="narration">
      "Lure everyone out of the parlour before tea, so that the dog is alone with the biscuits."
    </p>
  }
  <button class="primary" disabled={game.picked is none} on.click={game.confirm()}>
    {game.picked.map(move_command) else "Pick a move to see who'll walk"}
  </button>
}
