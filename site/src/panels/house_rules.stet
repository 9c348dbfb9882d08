// The rules, in full.
import widgets/dialog
import widgets/shortcuts
import ../keys
import ../rules/cast { call_volume }
import ../rules/distances { open_door_loss, shut_door_loss }
import ../rules/opponent { Skill }

pub view HouseRules(on.close) {
  <dialog.Dialog class="playbill" aria-label="House rules" on.close={on.close()}>
    <header>
      <h2>"House rules"</h2>
      <button class="ghost" on.click={on.close()}>"Close"</button>
    </header>
    <p>
      <b>"The parrot wins"</b> " if any round ends with the dog alone in the parlour. "
      <b>"Mrs Latch, the housekeeper, wins"</b> " if that hasn't happened by tea at four."
    </p>
    <div class="clauses">
      <Clause title="A round">
        "The parrot rings once, down a speaking tube. Mrs Latch shuts a door, calls someone back or "
        "waits. Then the parrot rings twice, and it's the second ring that people act on."
      </Clause>
      <Clause title="Hearing">
        "A sound loses {open_door_loss} at each open door or hatch and {shut_door_loss} at a shut "
        "one, and takes the way that loses least. Each card says how much has to be left."
      </Clause>
      <Clause title="Trust">
        "The dots on a card are trust. Whoever follows a noise to its room discovers the trick, and "
        "loses one dot for that noise. With none left, they ignore it. A new noise turns them aside "
        "before they find out."
      </Clause>
      <Clause title="Walking">
        "They go in the order of their cards, by the fewest rooms, and carry on each round until "
        "they arrive. If two ways tie, the earlier arrow on their card decides."
      </Clause>
      <Clause title="Doors">
        "When one door shuts, the draught opens the last. The Colonel and Aunt Maud open a door in "
        "their way, and stop just past it. Tilly and the dog go round."
      </Clause>
      <Clause title="Calls">
        "Mrs Latch calls from the laundry at loudness {call_volume}, through the same doors. Whoever "
        "she calls ignores that ring, and heads for the parlour. The dog never comes when he's called."
      </Clause>
      <Clause title="The page">
        "It predicts everyone by these same rules, and knows nothing that you don't. It looks "
        "{Skill.dozy.foresight} round ahead when dozy, {Skill.wily.foresight} when wily, and all the "
        "way to tea when flawless."
      </Clause>
      <Clause title="The critic">
        "After a match he marks every move. A side has the win if it can win against any defence, "
        "looking all the way to tea. A move is " <b>"On course"</b> " if its side had the win and "
        "still has, a "
        <b>"Blunder"</b>
        " if it had the win and no longer has, and "
        <b>"No hope"</b>
        " if it didn't have it. A blunder's better moves are all those that would have kept the win, "
        "and the last blunder is the turning point."
      </Clause>
      <Clause title="Links">
        "The programme can copy a link to this match, with its scene, its moves, the parts and the "
        "skill. Whoever opens it can play on, take moves back or watch the farce, in a match of their "
        "own. They win no biscuits unless they make all the leading part's moves themselves, against "
        "moves that the page chose."
      </Clause>
      <div class="wide-only"><h3>"Keys"</h3><shortcuts.Sheet commands={keys.commands}/></div>
    </div>
  </dialog.Dialog>
}

view Clause(title: Str, children: view()) {
  <div><h3>{title}</h3><p>children()</p></div>
}
