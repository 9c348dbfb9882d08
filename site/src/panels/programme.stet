// The list of scenes.
import icons { Icon }
import widgets/dialog
import ../game
import ../prizes
import ../rules/household { Side }
import ../rules/scenes { Scene, blurb }
import ../shelf
import ../stage/figures { Housekeeper, Parrot }
import ./biscuits { Biscuits }
import ./copy_link { CopyLink }

pub view Programme(on.close) {
  <dialog.Dialog class="playbill" aria-label="The programme" on.close={on.close()}>
    <header>
      <h2>"The programme"</h2>
      <button class="ghost" on.click={on.close()}>"Close"</button>
    </header>
    if shelf.set_aside is some(earlier) {
      <div class="button-row">
        <button
          on.click={
            game.go_back()
            on.close()
          }
        >
          <Icon name={icons.undo_2}/>"Back to {earlier.production.title}"
        </button>
      </div>
    }
    <CopyLink/>
    <p>
      "The leading part can always be won. Play it for one biscuit against a dozy page, "
      "two against a wily one, or three against a flawless one."
    </p>
    <div class="scenes">
      for scene in Scene.all {
        <Bill
          scene={scene}
          on.choose={
            game.begin(scene)
            on.close()
          }
        />
      }
    </div>
    <div class="button-row">
      for lead in Side.all {
        <button
          on.click={
            game.make_up_scene(lead)
            on.close()
          }
        >
          "Make up a scene for the {lead.name}"
        </button>
      }
    </div>
  </dialog.Dialog>
}

view Bill(scene: Scene, on.choose) {
  <button
    class="plain bill {scene.name}"
    aria-current={game.production.scene == scene}
    on.click={on.choose()}
  >
    <svg viewBox="-36 -120 72 124" aria-hidden="true">
      if scene.lead == :parrot {
        <g transform="translate(0 -28) scale(1.25)"><Parrot/></g>
      } else {
        <Housekeeper/>
      }
    </svg>
    <b>"{Int(scene) + 1}. {scene.title}"</b>
    <span>{blurb(scene)}</span>
    <small>"You play the {scene.lead.name}" <Biscuits count={prizes.won_in(scene)}/></small>
  </button>
}
