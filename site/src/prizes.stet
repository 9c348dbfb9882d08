// The biscuits that the player has won in each scene, which are kept in the browser.
import json { Json }
import storage
import ./rules/scenes { Scene }

data Winnings { by_scene: Map<Text, Int> = Map() }
Winnings is Json

live saved = storage.slot("biscuits", Winnings {})

pub fn won_in(scene: Scene) -> Int { @saved.value.by_scene.get(scene.name) else 0 }

// Only the best result counts.
pub fn award(scene: Scene, biscuits: Int) {
  @saved.change(it => it.by_scene[scene.name] = max(it.by_scene.get(scene.name) else 0, biscuits))
}
