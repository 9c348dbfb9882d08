// The biscuits that the player has won in each scene, which are kept in the browser.
import storage
import ./rules/scenes { Scene }

pub const most_biscuits = 3

live saved = storage.slot("biscuits", Map<Text, Int>())

pub fn won_in(scene: Scene) -> Int { @saved.value.get(scene.name) else 0 }

// Only the best result counts.
pub fn award(scene: Scene, biscuits: Int) {
  @saved.change(it => it[scene.name] = max(it.get(scene.name) else 0, biscuits))
}
