import ./rules/scenes { Scene }
import ./stage/stage { Stage }

view Page() {
  <main class="light"><Stage house={Scene.wrong_number.opening()}/></main>
}
