// A puzzle in which the player drags the upwellings under a lava lake to match a sketch.
import ./lake_view { LakeView }

view Page() {
  <main class="game dark">
    <div class="stage"><LakeView/></div>
  </main>
}
