import ./art/scene { Apology, Scene }
import ./art/tent { Tent }
import ./rules/acts { Act, roles_of }
import ./rules/casting { best_cast }
import ./rules/troupe { Troupe }

view Page() {
  <main class="light gallery">
    for act in Act.all {
      cast = best_cast(roles_of(act), Troupe(), [], [0; 6]) else []
      <Tent label={act.title} crowd={200}><Scene act={act} cast={cast}/></Tent>
    }
    <Tent label="Canceled" crowd={200}><Apology/></Tent>
  </main>
}
