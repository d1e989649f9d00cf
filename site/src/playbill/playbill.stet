// The sheet beside the picture, on which the scenes are played.
import ../band { BandSwitch }
import ../game
import ./chalking { Chalking }
import ./finale { Finale }
import ./interval { Interval }
import ./scene { Scene }

pub view Playbill() {
  <aside aria-label="Playbill">
    if game.billing is some(billing) {
      <Finale billing={billing}/>
    } else if game.in_spotlight is some(child) {
      <Scene key={child} child={child}/>
    } else if game.is_chalking and game.plan is some(plan) {
      <Chalking plan={plan}/>
    } else {
      <Interval/>
    }
    <BandSwitch class="band-switch"/>
  </aside>
}
