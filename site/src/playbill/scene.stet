// One child's scene, from stepping up to being served.
import ../game
import ../rules/cast { Child }
import ../rules/forecast { forecast }
import ../script/wording { facts_about }
import ./asking { Asking }
import ./outlook { Gauges, Outlook }
import ./parts { Actions, Foot, Sheet, Step }
import ./pitching { Pitching }

pub view Scene(child: Child) {
  live expected = forecast(game.show, game.guesses, child, game.knife, game.patter)

  <Sheet title="{child.called} steps up">
    <Asking child={child}/>
    <Step title="Swing the knife">
      <KnifeControls/>
      if @expected.scales is some(scales) { <Gauges child={child} scales={scales}/> }
    </Step>
    <Foot class="serving">
      <Step title="Pick your patter"><Pitching child={child}/></Step>
      <Actions>
        <Outlook forecast={@expected}/>
        <button on.click={game.send_back()}>"Not yet"</button>
        <button class="primary" on.click={game.serve()}>"Cut and serve"</button>
      </Actions>
    </Foot>
  </Sheet>
}

view KnifeControls() {
  live carving = game.show.carving
  live facts = facts_about(game.show.evening.cake[@carving.edge..game.knife])

  if @carving.waiting.size == 1 {
    <p class="aside">"The last child gets all that’s left."</p>
  } else if @carving.nearest_cut() == @carving.farthest_cut() {
    <p class="aside">"There’s only a sliver left for each child."</p>
  } else {
    <div class="swing">
      <button aria-label="Thinner" on.click={game.swing_knife(game.knife - 1)}>"−"</button>
      <input
        type="range"
        aria-label="Knife"
        aria-valuetext={@facts.join(", ")}
        min={@carving.nearest_cut()}
        max={@carving.farthest_cut()}
        value={Int(game.knife)}
        on.input={game.swing_knife(value)}
      />
      <button aria-label="Wider" on.click={game.swing_knife(game.knife + 1)}>"+"</button>
    </div>
  }
  <ul class="facts">
    for fact in @facts { <li>{fact}</li> }
  </ul>
}
