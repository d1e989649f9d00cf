// The poster's picture, and the unseen controls that lie over it.
import ./art/flag { FlagPole }
import ./art/geometry { booth_of, bounds, helping_of, hub, stage_height, stage_width }
import ./art/notch { NotchLine, NotchSign }
import ./art/sponge { Piece, Stand }
import ./booth { Booth, Nameplate }
import ./chalk { ChalkArea, ChalkMarks, ChalkedNames }
import ./clues { Clues, flags }
import ./division { HonestDivision }
import ./game
import ./knife { Knife, SwingArea }
import ./presses
import ./reprint { BillingBanner, Medallion }
import ./rules/billing { Billing }
import ./rules/cake { Cake, sliver_count }
import ./rules/carving { Slice }
import ./rules/cast { Child }
import ./rules/envy { ropes }
import ./rules/show { Show }
import ./script/wording { description }
import ./tightropes { SnappedRope, Tightropes }

pub view Stage(show: Show, billing: Billing?) {
  <div class="stage">
    <svg
      class="outlined"
      viewBox="0 0 {stage_width} {stage_height}"
      role="img"
      aria-label="Seven circus children ring a lopsided cake"
    >
      for child in Child.all {
        <Booth show={show} child={child} is_lit={game.in_spotlight == child}/>
      }
      <Stand/>
      if not show.is_over() { <Uncut show={show}/> }
      if billing is some(earned) { <Medallion billing={earned}/> }
      if game.is_answer_shown {
        <HonestDivision cake={show.evening.cake} carving={show.carving}/>
      }
      for slice in show.carving.slices key (slice.owner, slice.from, slice.to) {
        <ServedSlice cake={show.evening.cake} slice={slice}/>
      }
      <Tightropes ropes={ropes(show)} in_spotlight={game.in_spotlight}/>
      for rope in game.snapped key rope.ends() { <SnappedRope rope={rope}/> }
      if billing is some(earned) { <BillingBanner billing={earned}/> }
      if not show.is_over() { <NotchSign cake={show.evening.cake}/> }
      <ChalkedNames show={show} slices={game.chalked}/>
      for child in Child.all {
        <Nameplate show={show} child={child} known={game.known_about(child)}/>
      }
      if can_swing(show) { <Knife cake={show.evening.cake} cut={game.knife}/> }
      <Clues show={show}/>
    </svg>
    // The booths come last, so that they get a press where the two overlap.
    if can_swing(show) { <SwingArea cake={show.evening.cake} cut={game.knife}/> }
    if game.is_chalking and game.plan is some(plan) { <ChalkArea plan={plan}/> }
    for child in Child.all { <BoothButton show={show} child={child}/> }
  </div>
}

fn can_swing(show: Show) -> Bool {
  game.in_spotlight is not none and show.carving.waiting.size > 1
}

view Uncut(show: Show) {
  live cake = show.evening.cake

  <g
    class="uncut child-{(game.in_spotlight else :olga).name}"
    transform="translate({hub(@cake).xy()})"
  >
    <Piece
      cake={@cake}
      from={show.carving.edge}
      to={sliver_count}
      marked_to={game.in_spotlight.map(_ => game.knife)}
    >
      <ChalkMarks cake={@cake} slices={game.chalked} has_knobs={game.is_chalking}/>
      <NotchLine cake={@cake}/>
      for planted in flags(show) { <FlagPole flag={planted}/> }
    </Piece>
  </g>
}

// It's drawn where it was cut, and then moved and shrunk, so that it can fly to its plate.
view ServedSlice(cake: Cake, slice: Slice) {
  live box = bounds(cake, slice.from, slice.to)
  live helping = helping_of(slice.owner)
  live scale = min(0.52, min(@helping.width / @box.width, @helping.height / @box.height))
  live start = hub(cake)
  live flight =
    @helping.center.moved(-@start.x - @scale * @box.center.x, -@start.y - @scale * @box.center.y)

  <g transform="translate({@start.xy()})">
    <g
      class="served"
      data-owner={slice.owner.name}
      transform="translate({@flight.xy()}) scale({@scale})"
    >
      <Piece cake={cake} from={slice.from} to={slice.to}/>
    </g>
  </g>
}

// Calls up a waiting child, or tells what's on the plate of one who has been served.
view BoothButton(show: Show, child: Child) {
  live plate =
    show.carving.slice_of(child).map(slice => description(show.evening.cake[slice.from..slice.to]))

  <button
    class="booth-button"
    aria-label={
      if @plate is some(facts) { "{child.called}’s plate: {facts}" } else { "Call {child.called}" }
    }
    data-tip={@plate}
    style.left="{100.0 * booth_of(child).x / stage_width}%"
    style.top="{100.0 * booth_of(child).y / stage_height}%"
    on.click={
      game.call_up(child)
      presses.shield(event)
    }
  ></button>
}
