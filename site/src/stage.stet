// The poster's picture, with the cake in the middle.
import ./art/geometry { hub, stage_height, stage_width }
import ./art/sponge { Piece, Stand }
import ./booth { Booth }
import ./rules/cake { sliver_count }
import ./rules/cast { Child }
import ./rules/show { Show }

pub view Stage(show: Show) {
  <div class="stage">
    <svg
      class="outlined"
      viewBox="0 0 {stage_width} {stage_height}"
      role="img"
      aria-label="Seven circus children ring a lopsided cake"
    >
      for child in Child.all { <Booth show={show} child={child}/> }
      <Stand/>
      if not show.is_over() {
        <g class="uncut" transform="translate({hub(show.evening.cake).xy()})">
          <Piece cake={show.evening.cake} from={show.carving.edge} to={sliver_count}/>
        </g>
      }
    </svg>
  </div>
}
