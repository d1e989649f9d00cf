// A child's place in the ring, with their plate and their name.
import ./art/faces { Mood }
import ./art/figures { Figure }
import ./art/geometry {
  Point, badge_box, badge_of, booth_of, feet_of, nameplate_box, plate_of, stand,
}
import ./clues { watched_animal }
import ./rules/cast { Child }
import ./rules/envy { is_jealous, is_shortchanged, ropes_from }
import ./rules/guesses { Knowledge }
import ./rules/show { Show }
import ./script/wording { motto_of }

pub fn mood_of(show: Show, child: Child) -> Mood {
  if is_jealous(show, child) { return :jealous }
  if show.carving.has_served(child) { return :smug }
  if is_shortchanged(show, child) { :worried } else { :hopeful }
}

// A child stares at the plate that they covet most, or else at the cake.
fn stared_at(show: Show, child: Child) -> Point {
  if ropes_from(show, child).max_by(rope => rope.tension) is some(rope) {
    return plate_of(rope.plate)
  }

  if child == :mimi { watched_animal(show) else stand } else { stand }
}

pub view Booth(show: Show, child: Child, is_lit: Bool) {
  live feet = feet_of(child)
  live mood = mood_of(show, child)
  live gaze = stared_at(show, child).moved(-@feet.x, 90.0 - @feet.y)

  <g class="booth child-{child.name}" class.lit={is_lit} data-mood={@mood.name}>
    <g transform="translate({booth_of(child).xy()})">
      <path class="arch" d="M -108 0 V -42 a 108 108 0 0 1 216 0 V 0 Z"/>
    </g>
    <g transform="translate({plate_of(child).xy()})">
      <path class="gold" d="M -8 20 H 8 q 0 20 18 26 H -26 q 18 -6 18 -26"/>
      <ellipse class="costume" rx="58" ry="33"/>
      <ellipse class="well" rx="48" ry="25"/>
    </g>
    <g transform="translate({@feet.xy()})">
      <g class="figure"><Figure child={child} mood={@mood} gaze={@gaze}/></g>
    </g>
    if show.notebook.knows_tattler(child) { <TattlerBadge child={child}/> }
  </g>
}

// This is apart from its booth so that it can be drawn over the ropes.
pub view Nameplate(show: Show, child: Child, known: Knowledge) {
  <g
    class="nameplate child-{child.name}"
    data-mood={mood_of(show, child).name}
    transform="translate({booth_of(child).xy()})"
  >
    <path class="costume" d="M -128 8 H 128 l -11 18 l 11 18 H -128 l 11 -18 Z"/>
    <rect
      class="paper"
      x={nameplate_box.left()}
      y={nameplate_box.top()}
      width={nameplate_box.width}
      height={nameplate_box.height}
      rx="3"
    />
    <text class="name" y="24">{child.called}</text>
    if motto_of(known) is some(motto) {
      <text class="motto" class.known={known.is_told()} class.guessed={known.is_guess()} y="44">
        <tspan class="wants">"wants "</tspan>{motto}
      </text>
    } else {
      <text class="motto" y="44">{child.act}</text>
    }
  </g>
}

view TattlerBadge(child: Child) {
  <g class="tattler" transform="translate({badge_of(child).xy()}) rotate(-6)">
    <rect
      class="ink"
      x={badge_box.left()}
      y={badge_box.top()}
      width={badge_box.width}
      height={badge_box.height}
      rx="11"
    />
    <text y="5">"tattler"</text>
  </g>
}
