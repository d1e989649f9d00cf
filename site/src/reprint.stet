// What's added to the picture when the poster is reprinted with the player's billing.
import ./art/carver { Carver, Splat }
import ./art/geometry { stand }
import ./art/toppings { Star, ToppingArt }
import ./rules/billing { Billing }
import ./rules/cast { Child, child_count }
import ./script/notices { title_of }

// These are the gaps between the children.
const splats = [
  (60, 50), (370, 70), (730, 50), (1050, 120), (45, 330), (1040, 345), (90, 740), (550, 830),
  (1010, 730),
]

// The portrait takes the place of the cake.
pub view Medallion(billing: Billing) {
  <g transform="translate({stand.moved(0.0, -70.0).xy()})">
    <Carver is_marvel={billing.is_marvel}/>
  </g>
  if billing.is_marvel { <Confetti/> } else { <Debris/> }
}

pub view BillingBanner(billing: Billing) {
  live title = title_of(billing)

  <g
    class="banner"
    transform="translate({stand.moved(0.0, 46.0).xy()}) rotate({if billing.is_marvel { 0 } else { -4 }})"
  >
    <path class="gold" d="M -296 22 H 296 l -22 46 l 22 46 H -296 l 22 -46 Z"/>
    <rect class="paper" x="-258" width="516" height="136" rx="4"/>
    <text class="small" y="38">{@title.0}</text>
    <text class="large" y="90" textLength="480" lengthAdjust="spacingAndGlyphs">{@title.1}</text>
    for star in 0..5 {
      <g
        class="rating"
        class.earned={star < billing.stars}
        transform="translate({star * 36 - 72} 116)"
      >
        <Star/>
      </g>
    }
  </g>
}

view Confetti() {
  for i in 0..42 {
    <g class="child-{Child.all[i % child_count].name}" transform="translate({i * 26 + 10} 0)">
      <rect
        class="confetti costume flat"
        width="9"
        height="16"
        style.animation-delay="{-(i * 1700 % 7000)}ms"
        style.animation-duration="{5 + i % 4}s"
      />
    </g>
  }
}

view Debris() {
  for i, (x, y) in splats key i {
    <g transform="translate({x} {y}) rotate({i * 77})">
      <g class="splat" style.animation-delay="{1000 + i * 430 % 1300}ms">
        <Splat/>
        <ToppingArt topping={if i % 3 == 0 { :candle } else { :cherry }}/>
      </g>
    </g>
  }
}
