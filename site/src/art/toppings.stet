// Each topping is drawn standing on the origin.
import ../rules/cake { Topping }
import ./geometry { between }

// Every topping fits in this. An elephant's trunk, a seal's ball and a star's points reach
// farthest.
pub const topping_box = between(-27.0, -36.0, 27.0, 11.0)

pub view ToppingArt(topping: Topping) {
  <g class="topping topping-{topping.name}" stroke-width="1.6">
    match topping {
      :cherry => <Cherry/>
      :candle => <Candle/>
      :star => <Star/>
      :rose => <Rose/>
      :elephant => <Elephant/>
      :lion => <Lion/>
      :seal => <Seal/>
    }
  </g>
}

view Cherry() {
  <circle cy="-3" r="10" fill="#d31f2b"/>
  <path class="line" d="M 0 -11 q 1 -9 8 -11"/>
  <circle class="white flat" cx="-3.5" cy="-6" r="2.5"/>
}

view Candle() {
  <rect x="-4" y="-18" width="8" height="24" rx="2" fill="#1f9c9c"/>
  <path d="M -3 -9 l 6 -4 M -3 0 l 6 -4" stroke="white" stroke-width="2"/>
  <path d="M 0 -34 q 11 14 0 15 q -11 -1 0 -15" fill="#ff9420"/>
}

pub view Star() {
  <path
    class="gold"
    d="M 0 -15 L 4 -6 L 13 -6 L 6 1 L 8 10 L 0 5 L -8 10 L -6 1 L -13 -6 L -4 -6 Z"
  />
}

view Rose() {
  <path d="M -15 6 q 2 -11 15 -7 q 13 -4 15 7 q -9 4 -15 -3 q -6 7 -15 3" fill="#4f9a45"/>
  <circle cy="-4" r="10" fill="#f78fb8"/>
  <path class="line" d="M 0 -4 q 3 -1 2 2 q -4 4 -7 -2 q 1 -8 9 -5" stroke="#a82a5c"/>
}

view Elephant() {
  <g fill="#a9bfd9">
    <path d="M 18 8 V -8 Q 17 -22 0 -20 Q -17 -28 -18 -10 Q -19 -2 -23 -8 L -26 -4 Q -16 8 -10 -6 L -7 8 H 1 V 1 H 10 V 8 Z"/>
    <path d="M -5 -19 q 12 -4 9 8 q -4 8 -9 1"/>
  </g>
  <circle class="ink" cx="-11" cy="-14" r="1"/>
}

view Lion() {
  <path class="line" d="M 16 -8 q 9 -2 6 -12"/>
  <path class="gold" d="M -8 8 V -12 H 10 q 8 1 8 10 V 8 H 11 V 2 H -1 V 8 Z"/>
  <circle cx="-7" cy="-14" r="14" fill="#b9561b"/>
  <circle class="gold" cx="-7" cy="-14" r="8"/>
  <path class="line" d="M -10 -16 v 1 M -4 -16 v 1 M -9 -10 l 2 -2 l 2 2"/>
}

view Seal() {
  <path
    d="M -15 8 L -9 0 Q -11 -10 -8 -21 Q 4 -20 4 -9 Q 8 -1 16 0 L 23 -6 L 22 8 Z"
    fill="#66738c"
  />
  <circle class="white" cx="-8" cy="-28" r="7"/>
  <path d="M -8 -35 a 7 7 0 0 1 0 14 Z" fill="#3468c9"/>
  <circle class="white flat" cx="-3" cy="-14" r="1.6"/>
}
