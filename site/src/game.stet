// What's happening on the stage, and everything that the player can do there.
import ./address
import ./band
import ./rules/billing { Billing, billing_of }
import ./rules/cake { Cut }
import ./rules/carving { Slice }
import ./rules/cast { Child }
import ./rules/diary { Stroke }
import ./rules/envy { Rope, jealous_children, snapped_ropes }
import ./rules/guesses { Knowledge, knowledge_of }
import ./rules/notebook { Question }
import ./rules/patter { Patter }
import ./rules/slip { Slip, slip_of }
import ./rules/taste { Taste }
import ./script/squabble { squabble }
import ./shelf { kept_diary }

live kept =
  kept_diary(address.cake_number, on.interrupt: clear_stage(), on.lose_plan: put_down_chalk())

pub live is_unsaved = @kept.is_unsaved

pub live show = @kept.diary.progress.show

// The show as it was before the latest slice.
live before = @kept.diary.progress.before
pub live latest_squabble = squabble(@before, @show)

pub live guesses = @kept.diary.guesses

pub live plan = @kept.diary.plan
pub live next_in_plan = if @plan is some(plan) { plan.next_slice(@show.carving) } else { none }

// The plan's slices that are still on the stand.
pub live chalked: List<Slice> = if @plan is some(plan) {
  plan.slices()[@show.carving.slices.size..]
} else {
  []
}

// Whether the plan is open for changes, in place of the interval.
pub var is_chalking = false

// Ropes snap as a slice is served, and not again when the player comes back.
pub var snapped = List<Rope>()

// The child who has stepped up. It's none between scenes.
pub var in_spotlight: Child? = none
pub var knife: Cut = @show.carving.even_cut()
pub var patter = Patter.praise

// This is none until the player has taken their bow.
pub live billing: Billing? = if @kept.diary.progress.has_bowed { billing_of(@show) } else { none }
pub live slip: Slip? = if @kept.diary.progress.has_bowed { slip_of(@show) } else { none }
pub var is_answer_shown = false

// What the poster shows, which after the bow may be the honest carving in place of the player's.
pub live pictured = if @is_answer_shown { @show.as_it_could_have_been() } else { @show }

// Whoever has stepped up can be served where the knife stands.
tested claim if @in_spotlight is some(child) { @show.carving.allows(child, @knife) }

// Chalking is done between scenes, on a plan that still has a slice to serve.
tested claim if @is_chalking { @in_spotlight is none and @next_in_plan is not none }

// The billing is the one that this show earned, and the answer stays hidden until there is one.
tested claim if @billing is some(billing) { @show.is_over() and billing == billing_of(@show) }
tested claim (@slip is not none) == (@billing is some(billing) and billing.stars < 5)
tested claim if @is_answer_shown { @billing is not none }

pub fn chalk(stroke: Stroke) {
  @kept.chalk(stroke)
  @is_chalking = @next_in_plan is not none
}

pub fn put_down_chalk() { @is_chalking = false }

pub fn known_about(child: Child) -> Knowledge { knowledge_of(@show.notebook, @guesses, child) }

pub fn fill_in(child: Child, taste: Taste?) { @kept.fill_in(child, taste) }

fn clear_stage() {
  @snapped = []
  @in_spotlight = none
  @is_chalking = false
  @knife = @show.carving.even_cut()
  @is_answer_shown = false
}

pub fn encore() {
  if @kept.play(:encore) == :made { clear_stage() }
}

pub fn go_back() {
  if @kept.play(:go_back) == :made { clear_stage() }
}

pub fn call_up(child: Child) {
  if @show.carving.has_served(child) or @in_spotlight == child { return }
  @in_spotlight = child
  @is_chalking = false
  @patter = :praise
  if @next_in_plan is some(next) and next.owner == child { @knife = next.to }
}

pub fn send_back() { @in_spotlight = none }

pub fn ask(question: Question) {
  child = @in_spotlight else return
  _ = @kept.play(:ask(child, question))
}

pub fn swing_knife(cut: Int) {
  allowed = @show.carving.within_swing(cut)
  if allowed != @knife { band.play(:tick) }
  @knife = allowed
}

pub fn pick_patter(picked: Patter) { @patter = picked }

pub fn serve() {
  child = @in_spotlight else return
  outcome = @kept.play(:serve(child, @knife, @patter))
  if outcome == :not_allowed { panic("the knife is outside its swing") }
  if outcome == :overtaken { return }
  clear_stage()
  @snapped = snapped_ropes(@before, @show)
  band.play(:chop)
  if not @snapped.is_empty() { band.play(:snap) }
  if jealous_children(@show).size > jealous_children(@before).size { band.play(:growl) }
}

pub fn take_bow() {
  if @kept.play(:bow) != :made { return }
  band.play(if billing_of(@show).is_marvel { :fanfare } else { :disgrace })
}

pub fn toggle_answer() {
  @is_answer_shown = @billing is not none and not @is_answer_shown
}
