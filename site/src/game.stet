// The page's state, and everything that the player can do to it.
import ./rules/bakery { bake }
import ./rules/billing { Billing, billing_of }
import ./rules/cake { Cut, sliver_count }
import ./rules/cast { Child }
import ./rules/envy { snapped_ropes }
import ./rules/notebook { Question }
import ./rules/patter { Patter }
import ./rules/show { Show }
import ./script/squabble { squabble }

pub const default_name = "The Great Slicini"

pub var show = Show(bake(1))

// The show as it was before the latest slice.
var before = @show
pub live snapped = snapped_ropes(@before, @show)
pub live latest_squabble = squabble(@before, @show)

// The child who has stepped up. It's none between scenes.
pub var in_spotlight: Child? = none
pub var knife: Cut = even_cut(@show)
pub var patter = Patter.praise

// This is none until the player has taken their bow.
pub var billing: Billing? = none
pub var typed_name = ""
pub live stage_name: Text = if @typed_name.is_blank() { default_name } else { @typed_name.trim() }

pub fn call_up(child: Child) {
  if @show.carving.has_served(child) or @in_spotlight == child { return }
  @in_spotlight = child
  @patter = :praise
}

pub fn send_back() { @in_spotlight = none }

pub fn ask(question: Question) {
  child = @in_spotlight else return
  _ = @show.ask(child, question)
}

// The knife stops at the ends of its swing.
pub fn swing_knife(cut: Int) {
  @knife = cut.clamp(@show.carving.nearest_cut(), @show.carving.farthest_cut())
}

pub fn pick_patter(picked: Patter) { @patter = picked }

pub fn serve() {
  child = @in_spotlight else return
  @before = @show
  if not @show.serve(child, @knife, @patter) { panic("the knife is outside its swing") }
  @in_spotlight = none
  @knife = even_cut(@show)
}

pub fn take_bow() {
  if @show.is_over() { @billing = billing_of(@show) }
}

pub fn set_name(name: Str) { @typed_name = name }

// The knife starts at an equal share of what's left.
fn even_cut(state: Show) -> Cut {
  if state.is_over() { return sliver_count }
  state.carving.edge + state.leftovers().size / state.carving.waiting.size
}
