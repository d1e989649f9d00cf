// The list from which the player fills in a child's taste.
import icons { Icon }
import widgets/menus
import ../game
import ../presses
import ../rules/cast { Child }
import ../rules/taste { Taste }

// The children are the button's words. There's no button once the child has told their taste.
pub view TastePicker(child: Child, children: view()) {
  live known = game.known_about(child)

  if not @known.is_told() {
    <menus.Select
      class="guess"
      class.filled={@known.is_guess()}
      aria-label="Fill in a taste for {child.called}"
      popup_label="What {child.called} wants"
      popup_class="tastes"
    >
      view label() {
        children()
        <Icon name={icons.chevron_down}/>
      }
      // An option doesn't say where it was clicked, so this hears the click too.
      <div class="options" role="presentation" on.click={presses.shield(event)}>
        <p aria-hidden="true">"{child.called} wants…"</p>
        <menus.Option selected={@known == :unknown} on.click={game.fill_in(child, none)}>
          "no guess"
        </menus.Option>
        for taste in Taste.all {
          <menus.Option selected={@known == :guessed(taste)} on.click={game.fill_in(child, taste)}>
            {taste.motto}
          </menus.Option>
        }
      </div>
    </menus.Select>
  }
}
