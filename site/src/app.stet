// Seven Biggest Slices: a poster, with a playbill beside it.
import widgets/tooltips
import ./address
import ./game
import ./playbill/playbill { Playbill }
import ./presses { Shield }
import ./script/notices { boast }
import ./stage { Stage }
import ./stage_name

view Page() {
  live is_marvel = game.billing?.is_marvel

  <main class="poster light" class.marvel={@is_marvel == true} class.riot={@is_marvel == false}>
    <Masthead/>
    <div class="picture">
      <Stage show={game.pictured} billing={if game.is_answer_shown { none } else { game.billing }}/>
    </div>
    <Playbill key={address.cake_number}/>
    if game.billing is not none { <div class="press"></div> }
    <Shield/>
    <tooltips.Tooltips/>
  </main>
}

view Masthead() {
  <header>
    if game.is_answer_shown {
      <p>"No ties, no tricks and no patter"</p>
      <h1>"The honest division"</h1>
    } else if game.billing is some(billing) {
      <p>{boast(billing)}</p>
      <h1 class.long={stage_name.billed.char_count() > 17}>{stage_name.billed}</h1>
    } else {
      <p>"Tonight’s most dangerous act is dessert"</p>
      <h1>"Seven Biggest Slices"</h1>
    }
  </header>
}
