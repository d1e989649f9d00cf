import widgets/tooltips
import ./game
import ./playbill/playbill { Playbill }
import ./stage { Stage }

view Page() {
  <main class="poster light">
    <header>
      <p>"Tonight’s most dangerous act is dessert"</p>
      <h1>"Seven Biggest Slices"</h1>
    </header>
    <div class="picture"><Stage show={game.show}/></div>
    <Playbill/>
    <tooltips.Tooltips/>
  </main>
}
