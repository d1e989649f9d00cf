import ./rules/bakery { bake }
import ./rules/show { Show }
import ./stage { Stage }

view Page() {
  <main class="poster light">
    <header>
      <p>"Tonight’s most dangerous act is dessert"</p>
      <h1>"Seven Biggest Slices"</h1>
    </header>
    <div class="picture"><Stage show={Show(bake(1))}/></div>
  </main>
}
