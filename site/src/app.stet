import ./art/drawing { Prints }
import ./views/clothesline { Clothesline }
import ./views/garden { Garden }

view Page() {
  <main>
    <Prints/>
    <Garden>
      <header class="masthead page-width">
        <hgroup>
          <h1>"The Clothesline of Outfits"</h1>
          <p>
            "Turn up the wind, and see how few clothes it takes to dress for most of your days."
          </p>
        </hgroup>
      </header>
      <div class="yard page-width"><Clothesline/></div>
    </Garden>
  </main>
}
