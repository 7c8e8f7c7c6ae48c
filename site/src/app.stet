import widgets/toasts { ToastList }
import widgets/tooltips { Tooltips }
import ./art/drawing { Prints }
import ./state/weather
import ./views/calendar { Calendar }
import ./views/clothesline { Clothesline }
import ./views/garden { Garden }
import ./views/lists { Lists }
import ./views/suitcase { Suitcase }
import ./views/wind_bar { WindBar }

view Page() {
  <main>
    <Prints/>
    <Garden wind={weather.force}>
      <header class="masthead page-width">
        <hgroup>
          <h1>"The Clothesline of Outfits"</h1>
          <p>
            "Turn up the wind, and see how few clothes it takes to dress for most of your days."
          </p>
        </hgroup>
      </header>
      <div class="yard page-width"><Clothesline/><div class="luggage"><Suitcase/></div></div>
    </Garden>
    <WindBar/>
    <Calendar/>
    <Lists/>
    <Tooltips/>
    <ToastList/>
  </main>
}
