// The page's title, and the buttons that change the wardrobe.
import icons { Icon }
import ../state/closet
import ../state/editing
import ../state/today

pub view Masthead() {
  <header class="page-width">
    <hgroup>
      <h1>"The Clothesline of Outfits"</h1>
      <p>"Turn up the wind, and see how few clothes it takes to dress for most of your days."</p>
    </hgroup>
    <div class="tools">
      <button on.click={editing.open(:new_garment)}>
        <Icon name={icons.shirt}/>"Add a garment"
      </button>
      <button class="primary" on.click={editing.open(:day(today.date))}>
        <Icon name={icons.calendar_plus}/>
        if closet.wardrobe.diary.has(today.date) { "Change today" } else { "Log today" }
      </button>
    </div>
  </header>
}
