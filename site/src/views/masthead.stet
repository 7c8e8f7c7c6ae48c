// The page's title, and the buttons that change the wardrobe.
import icons { Icon }
import ../state/changes
import ../state/closet
import ../state/editing
import ../state/today

pub view Masthead() {
  <header id="masthead" class="page-width">
    <hgroup>
      <h1>"The Clothesline of Outfits"</h1>
      <p>"Pin what you love, turn up the wind, and see how few clothes cover most of your days."</p>
    </hgroup>
    <div class="tools">
      <button
        class="icon ghost"
        aria-label="Undo"
        data-tip="Undo"
        disabled={not changes.can_undo}
        on.click={changes.undo()}
      >
        <Icon name={icons.undo_2}/>
      </button>
      <button
        class="icon ghost"
        aria-label="Redo"
        data-tip="Redo"
        disabled={not changes.can_redo}
        on.click={changes.redo()}
      >
        <Icon name={icons.redo_2}/>
      </button>
      <button on.click={editing.open(:new_garment)}>
        <Icon name={icons.shirt}/>"Add a garment"
      </button>
      <button class="primary" on.click={editing.open_today()}>
        <Icon name={icons.calendar_plus}/>
        if closet.wardrobe.diary.has(today.date) { "Change today" } else { "Log today" }
      </button>
    </div>
  </header>
}
