// A button for a garment, which opens a card about it.
import icons { Icon }
import widgets/floating { Placement }
import widgets/menus
import ../art/drawing { Picture }
import ../rules/companions { usual_companions }
import ../rules/garment { capitalized }
import ../rules/wardrobe { Id }
import ../state/changes
import ../state/closet
import ../state/editing
import ../state/spotlight
import ../state/weather
import ./merge_menu { MergeMenu }
import ./wording { wear_of }

pub view GarmentButton(id: Id, children: view(), ...button) {
  <div
    on.pointerenter={spotlight.point_at(id)}
    on.pointerleave={spotlight.point_at(none)}
    on.focusin={spotlight.focus_on(id)}
    on.focusout={spotlight.focus_on(none)}
  >
    <menus.Popover
      popup_label="About {closet.title(id)}"
      popup_class="garment-card"
      placement={Placement { align: :center }}
      ...
    >
      view label() { children() }
      <Card id={id}/>
    </menus.Popover>
  </div>
}

view Card(id: Id) {
  var was_hanging = weather.now.remaining.has(id)
  live is_pinned = closet.wardrobe.pinned.has(id)
  live companions = usual_companions(closet.wardrobe, id)

  // Otherwise the card would fly off with its garment.
  task close_when_blown {
    run while @was_hanging and not weather.now.remaining.has(id)

    menus.close_popover()
  }

  fn toggle_pin() {
    menus.close_popover()
    changes.set_pinned(id, not @is_pinned)
  }

  fn open_editor() {
    menus.close_popover()
    editing.open(:garment(id))
  }

  <div class="about">
    <h3>{closet.title(id)}</h3>
    <p class="facts">"{capitalized(wear_of(id))}. {fate(id)}"</p>
    if not @companions.is_empty() {
      <h4>"Usually worn with"</h4>
      <ul class="companions">
        for companion in @companions {
          <li>
            <Picture garment={closet.wardrobe.garments[companion.id]}/>
            "{closet.title(companion.id)} "
            <small>{companion.days.with_noun("day", "days")}</small>
          </li>
        }
      </ul>
    }
    <footer>
      <button class.primary={not @is_pinned} on.click={toggle_pin()}>
        <Icon name={if @is_pinned { icons.pin_off } else { icons.pin }}/>
        if @is_pinned { "Unpin" } else { "Pin to the line" }
      </button>
      <button on.click={open_editor()}><Icon name={icons.pencil}/>"Edit"</button>
      <div class="merge"><MergeMenu id={id}/></div>
    </footer>
  </div>
}

fn fate(id: Id) -> Text {
  gust = weather.order.find(id) else return "Pinned, so it never blows away."
  if gust < weather.strength {
    "Blew away in gust {gust + 1}."
  } else {
    "Holds on until gust {gust + 1}."
  }
}
