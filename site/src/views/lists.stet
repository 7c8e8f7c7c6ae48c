// What's in the suitcase and what has blown away, by name.
import icons { Icon }
import widgets/toasts
import ../art/drawing { Picture }
import ../rules/garment { capitalized }
import ../rules/wardrobe { Id }
import ../state/closet
import ../state/weather
import ./garment_card { GarmentButton }

pub view Lists() {
  <div class="lists page-width">
    <PackingList/>
    <BlownList/>
  </div>
}

view PackingList() {
  <section class="packing-list" aria-labelledby="packing-title">
    <header>
      <h2 id="packing-title">"In the suitcase"</h2>
      <button
        class="ghost small"
        disabled={weather.survivors.is_empty()}
        on.click={copy_packing_list()}
      >
        <Icon name={icons.clipboard_list}/>"Copy the list"
      </button>
    </header>
    if weather.survivors.is_empty() { <p>"There's nothing to pack."</p> }
    <ul tabindex="-1">
      for id in weather.survivors {
        days = closet.wardrobe.days_worn(id)
        worn = if days == 0 { "never worn" } else { "worn on {days.with_noun("day", "days")}" }
        <Entry
          id={id}
          note={if closet.wardrobe.pinned.has(id) { "Pinned, {worn}" } else { capitalized(worn) }}
        />
      }
    </ul>
  </section>
}

view BlownList() {
  <section class="blown-list" aria-labelledby="blown-title">
    <header><h2 id="blown-title">"Gone with the wind"</h2></header>
    if weather.now.blown.is_empty() {
      <p>
        "Nothing yet. Whatever blows away lands here, in order, and you can pin it to get it back."
      </p>
    }
    <ol tabindex="-1">
      for gust, id in weather.now.blown key id {
        <Entry id={id} note="Gust {gust + 1}, lost {weather.cost_of(gust)}"/>
      }
    </ol>
  </section>
}

view Entry(id: Id, note: Str) {
  <li>
    <GarmentButton id={id} class="entry plain">
      <Picture garment={closet.wardrobe.garments[id]}/>
      <span>"{closet.title(id)} " <small>{note}</small></span>
    </GarmentButton>
  </li>
}

action copy_packing_list() {
  skip if running

  if await Clipboard.write(weather.survivors.map(id => closet.title(id)).join("\n")) {
    toasts.show("The packing list is copied.", kind: :success)
  } else {
    toasts.show("This browser wouldn't copy the list.", kind: :error)
  }
}
