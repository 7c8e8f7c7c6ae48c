// What's in the suitcase and what has blown away, by name.
import icons { Icon }
import widgets/toasts
import ../art/drawing { Picture }
import ../rules/garment { capitalized }
import ../rules/wardrobe { Id }
import ../state/closet
import ../state/weather
import ./garment_card { GarmentButton }
import ./wording { cost_of, wear_of }

pub view Lists() {
  <div class="lists page-width">
    <PackingList/>
    <BlownList/>
  </div>
}

view PackingList() {
  <section class="packing-list" aria-labelledby="packing-title">
    <header>
      <h2 id="packing-title">"In the suitcase"</h2>
      <CopyButton ids={weather.survivors} label="Copy the list" done="The packing list is copied."/>
    </header>
    if weather.survivors.is_empty() { <p>"There's nothing to pack."</p> }
    <ul tabindex="-1">
      for id in weather.survivors {
        worn = wear_of(id)
        <Entry
          id={id}
          note={if closet.wardrobe.pinned.has(id) { "Pinned, {worn}" } else { capitalized(worn) }}
        />
      }
    </ul>
  </section>
}

view BlownList() {
  <section class="blown-list" aria-labelledby="blown-title">
    <header>
      <h2 id="blown-title">"Gone with the wind"</h2>
      <CopyButton
        ids={weather.now.blown}
        label="Copy the list of what's gone"
        done="The list of what's gone is copied."
      />
    </header>
    if weather.now.blown.is_empty() {
      <p>
        "Nothing yet. Whatever blows away lands here, in order, and you can pin it to get it back."
      </p>
    }
    <ol tabindex="-1">
      for gust, id in weather.now.blown key id {
        <Entry id={id} note="Gust {gust + 1}, lost {cost_of(gust)}">
          if weather.is_narrowed { " " <small>{capitalized(wear_of(id))}</small> }
        </Entry>
      }
    </ol>
  </section>
}

view Entry(id: Id, note: Str, children: view()) {
  <li>
    <GarmentButton id={id} class="entry plain">
      <Picture garment={closet.wardrobe.garments[id]}/>
      <span>"{closet.title(id)} " <small>{note}</small>children()</span>
    </GarmentButton>
  </li>
}

// `label` lets a screen reader tell the two buttons apart.
view CopyButton(ids: [Id], label: Str, done: Str) {
  action copy_names() {
    skip if running

    var lines = ids.map(id => closet.title(id))
    if weather.is_narrowed { lines.insert(0, "Packing for {weather.choice.title()}") }
    if await Clipboard.write(lines.join("\n")) {
      toasts.show(done, kind: :success)
    } else {
      toasts.show("This browser wouldn't copy the list.", kind: :error)
    }
  }

  <button class="ghost small" aria-label={label} disabled={ids.is_empty()} on.click={copy_names()}>
    <Icon name={icons.clipboard_list}/>"Copy the list"
  </button>
}
