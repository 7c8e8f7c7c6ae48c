// The form that says what was worn on a day, and for what occasion.
import icons { Icon }
import locale
import time { Date }
import unicode
import widgets/toasts
import ../art/drawing { Picture }
import ../art/figure { Figure, Worn }
import ../rules/companions { favorite_outfits }
import ../rules/garment { Kind }
import ../rules/occasion { Occasion, occasion_name, occasions_or_none }
import ../rules/revision { Revision }
import ../rules/wardrobe { Id, Outfit }
import ../state/changes { Refused }
import ../state/closet
import ../state/editing { can_open }
import ../state/weather
import ./form_dialog { FormDialog }
import ./garment_editor { GarmentEditor }

pub view DayEditor(day: Date, on.go_to: Date, on.close) {
  live logged: Outfit = closet.wardrobe.diary.get(day) else []
  var revision = Revision {}
  var is_adding_garment = false
  live can_go_back = day.plus_days(-1) is some(before) and can_open(before)
  live ticked = @revision.outfit(closet.wardrobe, day)
  live outfit = closet.wardrobe.in_order(@ticked)
  live occasion = @revision.occasion(closet.wardrobe, day)

  fn wear(worn: [Id]) {
    @revision = Revision.to_wear(Set.of(worn), @occasion, closet.wardrobe, day)
  }

  fn wear_for(picked: Occasion?) {
    @revision = Revision.to_wear(@ticked, picked, closet.wardrobe, day)
  }

  fn put_on(id: Id) { wear(@outfit + [id]) }
  fn take_off(id: Id) { wear(@outfit.filter(other => other != id)) }

  // Returns false if the change was refused, in which case the editor stays open with her work.
  fn save(worn: [Id]) -> Bool {
    await changes.log(day, worn, @occasion) catch Refused(_) { return false }
    toasts.show(
      "{locale.date(day, :long)} is {if worn.is_empty() { "cleared" } else { "logged" }}."
    )

    true
  }

  fn save_and_close(worn: [Id]) {
    if await save(worn) { await on.close() }
  }

  fn save_and_go_back() {
    if await save(@outfit) { await on.go_to(day.plus_days(-1) else return) }
  }

  <FormDialog
    class="day-editor"
    title={locale.date(day, :full)}
    has_changes={@ticked != Set.of(@logged) or @occasion != closet.wardrobe.occasions.get(day)}
    on.close={on.close()}
  >
    <form on.submit={await save_and_close(@outfit)}>
      <div class="editor-body">
        <Preview outfit={@outfit}/>
        <div class="choices">
          <Favorites on.pick={wear(value)}/>
          <Occasions picked={@occasion} on.pick={wear_for(value)}/>
          <Picker
            ticked={@ticked}
            on.tick={put_on(value)}
            on.untick={take_off(value)}
            on.new_garment={@is_adding_garment = true}
          />
        </div>
      </div>
      <footer>
        if not @logged.is_empty() {
          <button type="button" class="ghost danger aside" on.click={await save_and_close([])}>
            "Clear this day"
          </button>
        }
        <button type="button" class="ghost" on.click={on.close()}>"Cancel"</button>
        <button
          type="button"
          disabled={@outfit.is_empty() or not @can_go_back}
          on.click={await save_and_go_back()}
        >
          "Save and go back a day"
        </button>
        <button class="primary" disabled={@outfit.is_empty()}>"Save"</button>
      </footer>
    </form>
  </FormDialog>
  if @is_adding_garment {
    <GarmentEditor id={none} on.add={put_on(value)} on.close={@is_adding_garment = false}/>
  }
}

view Preview(outfit: [Id]) {
  live missing = outfit.filter(id => not weather.now.remaining.has(id))

  <figure class="preview">
    <Figure
      outfit={outfit.map(id => Worn {
        garment: closet.wardrobe.garments[id],
        is_missing: @missing.has(id),
      })}
    />
    <figcaption>
      if outfit.is_empty() { "Pick what you wore." } else { {closet.titles(outfit)} }
      if not @missing.is_empty() {
        " " <small>"The wind has taken {closet.titles(@missing)}."</small>
      }
    </figcaption>
  </figure>
}

view Favorites(on.pick: Outfit) {
  live favorites = favorite_outfits(closet.wardrobe, 7)

  if not @favorites.is_empty() {
    <fieldset class="tiles favorites">
      <legend>"An old favorite"</legend>
      for outfit in @favorites key outfit {
        <button
          type="button"
          class="plain"
          aria-label="Wear {closet.titles(outfit)}"
          on.click={on.pick(outfit)}
        >
          <Figure outfit={outfit.map(id => Worn { garment: closet.wardrobe.garments[id] })}/>
        </button>
      }
    </fieldset>
  }
}

view Occasions(picked: Occasion?, on.pick: Occasion?) {
  <fieldset class="occasions">
    <legend>"Occasion"</legend>
    for i, occasion in occasions_or_none key i {
      <label>
        <input
          type="radio"
          name="occasion"
          checked={occasion == picked}
          on.change={on.pick(occasion)}
        />
        {occasion_name(occasion)}
      </label>
    }
  </fieldset>
}

table heading(kind: Kind) -> Str {
  :top    => "Tops"
  :layer  => "Layers"
  :dress  => "Dresses"
  :bottom => "Bottoms"
  :shoes  => "Shoes"
  :extra  => "Extras"
}

view Picker(ticked: Set<Id>, on.tick: Id, on.untick: Id, on.new_garment) {
  live everything = closet.wardrobe.in_order(Set.of(closet.wardrobe.garments.keys()))
  var search = ""
  live found = @everything.filter(id => closet.wardrobe.garments[id].is_found_by(@search))

  <fieldset class="picker">
    <legend>"What you wore"</legend>
    <div class="finder">
      // Enter would save the day, with or without Shift.
      <input
        type="search"
        aria-label="Search your clothes"
        placeholder="Search"
        autocomplete="off"
        value={edit @search}
        on.keydown={if event.key == "Enter" { event.prevent_default() }}
      />
      <button type="button" on.click={on.new_garment()}>
        <Icon name={icons.plus}/>"Something new"
      </button>
    </div>
    <div role="status">
      if @found.is_empty() and not unicode.trim(@search).is_empty() {
        <p class="no-match">"Nothing matches “{unicode.trim(@search)}”."</p>
      }
    </div>
    for kind in Kind.all {
      ids = @found.filter(id => closet.wardrobe.garments[id].shape.kind == kind)
      if ids.is_empty() { continue }
      <h3>{heading(kind)}</h3>
      <div class="tiles" role="group" aria-label={heading(kind)}>
        for id in ids {
          <label class="tile">
            <input
              type="checkbox"
              checked={ticked.has(id)}
              on.change={if checked { on.tick(id) } else { on.untick(id) }}
            />
            <Picture garment={closet.wardrobe.garments[id]}/>
            {closet.title(id)}
          </label>
        }
      </div>
    }
  </fieldset>
}
