// The form that describes a garment.
import unicode
import widgets/dialog
import widgets/toasts
import ../art/drawing { Picture }
import ../rules/garment { Color, Garment, Pattern, Shape, capitalized, max_nickname_size }
import ../rules/snapshot { Snapshot }
import ../rules/wardrobe { Id, NameTaken }
import ../state/changes
import ../state/closet
import ./form_dialog { FormDialog }

const first_suggestion = Garment { shape: :tee, color: :sky }
const double_press_ms = 500.0

// With no `id`, this adds a garment.
pub view GarmentEditor(id: Id?, on.add: Id, on.close) {
  var last_saved: Garment = if id is some(known) {
    closet.wardrobe.garments[known]
  } else {
    first_suggestion
  }

  var draft = @last_saved
  var refused: Garment? = none

  // The time stamp of the press that last hung a garment and left this open.
  var added_at: F64? = none

  // Trimming a nickname from a backup would be a change that she neither made nor could see.
  live garment = if @draft == @last_saved {
    @draft
  } else {
    Garment { ..@draft, nickname: unicode.trim(@draft.nickname) }
  }

  // Returns false if the name or the change was refused, in which case the editor stays open.
  fn save() -> Bool {
    {
      if id is some(known) {
        await changes.describe(known, @garment)
      } else {
        await on.add(await hang_up(@garment))
      }
    } catch problem {
      if problem is NameTaken(_) { @refused = @garment }
      return false
    }

    true
  }

  fn save_and_go_on(press: PointerEvent) {
    // The rest of a double press would hang the next garment before she had described it.
    if @added_at is some(at) and @garment == @last_saved {
      if press.click_count > 1 or press.time_stamp - at < double_press_ms { return }
    }

    if not await save() { return }
    @draft.nickname = ""
    @last_saved = @draft
    @added_at = press.time_stamp
  }

  action delete(known: Id) {
    skip if running

    seen = copy closet.current
    if await confirm_deletion(known, seen) {
      await on.close()
      changes.delete(known, seen)
    }
  }

  <FormDialog
    title={if id is none { "Add a garment" } else { "Edit a garment" }}
    has_changes={@garment != @last_saved}
    on.close={on.close()}
  >
    <form on.submit={if await save() { await on.close() }}>
      <div class="editor-body">
        <figure class="preview">
          <Picture garment={@garment}/>
          <figcaption>{@garment.title()}</figcaption>
        </figure>
        <Choices garment={edit @draft}/>
      </div>
      <footer>
        if @refused == @garment {
          <p class="alert danger" role="alert">
            "You already have “{@garment.title()}”. Give this one a nickname of its own."
          </p>
        }
        if id is some(known) {
          <button type="button" class="ghost danger aside" on.click={delete(known)}>
            "Delete"
          </button>
        }
        <button type="button" class="ghost" on.click={on.close()}>
          if @added_at is none { "Cancel" } else { "Close" }
        </button>
        if id is none {
          <button type="button" on.click={await save_and_go_on(event)}>
            "Hang it and add another"
          </button>
        }
        <button class="primary">
          if id is none { "Hang it up" } else { "Save" }
        </button>
      </footer>
    </form>
  </FormDialog>
}

view Choices(edit garment: Garment) {
  <div class="choices">
    <fieldset class="tiles">
      <legend>"Shape"</legend>
      for shape in Shape.all {
        <label class="tile">
          <input
            type="radio"
            name="shape"
            checked={@garment.shape == shape}
            on.change={@garment.shape = shape}
          />
          <Picture garment={Garment { ..@garment, shape }}/>
          {capitalized(shape.noun)}
        </label>
      }
    </fieldset>
    <fieldset class="swatches">
      <legend>"Color"</legend>
      for color in Color.all {
        <input
          type="radio"
          name="color"
          aria-label={capitalized(color.name)}
          style.background-color={color.paint}
          checked={@garment.color == color}
          on.change={@garment.color = color}
        />
      }
    </fieldset>
    <fieldset class="tiles">
      <legend>"Pattern"</legend>
      for pattern in Pattern.all {
        <label class="tile">
          <input
            type="radio"
            name="pattern"
            checked={@garment.pattern == pattern}
            on.change={@garment.pattern = pattern}
          />
          <Picture garment={Garment { ..@garment, pattern }}/>
          {capitalized(pattern.name)}
        </label>
      }
    </fieldset>
    <label>
      "Nickname (optional)"
      <input maxlength={max_nickname_size} autocomplete="off" value={edit @garment.nickname}/>
    </label>
  </div>
}

fn hang_up(garment: Garment) -> Id {
  id = await changes.add(garment)
  toasts.show("“{garment.title()}” is on the line.", kind: :success)
  id
}

pub fn confirm_deletion(id: Id, seen: Snapshot) -> Bool {
  claim if result { dialog.confirm returned true }

  days = seen.wardrobe.days_worn(id)
  detail = if days == 0 {
    "It was never worn, so the diary won't change."
  } else {
    "It will also be taken out of {days.with_noun("day", "days")} in the diary, as if it had never been worn."
  }

  await dialog.confirm(
    "Delete “{seen.wardrobe.garments[id].title()}”?",
    detail: detail,
    accept: "Delete it",
    is_destructive: true,
  )
}
