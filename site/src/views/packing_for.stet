// The part of the wind's bar that names what she's packing for, and opens the ticks that choose it.
import icons { Icon }
import locale
import widgets/dialog
import widgets/floating { Placement }
import widgets/menus
import ../rules/choice { Choice, all_months, all_weekdays }
import ../rules/occasion { Occasion, occasion_name, occasions_or_none }
import ../rules/snapshot { Snapshot }
import ../state/changes { Refused }
import ../state/closet
import ../state/weather

pub view PackingFor() {
  fn tick_everything() {
    weather.pack_for(Choice.everything())
    Window.focus("packing-for")
  }

  <div class="packing-for" class.narrowed={weather.is_narrowed}>
    <menus.Popover
      id="packing-for"
      class="small"
      popup_label="Packing for"
      popup_class="choice-panel"
      placement={Placement { side: :top, gap: 14 }}
    >
      view label() {
        <span>"Packing for " <strong>{weather.choice.title()}</strong></span>
        <Icon name={icons.chevrons_up_down}/>
      }
      <Panel/>
    </menus.Popover>
    if weather.is_narrowed {
      <button class="ghost small" aria-label="Tick everything" on.click={tick_everything()}>
        <Icon name={icons.rotate_ccw}/><span class="wide-only">"Tick everything"</span>
      </button>
    }
  </div>
}

view Panel() {
  <div class="groups">
    <Group
      title="Months"
      options={all_months.map(month => (month, locale.month_name(month)))}
      ticked={weather.choice.months}
      on.change={weather.pack_for(Choice { ..weather.choice, months: value })}
    />
    <Group
      title="Days of the week"
      options={all_weekdays.map(weekday => (weekday, locale.weekday_name(weekday)))}
      ticked={weather.choice.weekdays}
      on.change={weather.pack_for(Choice { ..weather.choice, weekdays: value })}
    />
    <Group
      title="Occasions"
      options={occasions_or_none.map(occasion => (occasion, occasion_name(occasion)))}
      ticked={weather.choice.occasions}
      on.change={weather.pack_for(Choice { ..weather.choice, occasions: value })}
    />
    <Labeling/>
  </div>
}

// `options` has each thing that can be ticked, with its name.
view Group<T: Key + Copy + Owned>(
  title: Str,
  options: [(T, Text)],
  ticked: Set<T>,
  on.change: Set<T>,
) {
  fn set_ticked(option: T, is_ticked: Bool) {
    var changed = copy ticked
    if is_ticked { changed.add(option) } else { changed.swap_remove(option) }
    on.change(changed)
  }

  <div class="group" role="group" aria-label={title}>
    <header>
      <h3>{title}</h3>
      <button
        class="ghost small"
        aria-label="All {title.lower_ascii()}"
        on.click={on.change(Set.of(options.map(((option, _)) => option)))}
      >
        "All"
      </button>
    </header>
    for (option, name) in options key name {
      <div class="option">
        <label>
          <input
            type="checkbox"
            checked={ticked.has(option)}
            on.change={set_ticked(option, checked)}
          />
          {name}
        </label>
        <button class="ghost small" aria-label="Only {name}" on.click={on.change(Set.of([option]))}>
          "only"
        </button>
      </div>
    }
  </div>
}

view Labeling() {
  live count = closet.wardrobe.unlabeled_days(weather.choice).size

  <div class="labeling" role="group" aria-labelledby="labeling-title">
    <p id="labeling-title">
      "Days that count: {weather.counted.diary.size.with_commas()}. Label the {@count.with_commas()} with no occasion as"
    </p>
    for occasion in Occasion.all {
      <button
        class="small"
        aria-label="Label them as {occasion.label}"
        disabled={@count == 0}
        on.click={ask_to_label(occasion)}
      >
        {occasion.label}
      </button>
    }
  </div>
}

// This is outside the panel, which closes for the question.
action ask_to_label(occasion: Occasion) {
  skip if running

  menus.close_popover()
  (chosen, seen) = (copy weather.choice, copy closet.current)
  if await confirm_labeling(chosen, occasion, seen) {
    await changes.label(chosen, occasion, seen) catch Refused(_) {}
  }
}

pub fn confirm_labeling(chosen: Choice, occasion: Occasion, seen: Snapshot) -> Bool {
  claim if result { dialog.confirm returned true }

  days = seen.wardrobe.unlabeled_days(chosen).size.with_noun("day", "days")
  await dialog.confirm(
    "Label {days} as {occasion.label}?",
    detail: "You're packing for {chosen.title()}. Only the days that count and have no occasion will change, and one Undo takes it all back.",
    accept: "Label",
  )
}
