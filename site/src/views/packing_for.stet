// The part of the wind's bar that names what she's packing for, and opens the ticks that choose it.
import icons { Icon }
import locale
import widgets/floating { Placement }
import widgets/menus
import ../rules/choice { Choice, all_months, all_weekdays }
import ../rules/occasion { occasion_name, occasions_or_none }
import ../state/closet
import ../state/weather

pub view PackingFor() {
  fn tick_everything() {
    weather.pack_for(Choice.everything())
    Window.focus("packing-for")
  }

  <div class="packing-for" class.narrowed={weather.is_narrowed}>
    <menus.Popover
      id="packing-for"
      class="small"
      popup_label="Packing for"
      popup_class="choice-panel"
      placement={Placement { side: :top, gap: 14 }}
    >
      view label() {
        <span>"Packing for " <strong>{weather.choice.title()}</strong></span>
        <Icon name={icons.chevrons_up_down}/>
      }
      <Panel/>
    </menus.Popover>
    if weather.is_narrowed {
      <button class="ghost small" aria-label="Tick everything" on.click={tick_everything()}>
        <Icon name={icons.rotate_ccw}/><span class="wide-only">"Tick everything"</span>
      </button>
    }
  </div>
}

view Panel() {
  live (counted, logged) = (weather.counted.diary.size, closet.wardrobe.diary.size)

  <div class="groups">
    <Group
      title="Months"
      options={all_months.map(month => (month, locale.month_name(month)))}
      ticked={weather.choice.months}
      on.change={weather.pack_for(Choice { ..weather.choice, months: value })}
    />
    <Group
      title="Days of the week"
      options={all_weekdays.map(weekday => (weekday, locale.weekday_name(weekday)))}
      ticked={weather.choice.weekdays}
      on.change={weather.pack_for(Choice { ..weather.choice, weekdays: value })}
    />
    <Group
      title="Occasions"
      options={occasions_or_none.map(occasion => (occasion, occasion_name(occasion)))}
      ticked={weather.choice.occasions}
      on.change={weather.pack_for(Choice { ..weather.choice, occasions: value })}
    />
    <p class="tally">"Days that count: {@counted} of {@logged}"</p>
  </div>
}

// `options` has each thing that can be ticked, with its name.
view Group<T: Key + Copy + Owned>(
  title: Str,
  options: [(T, Text)],
  ticked: Set<T>,
  on.change: Set<T>,
) {
  fn set_ticked(option: T, is_ticked: Bool) {
    var changed = copy ticked
    if is_ticked { changed.add(option) } else { changed.swap_remove(option) }
    on.change(changed)
  }

  <div class="group" role="group" aria-label={title}>
    <header>
      <h3>{title}</h3>
      <button
        class="ghost small"
        aria-label="All {title.lower_ascii()}"
        on.click={on.change(Set.of(options.map(((option, _)) => option)))}
      >
        "All"
      </button>
    </header>
    for (option, name) in options key name {
      <div class="option">
        <label>
          <input
            type="checkbox"
            checked={ticked.has(option)}
            on.change={set_ticked(option, checked)}
          />
          {name}
        </label>
        <button class="ghost small" aria-label="Only {name}" on.click={on.change(Set.of([option]))}>
          "only"
        </button>
      </div>
    }
  </div>
}
