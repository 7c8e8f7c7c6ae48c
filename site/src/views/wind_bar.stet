// The wind's controls, and the figures that follow them. It stays in sight as the page scrolls.
import icons { Icon }
import ../rules/coverage { percent_of, strongest_covering }
import ../state/closet
import ../state/weather
import ./packing_for { PackingFor }
import ./wording { cost_of }

const goals = [90, 75, 50]

live day_count = weather.counted.diary.size

pub view WindBar() {
  <section class="wind-bar page-width" aria-label="The wind">
    <PackingFor/>
    <Figures/>
    <Dial/>
    <Goals/>
  </section>
}

view Figures() {
  live (left, covered) = (weather.now.remaining.size, weather.now.covered.size)

  <div class="figures" role="status" aria-busy={weather.turn_to.running}>
    <p>
      <strong>{@left.with_commas()}</strong>
      " of {closet.wardrobe.garments.size.with_noun("garment", "garments")} left"
    </p>
    if @day_count == 0 {
      <p class="no-days">"No logged day counts"</p>
    } else {
      <p class="covered">
        <strong>"{percent_of(@covered, @day_count)}%"</strong>
        " {@covered.with_commas()} of {@day_count.with_noun("day", "days")} covered"
      </p>
    }
  </div>
}

view Dial() {
  live most = weather.order.size

  <div class="dial">
    <p class="wind-name"><Icon name={icons.wind}/>{weather.force.label}</p>
    <p class="forecast">{forecast()}</p>
    <button
      class="icon"
      aria-label="Less wind"
      disabled={weather.setting == 0}
      on.click={weather.turn_to(weather.setting - 1)}
    >
      <Icon name={icons.minus}/>
    </button>
    <div class="track">
      <CoverageBars/>
      <input
        type="range"
        aria-label="Wind"
        aria-valuetext="{weather.setting.with_noun("garment", "garments")} blown away"
        min="0"
        max={@most}
        disabled={@most == 0}
        value={weather.setting}
        on.input={weather.turn_to(value)}
      />
    </div>
    <button
      class="icon"
      aria-label="More wind"
      disabled={weather.setting == @most}
      on.click={weather.turn_to(weather.setting + 1)}
    >
      <Icon name={icons.plus}/>
    </button>
  </div>
}

// Over each notch of the slider is a bar, as tall as the share of days that it would leave covered.
view CoverageBars() {
  live notches = max(weather.order.size, 1)

  <div class="bars" style.--notches={@notches} aria-hidden="true">
    for strength, days in weather.coverage key strength {
      <span
        class.passed={strength < weather.strength}
        class.current={strength == weather.strength}
        style.left="{F64(strength * 100) / F64(@notches)}%"
        style.height="{percent_of(days, @day_count)}%"
      ></span>
    }
  </div>
}

view Goals() {
  <div class="goals" role="group" aria-labelledby="goals-label">
    <p id="goals-label">"Find the capsule that covers…"</p>
    for goal in goals {
      strength = strongest_covering(weather.coverage, goal)
      <button
        aria-pressed={weather.setting > 0 and weather.setting == strength}
        aria-label="Cover {goal}% of my days"
        disabled={@day_count == 0}
        on.click={weather.turn_to(strength)}
      >
        "{goal}%"
      </button>
    }
  </div>
}

fn forecast() -> Text {
  if closet.wardrobe.garments.is_empty() { return "There's nothing on the line yet." }
  if weather.now.remaining.is_empty() { return "Everything has blown away." }
  if closet.wardrobe.diary.is_empty() { return "Log a day, so the wind knows what you wear." }
  if @day_count == 0 { return "Tick more days, or log one that counts." }
  id = weather.next_to_go else return "Only pinned clothes are left."
  "Next to go: {closet.title(id)}, losing {cost_of(weather.strength)}"
}
