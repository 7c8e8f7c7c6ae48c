// The sky and the lawn, behind whatever stands in them.

// `wind` is from 0 to 1, and the styles of everything inside can read it.
pub view Garden(wind: F64, children: view()) {
  <div class="garden" class.windy={wind > 0.0} style.--wind={wind}>
    <svg class="sky" viewBox="0 0 1200 400" preserveAspectRatio="xMidYMin slice" aria-hidden="true">
      <circle class="sun" cx="760" cy="160" r="42"/>
      for (x, y) in [(90, 210), (560, 120), (900, 300), (1090, 130)] key x {
        <path
          class="cloud"
          d="M{x} {y}a20 20 0 0 1 12-38 34 34 0 0 1 64-10 26 26 0 0 1 42 16 16 16 0 0 1 2 32Z"
        />
      }
    </svg>
    for i, (left, top) in [(0, 16), (35, 36), (10, 58), (58, 24), (50, 70)] key i {
      <svg
        class="streak"
        viewBox="0 0 420 70"
        style.left="{left}%"
        style.top="{top}%"
        style.animation-delay="{i * -530}ms"
        aria-hidden="true"
      >
        <path d="M4 50q90-26 180-4t130-12c14-22-22-36-28-12s50 46 130 22M60 64q60-14 120 0"/>
      </svg>
    }
    <svg class="hills" viewBox="0 0 1200 200" preserveAspectRatio="none" aria-hidden="true">
      <path class="far" d="M0 70Q170 10 380 55T780 45Q990 -5 1200 40V200H0Z"/>
      <path class="near" d="M0 125Q300 80 620 112T1200 85V200H0Z"/>
    </svg>
    children()
  </div>
}
