// The sky and the lawn, behind whatever stands in them.

pub view Garden(children: view()) {
  <div class="garden">
    <svg class="sky" viewBox="0 0 1200 400" preserveAspectRatio="xMidYMin slice" aria-hidden="true">
      <circle class="sun" cx="740" cy="70" r="42"/>
      for (x, y) in [(90, 210), (560, 120), (900, 300), (1090, 130)] key x {
        <path
          class="cloud"
          d="M{x} {y}a20 20 0 0 1 12-38 34 34 0 0 1 64-10 26 26 0 0 1 42 16 16 16 0 0 1 2 32Z"
        />
      }
    </svg>
    <svg class="hills" viewBox="0 0 1200 200" preserveAspectRatio="none" aria-hidden="true">
      <path class="far" d="M0 70Q170 10 380 55T780 45Q990 -5 1200 40V200H0Z"/>
      <path class="near" d="M0 125Q300 80 620 112T1200 85V200H0Z"/>
    </svg>
    children()
  </div>
}
