// Gauges that show how near the robot is to needing another battery or a bigger base.
import ../blurbs
import ../physics
import ../wording { kilograms }
import ../workshop

pub view Inspection() {
  live build = workshop.design.robot.build
  live used = physics.watts_used(@build)
  live supplied = physics.watts_supplied(@build)
  live load = physics.load(@build)
  live capacity = physics.capacity(@build)
  live tipping = physics.tipping_degrees(@build)
  live wobble = physics.ramp_degrees() / @tipping

  <section class="inspection" aria-label="Inspection">
    <Gauge label="Power" share={F64(@used) / F64(@supplied)}>
      "Uses {@used} of its {@supplied} watts."
    </Gauge>
    <Gauge label="Load" share={F64(@load) / F64(@capacity)}>
      "Its base holds {kilograms(@load)}, and could hold {kilograms(@capacity)}."
    </Gauge>
    <Gauge label="Wobble" share={@wobble}>
      <strong>{blurbs.steadiness(@wobble)}</strong>
      " It can lean {@tipping.floor().to_fixed(0)}°, and our test ramp is {physics.ramp_degrees().to_fixed(0)}°."
    </Gauge>
  </section>
}

// `share` is how far round the dial the needle is, from 0 to 1.
view Gauge(label: Str, share: F64, children: view()) {
  <div class="gauge">
    <svg class="art" viewBox="-50 -50 100 60" aria-hidden="true">
      <path class="dial" d="M-46 0a46 46 0 0 1 92 0v7h-92z"/>
      <path class="calm" d="M-33 0A33 33 0 0 1 23.3-23.3"/>
      <path class="tight" d="M23.3-23.3A33 33 0 0 1 33 0"/>
      <path
        class="needle glides"
        d="M4 0L0 3L-37 0L0-3Z"
        style.transform="rotate({share * 180.0}deg)"
      />
    </svg>
    <div><h3>{label}</h3><p>children()</p></div>
  </div>
}
