// The controls for the selected cut.
import icons { Icon }
import ./loaf { Cut, Notches, Slant }
import ./shape
import ./words
import ./workshop

pub view Inspector() {
  <section class="card inspector" aria-label="Selected cut" tabindex="-1">
    if workshop.bench.selected is some(index) and workshop.bench.selected_cut() is some(cut) {
      <header>
        <h2>"Cut {index + 1}"</h2>
        <Place cut={cut}/>
        <button
          class="ghost small icon"
          aria-label="Remove this cut"
          on.click={workshop.change(it => it.remove_cut())}
        >
          <Icon name={icons.trash_2}/>
        </button>
      </header>
      <Slants cut={cut}/>
      <Dial cut={cut}/>
      <button
        class="small repeat"
        disabled={not workshop.bench.can_repeat()}
        on.click={workshop.repeat()}
      >
        "Repeat from here"
      </button>
    } else if workshop.loaf.cuts.is_empty() {
      <p class="prompt"><Icon name={icons.slice}/>"Click the loaf to make your first cut."</p>
    } else {
      <p class="prompt">
        <Icon name={icons.rotate_cw}/>"Pick a numbered cut to slant and twist it."
      </p>
    }
  </section>
}

view Place(cut: Cut) {
  <div class="place">
    <button
      class="small icon"
      aria-label="Move toward the heel"
      on.click={workshop.change(it => it.slide_by(-1))}
    >
      <Icon name={icons.chevron_left}/>
    </button>
    <output>"at {cut.at} cm"</output>
    <button
      class="small icon"
      aria-label="Move toward the tip"
      on.click={workshop.change(it => it.slide_by(1))}
    >
      <Icon name={icons.chevron_right}/>
    </button>
  </div>
}

view Slants(cut: Cut) {
  <div class="slant" role="group" aria-label="Slant">
    <h3>"Slant"</h3>
    <div class="slants">
      for slant in Slant.all {
        <button
          class="plain"
          aria-label={words.slant(slant)}
          aria-pressed={slant == cut.slant}
          disabled={not workshop.bench.can_slant(slant)}
          on.click={workshop.change(it => it.set_slant(slant))}
        >
          <svg viewBox="-12 -9 24 18" aria-hidden="true">
            <rect x="-12" y="-4.5" width="24" height="9" rx="2"/>
            <line y1="-8.5" y2="8.5" transform="rotate({slant.degrees})"/>
          </svg>
          "{slant.degrees.abs()}°"
        </button>
      }
    </div>
    <p class="corner">{corner(cut)}</p>
  </div>
}

fn corner(cut: Cut) -> Text {
  degrees = shape.corner_degrees(cut)
  if degrees == 0 {
    "Still straight. Twist it to turn a corner."
  } else {
    "The loaf turns by {degrees}° here."
  }
}

// The notches are laid out like the hours of a clock, around the two faces of the cut.
view Dial(cut: Cut) {
  live narrow = 27.0 * F64(cut.slant.degrees).to_radians().cos()

  <div class="twist" role="group" aria-label="Twist">
    <h3>"Twist"</h3>
    <div class="dial">
      <svg viewBox="-50 -50 100 100" aria-hidden="true">
        <ellipse class="fixed" rx="27" ry={@narrow}/>
        <g transform="rotate({shape.twist_degrees(cut)})">
          <ellipse rx="27" ry={@narrow}/>
          <path d="M0 0 V-31"/>
        </g>
      </svg>
      for notch in 0..loaf.notches_per_turn { <Notch notch={notch} is_set={notch == cut.twist}/> }
    </div>
  </div>
}

view Notch(notch: Notches, is_set: Bool) {
  live angle = shape.degrees_of(notch).to_radians()

  <button
    class="plain"
    aria-label={words.twist(notch)}
    aria-pressed={is_set}
    style.left="{50.0 + 41.5 * @angle.sin()}%"
    style.top="{50.0 - 41.5 * @angle.cos()}%"
    on.click={workshop.change(it => it.set_twist(notch))}
  >
    "{notch}"
  </button>
}
