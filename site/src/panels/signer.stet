// A sketch of someone signing. It blurs as the score falls, and waves at the step's frame rate.
import ../rules/edge { Step }
import ../rules/units { max_score }

pub view Signer(step: Step) {
  live blur = 5.0 * (1.0 - F64(step.score) / F64(max_score)).pow(1.15)

  <svg viewBox="0 0 160 100" aria-hidden="true" style.filter="blur({@blur}px)">
    <rect class="backdrop" x="-20" y="-20" width="200" height="140"/>
    <path class="shirt" d="M58 120V88q0-20 26-23h28q26 3 26 23v32z"/>
    <path class="neck" d="M91 52h14v14q-7 7-14 0z"/>
    <ellipse class="hair" cx="98" cy="32" rx="20" ry="21"/>
    <ellipse class="skin" cx="98" cy="39" rx="15.5" ry="18"/>
    <path class="hair" d="M81 35q2-20 19-18 14 1 15 17-12-2-17-10-5 9-17 11z"/>
    <path class="features" d="M92 38v1.5M104 38v1.5M93 47q5 5 10 0"/>
    <g class="arm" style.animation-timing-function="steps({step.format.fps})">
      <path class="sleeve" d="M56 112L46 76"/>
      <Hand/>
    </g>
  </svg>
}

// Each finger is an outline with a thinner line of skin on top, so that blur runs them together.
view Hand() {
  fingers = "M35 52L29 30M41 50L39 24M47 50L49 25M51 53L58 32M52 64L65 55"

  <path class="finger-edges" d={fingers}/>
  <path class="palm" d="M32 52q11-6 22 0l1 13q-2 10-10 10t-11-9z"/>
  <path class="fingers" d={fingers}/>
  <path class="creases" d="M36 58q7-3 13-2M47 61q-4 4-2 9"/>
}
