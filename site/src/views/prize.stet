// The reward for leaving nobody out.
import ../rules/crops { Crop }
import ./produce { Vegetable, Zucchini }

const confetti_count = 35

pub view Prize() {
  <div class="prize">
    for i in 0..confetti_count {
      // The primes scatter the pieces across the window, and in time.
      <svg
        class="confetti"
        viewBox="-24 -24 48 48"
        aria-hidden="true"
        style.left="{i * 37 % 97}%"
        style.animation-delay="{i * 211 % 1300}ms"
      >
        <Vegetable crop={Crop.all[i % Crop.all.size]}/>
      </svg>
    }
    <div class="pinned" role="img" aria-label="A blue ribbon"><Ribbon/></div>
  </div>
}

pub view Ribbon() {
  <svg class="ribbon" viewBox="-56 -56 112 150" aria-hidden="true">
    <path d="M-28 20-42 86-22 76-10 92 0 40 10 92 22 76 42 86 28 20Z" fill="#2f62c4"/>
    <circle class="frill" r="44" pathLength="16"/>
    <circle r="36" fill="#fffaeb" stroke="#f0c040" stroke-width="6"/>
    <g transform="rotate(-40) scale(0.72)"><Zucchini/></g>
    <path d="M-19-19A27 27 0 0 1 19 19 27 27 0 0 1-19-19L19 19" class="ban"/>
  </svg>
}
