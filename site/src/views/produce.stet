// Drawings of vegetables. Each crop fits a circle of radius 20 or so round the origin.
import ../rules/crops { Crop }

pub view Vegetable(crop: Crop) {
  <g class="vegetable" data-crop={crop.name}>
    match crop {
      :tomato => <Tomato/>
      :corn => <Corn/>
      :eggplant => <Eggplant/>
      :carrot => <Carrot/>
      :peas => <Peas/>
      :garlic => <Garlic/>
      :radish => <Radish/>
    }
  </g>
}

view Tomato() {
  <ellipse cy="2" rx="17" ry="15" fill="#e8402f"/>
  <path d="M0-11-10-14-6-8-11-4-3-5 0 0 3-5 11-4 6-8 10-14Z" fill="#4fa53f"/>
  <path d="M0-9Q0-15 3-17" fill="none" stroke-width="2.5"/>
  <path class="shine" d="M-12 3Q-11 9-6 11"/>
}

view Corn() {
  <g transform="rotate(25)">
    <path d="M0-20C9-20 10 0 8 12H-8C-10 0-9-20 0-20Z" fill="#ffd63a"/>
    <path d="M-3-17V9M3-17V9M-6-12H6M-7-6H7M-7 0H7" stroke="#cf9410" stroke-width="1.1"/>
    <path d="M0 19C-12 19-11 6-15-1-6 0 1 8 0 19Z" fill="#7dc250"/>
    <path d="M-2 19C12 20 11 7 15 1 6 1-1 9-2 19Z" fill="#5aab44"/>
  </g>
}

view Eggplant() {
  <path d="M3-12C1-4-6-3-12 1-21 8-14 20-3 18 9 16 17 2 14-9Z" fill="#7a3fb0"/>
  <path d="M0-9C2-18 16-18 17-4L11-8 8-4 6-10Z" fill="#5aab44"/>
  <path d="M11-14 14-18" stroke-width="3"/>
  <path class="shine" d="M-11 9Q-10 5-4 3"/>
}

view Carrot() {
  <g transform="rotate(38)">
    <path d="M0-8C-9-12-10-17-8-20L-3-15C-4-25 4-25 3-15L8-20C10-17 9-12 0-8Z" fill="#5aab44"/>
    <path d="M-8-6C-8-13 8-13 8-6 8 4 3 19 0 22-3 19-8 4-8-6Z" fill="#fb8a1e"/>
    <path d="M-7-2H-1M6 4H1M-4 10H0" stroke="#b9560c" stroke-width="1.3"/>
  </g>
}

view Peas() {
  <g transform="rotate(-35)">
    <path d="M-21 0C-12-13 12-13 21-3 14 13-12 14-21 0Z" fill="#2b8a45"/>
    for x in [-10, 0, 10] { <circle cx={x} r="5.2" fill="#a8e063" stroke-width="1"/> }
  </g>
}

view Garlic() {
  <path d="M-3-18H3C3-7 17-7 17 5 17 20-17 20-17 5-17-7-3-7-3-18Z" fill="#f0f3fb"/>
  <path d="M-2-7C-10 1-9 10-5 14M2-7C10 1 9 10 5 14" fill="none" stroke="#6d95c4"/>
}

view Radish() {
  <path d="M0-5C-13-7-15-15-11-19-4-19 0-13 0-5 0-13 4-19 11-19 15-15 13-7 0-5Z" fill="#5aab44"/>
  <path d="M0-8C17-8 17 11 3 15L0 21-3 15C-17 11-17-8 0-8Z" fill="#f45fa4"/>
  <path d="M-8 12Q0 8 8 12L3 15 0 21-3 15Z" fill="#fff"/>
  <path class="shine" d="M-8 3Q-8-2-4-3"/>
}

// It lies on its side, and is about 64 long.
pub view Zucchini() {
  <g class="vegetable zucchini">
    <path d="M26-4 35-6 36 1 26 3Z" fill="#b4c46a"/>
    <path d="M-23-9Q0-6 22-8C31-8 32 6 23 7Q0 12-23 10C-35 9-35-10-23-9Z" fill="#2c7438"/>
    <path d="M-25-3Q0 0 23-3M-23 5Q0 7 21 3" fill="none" stroke="#93cf6c" stroke-dasharray="9 4"/>
  </g>
}

pub view Basket(crop: Crop) {
  <g transform="translate(-14 -8) rotate(-14) scale(0.8)"><Vegetable crop={crop}/></g>
  <g transform="translate(14 -8) rotate(14) scale(0.8)"><Vegetable crop={crop}/></g>
  <g transform="translate(0 -18) scale(1.15)"><Vegetable crop={crop}/></g>
  <g class="wicker">
    <path d="M-26 3H26L21 22Q0 26-21 22Z" fill="#d9a25b"/>
    <path d="M-23 14H23M-13 5-11 23M0 5V24M13 5 11 23" stroke="#a36c2e"/>
    <rect x="-29" y="0" width="58" height="7" rx="3.5" fill="#ebbd78"/>
  </g>
}
