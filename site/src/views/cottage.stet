// Drawings of a house and its wish list, which fit in a yard round the origin.
import ../point { Point }
import ../rules/crops { Crop }
import ../rules/town { House }
import ./produce { Vegetable }

// Where a house's own basket stands, and where one that it's given is set down.
pub const garden = Point(-48.0, 0.0)
pub const doorstep = Point(6.0, 42.0)

const wish_spacing = 43

pub view Cottage(house: House, is_lit: Bool) {
  <g class="cottage">
    <rect x="30" y="-72" width="12" height="16" rx="2" fill="#b9694a"/>
    <rect x="-28" y="-34" width="86" height="52" fill="#fff6e0"/>
    <path d="M-22-63H50L66-29H-38Z" fill={house.surplus.color}/>
    <path d="M-4 18V-10A10 10 0 0 1 16-10V18Z" fill="#9a6238"/>
    <rect class="window" class.lit={is_lit} x="27" y="-18" width="21" height="21" rx="2"/>
    <path d="M37.5-18V3M27-7.5H48M11 2V3"/>
    <rect x="-34" y="17" width="98" height="8" rx="3" fill="#c99a62"/>
    <text x="14" y="-38">{house.name}</text>
  </g>
}

// The wish that an arrow has promised to meet is ringed, and has a tick right under it.
pub view WishList(wishes: [Crop], promised: Crop?) {
  width = wishes.size * wish_spacing + 8

  <g class="wishes" transform="translate(4 53)">
    <rect class="bubble" x={-width / 2} y="-24" width={width} height="48" rx="24"/>
    <path class="bubble" d="M-6-22.5 2-35 9-22.5"/>
    for i, wish in wishes key i {
      <g class="wish" transform="translate({(2 * i + 1 - wishes.size) * wish_spacing / 2} 0)">
        if wish == promised { <circle class="ring" r="23"/> }
        <g transform="scale(0.95)"><Vegetable crop={wish}/></g>
        if wish == promised {
          <g class="tick"><circle cy="25" r="10"/><path d="M-5 25-1 29 5 21"/></g>
        }
      </g>
    }
  </g>
}
