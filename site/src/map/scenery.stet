// The countryside and its roads, which are the same for every day.
import ../rules/roads { roads }
import ./geometry { curve_of }

const woods: List<(Int, Int)> = [
  (205, 92), (470, 185), (812, 215), (45, 428), (452, 432), (655, 28),
]

pub view Scenery() {
  <path
    class="downs"
    d="M0 -50H850V150C770 190 720 120 640 150S520 200 450 130 330 170 240 120 90 150 0 110Z"
  />
  <path class="town" d="M40 300C60 270 130 290 150 320S150 390 100 395 20 340 40 300Z"/>
  <path class="town" d="M335 320C350 280 430 275 465 305S490 385 430 398 320 365 335 320Z"/>
  <path
    class="town"
    d="M85 165C110 135 170 150 205 185S300 215 300 255 220 285 185 250 55 215 85 165Z"
  />
  <path
    class="river"
    d="M485 -50C470 50 500 100 490 140S505 250 520 300 500 380 545 430 560 480 555 520"
  />
  <path class="lake" d="M700 520C690 430 730 400 780 405S840 385 850 380V520Z"/>
  for at, (x, y) in woods key at { <Wood x={x} y={y}/> }
  for at, road in roads key at { <path class="verge" d={curve_of(road).path()}/> }
  for at, road in roads key at { <path class="road" d={curve_of(road).path()}/> }
}

view Wood(x: Int, y: Int) {
  <g class="wood" transform="translate({x} {y})">
    <path d="M-14 -12l8 17h-16zM0 -19l9 20h-18zM13 -9l8 17h-16zM-2 -1l8 17h-16z"/>
  </g>
}
