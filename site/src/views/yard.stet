// The yard from above: the lawn, the wrapper, its pegs and the proved corners.
import ../barrier
import ../game
import ../geometry/point { Point, point_of }
import ../geometry/rings { lawn_radius, track_radius }
import ../geometry/wrapper { Cut, loose_wrapper, pressed_wrapper }
import ../rules/footprint { Footprint }
import ../rules/grid { Peg }
import ../rules/touch { Touch }
import ./svg

// Any children lie on the wrapper, beneath the chalk lines and the pegs.
pub view Yard(children: view()) {
  live among_flags = Footprint.around(game.proved)

  <circle class="track" r={track_radius}/>
  <circle class="lawn" r={lawn_radius}/>
  <polygon class="flattened" points={svg.points(loose_wrapper)}/>
  <Wrapper/>
  <clipPath id="lawn"><circle r={lawn_radius}/></clipPath>
  children()
  <g clip-path="url(#lawn)">
    for line in -7..=7 { <path class="grid" d="M{line} -8V8M-8 {line}H8"/> }
    <ChalkLines cuts={barrier.cuts}/>
  </g>
  if @among_flags is some(ground) {
    <polygon class="among-flags" points={svg.footprint_points(ground)}/>
  }
  <Pegs pegs={game.possible} touches={game.survey.touches}/>
}

pub view ChalkLines(cuts: List<Cut>) {
  for i, cut in cuts key i {
    <path
      class="chalk"
      d="M{cut.distance.round_to(3)} -8v16"
      transform="rotate({cut.outward.angle()})"
    />
  }
}

// A peg is ringed if it's on a barrier's line.
pub view Pegs(pegs: List<Peg>, touches: [Touch]) {
  for peg in pegs key (peg.x, peg.y) {
    is_touched = touches.any(touch => touch.meets(peg))
    <circle
      class="peg"
      class.touched={is_touched}
      cx={peg.x}
      cy={peg.y}
      r={if is_touched { 0.16 } else { 0.07 }}
    />
  }
}

pub view Flags(corners: List<Peg>) {
  for corner in corners key (corner.x, corner.y) { <Flag at={point_of(corner)}/> }
}

pub view Flag(at: Point) {
  <g class="proved" transform="translate({at.x.round_to(3)} {at.y.round_to(3)})">
    <g class="flag">
      <path d="M0 0V-1.05L0.68 -0.8L0 -0.52"/>
      <circle r="0.2"/>
    </g>
  </g>
}

view Wrapper() {
  live outline = svg.points(pressed_wrapper(barrier.cuts))

  <radialGradient id="canvas" gradientUnits="userSpaceOnUse" cx="-1.5" cy="-2" r="9.5">
    <stop offset="0" stop-color="#5c9bd1"/>
    <stop offset="0.7" stop-color="#3672ad"/>
    <stop offset="1" stop-color="#27588c"/>
  </radialGradient>
  <clipPath id="wrapper"><polygon points={@outline}/></clipPath>
  <polygon class="shadow" points={@outline} transform="translate(0.18 0.26)"/>
  <polygon class="wrapper" points={@outline} fill="url(#canvas)"/>
  <g clip-path="url(#wrapper)">
    for fold in 0..11 {
      <g transform="rotate({fold * 33 + fold * fold % 7 * 2}) translate({F64(fold % 3) * 0.7} 0)">
        <path class="fold" d="M0.6 0Q4 -0.1 7.2 1.9L7.2 0.9Q4 -0.4 0.6 0"/>
        <path class="sheen" d="M0.6 0Q4 -0.4 7.2 0.9L7.2 0.3Q4 -0.6 0.6 0"/>
      </g>
    }
    <polygon class="hem" points={@outline}/>
  </g>
}
