// A net, or as much of one as has been chosen. It hangs from its drawstring down to the origin.
import ../rules/parts { Part, of_kind }
import ./brush { Placed, Strand }
import ./pieces { Piece }

const height = 160.0
const rows = 4

// The children are drawn inside the net, behind its mesh.
pub view Net(parts: [Part], half_width: F64, children: view()) {
  <g class="contraption net">
    for bait in of_kind(parts, :bait) {
      <g class="fitted" data-part={bait.name}>
        <path d="M0 {knot(half_width, 0.0, 0.0).1} V-126"/>
        <Placed x={0} y={-110} size={46}><Piece part={bait}/></Placed>
      </g>
    }
    children()
    // The twine is thinner than a Strand, so that the catch can be seen through it.
    <g class="fitted" data-part="linen">
      <path d={mesh(half_width)} stroke="#231a1799" stroke-width="2.8"/>
      <path d={mesh(half_width)} stroke="#f7edd5" stroke-width="1.2"/>
    </g>
    <g class="fitted" data-part="drawstring">
      <Strand
        d="M{-half_width} {-height} Q0 {48.0 - height} {half_width} {-height}"
        width={4}
        pigment="madder"
      />
      for side in [-1, 1] {
        <Placed x={F64(side) * half_width} y={-height} size={44}>
          <Piece part={:drawstring}/>
        </Placed>
      }
    </g>
    for weight in of_kind(parts, :weight) {
      <g class="fitted" data-part={weight.name}>
        for side in [-1, 0, 1] {
          (x, y) = knot(half_width, F64(side), 1.0)
          <Placed x={x} y={y + 6.0} size={44}><Piece part={weight}/></Placed>
        }
      </g>
    }
  </g>
}

// Each cord zigzags down between two columns of knots, so that it makes diamonds with the next.
fn mesh(half_width: F64) -> Text {
  cords = 2 * (half_width / 18.0).to_int_clamped(1, 40)
  var path = ""
  for cord in 0..cords {
    for step in 0..=2 * rows {
      column = cord + (cord + step) % 2
      (x, y) = knot(half_width, 2.0 * F64(column) / F64(cords) - 1.0, F64(step) / F64(2 * rows))
      path.add("{if step == 0 { "M" } else { "L" }}{x.to_fixed(1)} {y.to_fixed(1)} ")
    }
  }

  path
}

// A point on the net, which sags in the middle and narrows to its foot. `across` runs from -1 to 1,
// and `down` from 0 to 1.
fn knot(half_width: F64, across: F64, down: F64) -> (F64, F64) {
  sag = 24.0 * (1.0 - across * across)
  (across * (half_width - 30.0 * down * down), -height + (height - 14.0) * down + sag)
}
