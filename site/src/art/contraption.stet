// A whole trap, or as much of one as has been chosen. It stands on the origin, and is about 280
// units wide and 210 high.
import ../rules/parts { Part, of_kind }
import ../rules/rulebook { Rules }
import ./brush { Placed, Strand }
import ./net { Net }
import ./pieces { Piece, Rope }

const half_width = 88.0
const height = 150.0

// The children are drawn inside the trap, behind its cords.
pub view Contraption(rules: Rules, parts: [Part], children: view()) {
  if rules.make_net_of(parts) {
    <Net parts={parts} half_width={116}>children()</Net>
  } else {
    <Cage parts={parts}>children()</Cage>
  }
}

view Cage(parts: [Part], children: view()) {
  <g class="contraption">
    for bait in of_kind(parts, :bait) {
      <g class="fitted" data-part={bait.name}>
        <path d="M0 -150 V-120"/>
        <Placed x={0} y={-104} size={52}><Piece part={bait}/></Placed>
      </g>
    }
    children()
    if of_kind(parts, :cord).first() is some(cord) {
      <g class="fitted" data-part={cord.name} key={cord}><Mesh cord={cord}/></g>
    } else {
      <path d={mesh(2, 0)} stroke-dasharray="2 9" opacity="0.5"/>
    }
    for hinge in of_kind(parts, :hinge) {
      <g class="fitted" data-part={hinge.name}><Mechanism hinge={hinge}/></g>
    }
    for weight in of_kind(parts, :weight) {
      <g class="fitted" data-part={weight.name}>
        <Placed x={-half_width} y={-12} size={56}><Piece part={weight}/></Placed>
        <Placed x={half_width} y={-12} size={56}><Piece part={weight}/></Placed>
      </g>
    }
  </g>
}

view Mesh(cord: Part) {
  match cord {
    :rope => <Rope d={mesh(4, 2)} width={4}/>
    :chain => <Links d={mesh(4, 1)}/>
    :horsehair => <path d={mesh(12, 2)} stroke-width="1.2" stroke="#5d3b22"/>
    else => <g stroke="#231a1788"><Strand d={mesh(8, 6)} width={1.6} pigment="bone"/></g>
  }
}

view Links(d: Str) {
  <path d={d} stroke-width="3.5"/>
  <g stroke-dasharray="7 12">
    <Strand d={d} width={6} pigment="slate"/>
    <path d={d} stroke-width="1.6"/>
  </g>
}

view Mechanism(hinge: Part) {
  match hinge {
    :gate => <g transform="rotate(8) scale(-1 1)">
      <Placed x={122} y={-48} size={92}>
        <g transform="matrix(-1 0 0 1 100 0)"><Piece part={hinge}/></g>
      </Placed>
    </g>
    :bough => {
      <path d="M0 -186 V-150"/>
      <Strand d="M128 0 C150 -160 80 -226 0 -186" width={8} pigment="wood"/>
      <path
        class="moss"
        d="M112 -150 q2 -28 30 -32 q0 28 -30 32Z M62 -194 q-22 8 -20 32 q24 -8 20 -32Z"
      />
    }
    :jaws => <g transform="scale(1 -1)">
      <Placed x={0} y={170} size={84}><Piece part={hinge}/></Placed>
    </g>
    else => {
      <Strand d="M-88 -34 Q0 -8 88 -34 Q124 -50 112 -110" width={4} pigment="madder"/>
      <g transform="scale(1 -1)">
        <Placed x={112} y={122} size={64}><Piece part={hinge}/></Placed>
      </g>
    }
  }
}

// The path of a dome, with `ribs` cords from its top to the ground and `hoops` cords round it.
fn mesh(ribs: Int, hoops: Int) -> Text {
  var path = "M{-half_width} 0 Q0 16 {half_width} 0"
  for rib in 0..ribs {
    across = 2.0 * F64(rib) / F64(ribs - 1) - 1.0
    x = half_width * across
    foot = 8.0 * (1.0 - across * across)
    path.add(" M0 {-height} C{x * 0.8} {-height} {x} {-height / 2.0} {x} {foot}")
  }

  for hoop in 1..=hoops {
    (x, y) = outer_rib_at(0.15 + 0.85 * F64(hoop) / F64(hoops + 1))
    path.add(" M{-x} {y} Q0 {y + 16.0} {x} {y}")
  }

  path
}

// A point on the curve of the outermost rib, from 0 at its top to 1 at the ground.
fn outer_rib_at(t: F64) -> (F64, F64) {
  s = 1.0 - t
  (top, shoulder, side, foot) = (s * s * s, 3.0 * s * s * t, 3.0 * s * t * t, t * t * t)
  (half_width * (0.8 * shoulder + side + foot), -height * (top + shoulder + side / 2.0))
}
