// Loki at his fire, with a trap taking shape in the smoke.
import ../rules/parts { Part }
import ../rules/road { Place }
import ../rules/rulebook { Rules }
import ../rules/saga { Vision }
import ../rules/shapes { Shape, disguises }
import ../rules/traps { Trap, assemble }
import ./beasts { Beast }
import ./brush { Eye, Placed, Strand }
import ./contraption { Contraption }
import ./landscape { Landscape, Stars }
import ./pieces { Piece }

// Where the shapes come to rest, measured from the foot of the trap.
const outside: List<(F64, F64)> = [
  (-178, -140), (186, -140), (-206, -72), (214, -72), (-176, -8), (184, -8), (-108, -184),
  (120, -196),
]

const inside: List<(F64, F64)> = [
  (-26, -16), (26, -16), (-48, -54), (48, -54), (0, -54), (-42, -92), (42, -92), (0, -16),
]

// `ashes` has the traps that have been burned, each of which leaves a heap.
pub view Fireside(
  rules: Rules,
  place: Place,
  parts: [Part],
  is_sprung: Bool,
  ashes: [Vision],
  description: Str,
) {
  <svg class="scene by-night inked" viewBox="0 0 900 380" role="img" aria-label={description}>
    <Stars/>
    <Landscape place={place}/>
    <g class="glow" stroke="none">
      <circle cx="250" cy="310" r="170"/>
      <circle cx="250" cy="310" r="120"/>
      <circle cx="250" cy="310" r="76"/>
    </g>
    <Smoke/>
    <Placed x={120} y={268} size={176}><SeatedLoki/></Placed>
    <Placed x={250} y={296} size={112}><Fire/></Placed>
    for i, vision in ashes key i {
      <g transform="translate({310 + ashes[..i].sum(heap_width)} 0)">
        if vision.trap.is_net(rules) {
          <NetHeap clues={vision.clues}/>
        } else {
          <CageHeap clues={vision.clues}/>
        }
      </g>
    }
    <g transform="translate(615 252)">
      <Contraption rules={rules} parts={parts}>
        if is_sprung and assemble(parts) is some(trap) {
          <Trial rules={rules} trap={trap} key={trap}/>
        }
      </Contraption>
    </g>
  </svg>
}

// Three nets' heaps just fit beside the fire.
fn heap_width(vision: Vision) -> Int { 8 + 46 * vision.clues.size }

// A net's parts lie on its pattern.
view NetHeap(clues: [Part]) {
  <g class="pattern">
    <path class="iron" d="M0 376 q0 -22 22 -22 h146 q22 0 22 22Z"/>
    <path
      stroke="#ddd3cb"
      stroke-width="1.4"
      d="M11 358 {"l14 16 l14 -16 ".repeat(6)} M11 374 {"l14 -16 l14 16 ".repeat(6)}"
    />
  </g>
  for i, part in clues key part {
    <g class="clue fitted" data-part={part.name}>
      <Placed x={26.0 + 46.0 * F64(i)} y={338} size={44}><Piece part={part}/></Placed>
    </g>
  }
}

// A cage's one part is half buried.
view CageHeap(clues: [Part]) {
  for part in clues key part {
    <g class="clue fitted" data-part={part.name}>
      <Placed x={26} y={346} size={44}><Piece part={part}/></Placed>
      <path class="iron" d="M0 368 q10 -14 26 -9 q16 -5 26 9Z"/>
    </g>
  }
}

// Every shape tries the trap. Those that slip it burst out, and the rest are left inside.
view Trial(rules: Rules, trap: Trap) {
  for i, shape in disguises.filter(shape => trap.catches(shape, rules)) key shape {
    <g class="held fitted" data-shape={shape.name}>
      <Placed x={inside[i].0} y={inside[i].1} size={46}><Beast shape={shape}/></Placed>
    </g>
  }
  for i, shape in trap.slipped_by(rules) key shape { <Runaway shape={shape} order={i}/> }
}

view Runaway(shape: Shape, order: Int) {
  (x, y) = outside[order]

  <g
    class="runaway"
    data-shape={shape.name}
    style.translate="{x}px {y}px"
    style.animation-delay="{order * 130}ms"
  >
    <g transform="scale({if x < 0.0 { -1 } else { 1 }} 1)">
      <Placed x={0} y={0} size={70}><Beast shape={shape}/></Placed>
    </g>
  </g>
}

view Smoke() {
  <g class="smoke" stroke="none">
    <circle cx="274" cy="226" r="8"/>
    <circle cx="298" cy="196" r="13"/>
    <circle cx="332" cy="166" r="19"/>
    <path d="M400 230 a56 56 0 0 1 -6 -104 a62 62 0 0 1 76 -72 a80 60 0 0 1 110 -24 a86 60 0 0 1 120 2 a76 60 0 0 1 108 36 a58 58 0 0 1 52 84 a56 56 0 0 1 -22 92 a70 46 0 0 1 -104 34 a100 44 0 0 1 -124 4 a90 44 0 0 1 -112 -4 a66 48 0 0 1 -98 -48Z"/>
  </g>
}

view Fire() {
  <g class="flames" stroke="none">
    <path
      class="madder"
      d="M24 84 Q6 58 26 34 Q28 46 36 48 Q32 20 54 0 Q52 26 68 38 Q74 32 74 24 Q98 58 76 84Z"
    />
    <path class="flame" d="M32 84 Q20 64 36 50 L42 60 Q40 38 54 24 Q56 46 68 54 Q82 68 68 84Z"/>
    <path class="gold" d="M42 84 Q32 70 52 50 Q70 72 58 84Z"/>
  </g>
  <Strand d="M18 94 L80 80" width={7} pigment="bark"/>
  <Strand d="M20 80 L82 94" width={7} pigment="wood"/>
  for spark in 0..4 {
    <circle
      class="spark gold"
      cx={32 + spark * 12}
      cy="30"
      r="1.5"
      stroke="none"
      style.animation-delay="{spark * -830}ms"
    />
  }
}

view SeatedLoki() {
  <g stroke-width="1.6">
    <path class="madder" d="M44 34 Q16 44 8 94 H50Z"/>
    <path class="iron" d="M18 96 Q16 76 34 76 H52 Q60 84 58 96Z"/>
    <Strand d="M44 72 L74 66 L72 92 h10" width={8} pigment="bark"/>
    <path class="moss" d="M42 34 L58 38 L56 62 L64 64 L62 79 L30 79 Q28 52 42 34Z"/>
    <path d="M32 64 L56 62"/>
    <path class="flame" d="M64 12 Q60 0 46 2 L49 6 L32 5 L40 13 L28 18 L39 22 L32 32 L50 32Z"/>
    <path class="bone" d="M46 18 Q56 18 64 12 L66 20 L72 26 L66 28 L64 39 Q46 38 46 18Z"/>
    <Strand d="M46 45 L66 59 L68 45" width={6} pigment="moss"/>
    <circle class="bone" cx="67" cy="41" r="4.2"/>
    <path d="M56 18.5 l7 1.5 M57 29 q3 4 8 2"/>
    <Eye x={61} y={23}/>
  </g>
}
