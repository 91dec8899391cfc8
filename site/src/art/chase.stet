// The morning's flight: the gods, their trap, and Loki either in it or away.
import ../rules/road { Place }
import ../rules/rulebook { Rules }
import ../rules/shapes { Shape }
import ../rules/traps { Trap }
import ./beasts { Beast }
import ./brush { Placed, Strand }
import ./contraption { Contraption }
import ./hunters { Hunters, Kvasir, Odin, Thor }
import ./landscape { Landscape }
import ./net { Net }

// The picture is of how the flight ends. If `is_playing`, it first acts out how that came about.
pub view Chase(
  rules: Rules,
  place: Place,
  trap: Trap,
  shape: Shape,
  is_playing: Bool,
  description: Str,
) {
  <svg
    class="scene by-dawn inked"
    class.playing={is_playing}
    viewBox="0 0 900 380"
    role="img"
    aria-label={description}
  >
    <circle class="sun" cx="770" cy="170" r="74" stroke="none"/>
    <Landscape place={place}/>
    if place.is_dragged_with(trap, rules) {
      <Dragging trap={trap}><Runner rules={rules} trap={trap} shape={shape}/></Dragging>
    } else {
      if shape is :salmon | :seal { <Water/> }
      <Hunters/>
      <g transform="translate(540 338) scale(1.15)">
        <Runner rules={rules} trap={trap} shape={shape}/>
        <g class="cage"><Contraption rules={rules} parts={trap.parts()}></Contraption></g>
      </g>
    }
  </svg>
}

view Runner(rules: Rules, trap: Trap, shape: Shape) {
  // A shape that ignores the bait or outruns the hinge is never inside the trap.
  live course: HtmlName = match trap.flaw(shape, rules)?.kind {
    none => "trapped"
    some(:bait) | some(:hinge) => "dashing"
    else => "wriggling"
  }

  <g class="runner {@course}" data-shape={shape.name}>
    if not trap.catches(shape, rules) {
      <path class="wind" d="M-58 -62 h-26 M-62 -44 h-36 M-58 -26 h-20"/>
    }
    <Placed x={0} y={-44} size={104}><Beast shape={shape}/></Placed>
  </g>
}

// Odin and Thor wade the river with the net between them. The children are drawn inside it.
view Dragging(trap: Trap, children: view()) {
  <g class="dragging">
    <path class="river" stroke="none" d="M0 246 {"q25 -12 50 0 t50 0 ".repeat(9)} V380 H0Z"/>
    <path
      class="ice"
      stroke="none"
      d="M76 254 q4 -26 28 -16 q14 -22 36 -6 q20 -18 38 0 q24 -14 34 6 q24 -6 28 16Z"
    />
    <g class="hauled" stroke-width="1.7">
      <Placed x={196} y={256} size={190}><Odin/></Placed>
      <g transform="translate(1400 0) scale(-1 1)">
        <Placed x={700} y={250} size={184}><Thor/></Placed>
      </g>
      <Strand d="M246 262 L284 178 M604 178 L644 238" width={4} pigment="madder"/>
    </g>
    <g transform="translate(444 338)">
      children()
      <g class="hauled"><Net parts={trap.parts()} half_width={160}></Net></g>
    </g>
    <path
      class="river"
      stroke="none"
      opacity="0.35"
      d="M0 286 {"q25 12 50 0 t50 0 ".repeat(9)} V380 H0Z"
    />
    <path
      stroke="#c9dfe3"
      d="M150 290 q12 -8 24 0 t24 0 t24 0 M664 290 q12 -8 24 0 t24 0 t24 0 M800 266 q12 -8 24 0 t24 0 M120 364 q12 -8 24 0 t24 0"
    />
    <path class="slate" d="M-4 384 V262 Q50 246 104 262 Q124 320 100 384Z"/>
    <g stroke-width="1.7"><Placed x={44} y={208} size={120}><Kvasir/></Placed></g>
  </g>
}

view Water() {
  <path class="woad" stroke="none" d="M400 310 Q640 298 900 302 V380 H330 Q390 350 400 310Z"/>
  <path
    stroke="#c9dfe3"
    d="M400 366 q12 -8 24 0 t24 0 M700 330 q12 -8 24 0 t24 0 t24 0 M790 360 q12 -8 24 0 t24 0"
  />
}
