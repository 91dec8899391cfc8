// The morning's flight: the gods, their trap, and Loki either in it or away.
import ../rules/road { Place }
import ../rules/rulebook { Rules }
import ../rules/shapes { Shape }
import ../rules/traps { Trap }
import ./beasts { Beast }
import ./brush { Placed }
import ./contraption { Contraption }
import ./hunters { Hunters }
import ./landscape { Landscape }

// The picture is of how the flight ends. If `is_playing`, it first acts out how that came about.
pub view Chase(
  rules: Rules,
  place: Place,
  trap: Trap,
  shape: Shape,
  is_playing: Bool,
  description: Str,
) {
  // A shape that ignores the bait or outruns the hinge is never inside the trap.
  live course: HtmlName = match trap.flaw(shape, rules)?.kind {
    none => "trapped"
    some(:bait) | some(:hinge) => "dashing"
    else => "wriggling"
  }

  <svg
    class="scene by-dawn inked"
    class.playing={is_playing}
    viewBox="0 0 900 380"
    role="img"
    aria-label={description}
  >
    <circle class="sun" cx="770" cy="170" r="74" stroke="none"/>
    <Landscape place={place}/>
    if shape is :salmon | :seal { <Water/> }
    <Hunters/>
    <g transform="translate(540 338) scale(1.15)">
      <g class="runner {@course}" data-shape={shape.name}>
        if not trap.catches(shape, rules) {
          <path class="wind" d="M-58 -62 h-26 M-62 -44 h-36 M-58 -26 h-20"/>
        }
        <Placed x={0} y={-44} size={104}><Beast shape={shape}/></Placed>
      </g>
      <g class="cage"><Contraption parts={trap.parts()}></Contraption></g>
    </g>
  </svg>
}

view Water() {
  <path class="woad" stroke="none" d="M400 310 Q640 298 900 302 V380 H330 Q390 350 400 310Z"/>
  <path
    stroke="#c9dfe3"
    d="M400 366 q12 -8 24 0 t24 0 M700 330 q12 -8 24 0 t24 0 t24 0 M790 360 q12 -8 24 0 t24 0"
  />
}
