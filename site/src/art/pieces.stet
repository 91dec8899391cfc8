// The parts of traps, each by itself.
import ../rules/parts { Part }
import ./brush { Eye, Picture, Strand }

pub view PartPicture(part: Part) {
  <Picture data-part={part.name}><Piece part={part}/></Picture>
}

pub view Piece(part: Part) {
  match part {
    :rope => <Rope
      d="M90 84 Q50 92 26 78 C-6 56 20 14 52 16 C90 20 88 68 54 68 C28 66 30 36 52 37 Q64 40 58 50"
      width={9}
    />
    :chain => <Chain/>
    :horsehair => <Horsehair/>
    :linen => <Linen/>
    :log => <Driftwood/>
    :pot => <Pot/>
    :stones => <Stones/>
    :anvil => <Anvil/>
    :honey => <Honeycomb/>
    :herring => <Herring/>
    :apple => <Apple/>
    :gold => <GoldRing/>
    :gate => <Gate/>
    :bough => <Bough/>
    :jaws => <Jaws/>
    :drawstring => <Drawstring/>
  }
}

pub view Rope(d: Str, width: F64) {
  <Strand d={d} width={width} pigment="ochre"/>
  <path d={d} stroke-width={width} stroke-dasharray="1.3 7" stroke-linecap="butt"/>
}

view Chain() {
  <g transform="rotate(-45 50 50)">
    <Strand d="M14 38 h16 a12 12 0 0 1 0 24 h-16 a12 12 0 0 1 0 -24Z" width={6} pigment="slate"/>
    <Strand d="M70 38 h16 a12 12 0 0 1 0 24 h-16 a12 12 0 0 1 0 -24Z" width={6} pigment="slate"/>
    <Strand d="M31 50 H69" width={8} pigment="iron"/>
  </g>
}

view Horsehair() {
  <path
    class="bark"
    d="M16 12 L28 6 Q40 30 62 36 Q88 44 94 76 L82 66 L84 92 L70 74 L62 94 Q60 68 42 58 Q20 44 16 12Z"
  />
  <path d="M28 30 Q38 46 56 52 Q68 60 70 74 M36 30 Q48 42 64 46 Q78 52 82 66"/>
  <Strand d="M20 30 L36 21" width={6} pigment="madder"/>
}

view Linen() {
  <Strand d="M60 76 Q76 92 84 80 T96 78" width={2} pigment="bone"/>
  <circle class="bone" cx="46" cy="48" r="34"/>
  <path d="M16 34 Q44 36 62 78 M24 23 Q54 28 71 70 M37 16 Q66 24 78 58 M13 54 L32 39 M18 66 L42 47 M28 76 L50 57 M43 81 L56 68"/>
}

view Driftwood() {
  <path class="wood" d="M38 46 L44 24 L56 26 L54 46Z"/>
  <path class="wood" d="M14 46 L80 40 V82 L14 84 Q0 64 14 46Z"/>
  <ellipse class="bone" cx="80" cy="61" rx="14" ry="21"/>
  <ellipse cx="80" cy="61" rx="6" ry="10"/>
  <path d="M18 57 L48 54 M30 66 H58 M16 75 H42"/>
}

view Pot() {
  <Strand d="M32 32 C6 24 6 54 22 56 M68 32 C94 24 94 54 78 56" width={4} pigment="clay"/>
  <path class="clay" d="M30 14 H70 L64 28 C94 44 82 76 66 88 H34 C18 76 6 44 36 28Z"/>
  <path d="M36 28 H64 M21 56 l10 -8 l9 10 l10 -10 l10 10 l9 -10 l10 8 M24 68 H76"/>
}

view Stones() {
  <path class="ice" d="M28 54 Q24 26 50 24 Q76 26 72 56Z"/>
  <path class="slate" d="M5 76 Q4 50 30 50 Q54 52 54 76 Q52 88 28 88 Q6 88 5 76Z"/>
  <path class="iron" d="M48 76 Q48 52 72 52 Q96 56 95 76 Q94 88 70 88 Q48 88 48 76Z"/>
  <path d="M15 68 q3 -8 11 -9 M40 38 q3 -5 9 -5"/>
}

view Anvil() {
  <path
    class="iron"
    d="M3 34 H30 V28 H94 V44 Q70 48 70 62 Q70 72 86 76 V88 H26 V76 Q44 72 44 62 Q44 54 30 52 Q12 48 3 34Z"
  />
  <path d="M30 34 V44 M38 37 H84 M34 80 H78"/>
}

view Honeycomb() {
  <path class="gold" d="M50 70 Q38 90 50 95 Q62 90 50 70Z"/>
  for cell, (x, y) in [(50, 8), (33, 37), (67, 37)] key cell {
    <path class="gold" d="M{x} {y} l17 10 v19 l-17 10 l-17 -10 v-19Z"/>
    <circle class="ochre" cx={x} cy={y + 20} r="7"/>
  }
}

view Herring() {
  <path class="woad" d="M24 52 L5 36 L10 54 L5 72Z M46 40 l6 -12 l12 10Z"/>
  <path class="ice" d="M20 54 Q58 18 96 54 Q58 84 20 54Z"/>
  <path d="M74 42 Q67 54 74 65 M32 54 H62 M42 49 l-4 5 l4 5 M54 47 l-5 7 l5 7"/>
  <Eye x={83} y={51}/>
}

view Apple() {
  <path class="madder" d="M50 32 C18 14 4 52 26 80 Q38 94 50 86 Q62 94 74 80 C96 52 82 14 50 32Z"/>
  <path class="moss" d="M52 22 Q60 4 80 10 Q72 26 52 22Z"/>
  <path d="M50 36 Q50 20 44 12 M26 50 q1 -9 9 -11"/>
}

view GoldRing() {
  <Strand d="M50 34 a26 26 0 1 0 0.1 0Z" width={10} pigment="gold"/>
  <path class="madder" d="M50 16 l13 14 l-13 14 l-13 -14Z"/>
  <Strand d="M80 10 v14 M73 17 h14" width={1.5} pigment="gold"/>
}

view Gate() {
  <Strand d="M38 20 V84 M60 20 V84 M82 16 V88" width={4} pigment="wood"/>
  <Strand
    d="M16 30 q11 -7 22 0 t22 0 t26 0 M16 46 q11 7 22 0 t22 0 t26 0 M16 60 q11 -7 22 0 t22 0 t26 0 M16 74 q11 7 22 0 t22 0 t26 0"
    width={4}
    pigment="ochre"
  />
  <Strand d="M15 9 V92" width={7} pigment="bark"/>
}

view Bough() {
  <path d="M84 42 V84"/>
  <Strand d="M18 90 C10 20 62 -2 84 42" width={7} pigment="wood"/>
  <Strand d="M84 78 V92" width={5} pigment="bark"/>
  <path class="moss" d="M28 34 Q8 32 6 12 Q26 14 28 34Z M56 22 Q62 42 46 54 Q40 36 56 22Z"/>
}

view Jaws() {
  <path class="slate" d="M48 80 Q0 66 12 14 L28 20 L21 31 L35 36 L27 46 L42 50 L36 60 L50 66Z"/>
  <path class="slate" d="M52 80 Q100 66 88 14 L72 20 L79 31 L65 36 L73 46 L58 50 L64 60 L50 66Z"/>
  <Strand d="M20 88 H80" width={6} pigment="iron"/>
  <circle class="iron" cx="50" cy="76" r="10"/>
  <Eye x={50} y={76}/>
}

view Drawstring() {
  <Strand d="M50 46 C2 52 8 94 50 92 C92 94 98 52 50 46" width={4} pigment="madder"/>
  <Strand d="M50 44 Q46 18 22 12 M50 44 Q56 20 80 14" width={4} pigment="madder"/>
  <rect class="wood" x="39" y="35" width="22" height="16" rx="6"/>
}
