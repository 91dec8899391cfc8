// Loki's shapes. They all face right.
import ../rules/shapes { Shape }
import ./brush { Eye, Picture, Strand }

pub view ShapePicture(shape: Shape) {
  <Picture data-shape={shape.name}><Beast shape={shape}/></Picture>
}

pub view Beast(shape: Shape) {
  match shape {
    :salmon => <Salmon/>
    :seal => <Seal/>
    :falcon => <Falcon/>
    :fly => <Fly/>
    :mare => <Mare/>
    :hare => <Hare/>
    :adder => <Adder/>
    :crone => <Crone/>
    :himself => <RunningLoki/>
  }
}

view Salmon() {
  <path class="madder" d="M24 56 L3 42 Q10 58 4 78 L26 65Z M42 40 L44 20 Q58 22 64 33Z"/>
  <path class="madder" d="M38 64 L36 77 L50 67Z"/>
  <path
    class="coral"
    d="M18 60 Q40 26 72 31 Q90 35 97 49 L87 52 L94 57 Q76 71 54 69 Q36 67 18 60Z"
  />
  <path class="bone" d="M26 61 Q52 52 76 56 L94 57 Q76 71 54 69 Q38 67 26 61Z"/>
  <path class="madder" d="M70 58 Q66 74 56 78 Q56 66 62 57Z"/>
  <path d="M75 37 Q68 47 75 56 M44 46 q4 3 0 7 M53 41 q5 4 0 9 M62 39 q5 5 0 10"/>
  <Eye x={84} y={43}/>
}

view Seal() {
  <path
    class="slate"
    d="M16 64 Q34 48 58 45 Q58 22 75 20 Q86 20 89 29 L96 33 Q96 42 85 43 Q90 62 76 77 Q50 87 18 74 L3 80 Q8 69 3 55Z"
  />
  <path class="bone" d="M85 43 Q90 62 76 77 Q66 81 56 81 Q78 66 77 45Z"/>
  <path class="slate" d="M60 64 Q58 80 47 88 Q68 90 72 68"/>
  <path d="M88 37 l-9 3 M88 38 l-6 7 M34 62 h1 M43 57 h1 M44 67 h1 M53 55 h1"/>
  <Eye x={80} y={30}/>
  <Eye x={95} y={34}/>
}

view Falcon() {
  <path class="bark" d="M54 50 Q54 22 74 5 L73 17 L78 15 L74 29 L78 29 L70 48Z"/>
  <path
    class="ochre"
    d="M30 62 Q50 48 70 46 Q76 37 85 40 Q91 42 91 48 L88 57 Q74 74 46 73 L13 88 L5 72Z"
  />
  <path class="bone" d="M88 56 Q74 74 46 73 Q68 66 78 52Z"/>
  <path class="ochre" d="M66 54 Q54 20 10 10 L19 24 L13 25 L25 37 L19 39 L32 48 L28 52 L44 62"/>
  <path class="gold" d="M89 44 Q99 46 96 57 Q93 52 87 53Z"/>
  <path d="M30 26 Q46 34 54 50 M34 40 Q42 44 47 53 M13 75 l14 -6 M17 81 l13 -7"/>
  <Eye x={82} y={46}/>
}

view Fly() {
  <path d="M48 66 l-8 12 l-9 6 M58 68 l-1 12 l-6 8 M66 66 l8 10 l1 10 M86 44 q2 -8 9 -9"/>
  <path class="woad" d="M52 50 Q24 42 11 66 Q32 80 54 66Z"/>
  <path d="M26 53 q5 10 1 19 M38 49 q6 11 2 22"/>
  <circle class="woad" cx="60" cy="56" r="14"/>
  <path class="ice" d="M60 46 Q62 14 44 9 Q30 20 60 46Z"/>
  <path class="ice" d="M58 47 Q34 14 12 24 Q12 48 58 47Z"/>
  <path d="M54 45 L25 30"/>
  <circle class="madder" cx="81" cy="54" r="11"/>
  <path d="M80 49 q5 0 6 5"/>
}

view Mare() {
  <path class="gold" d="M25 42 Q4 34 4 72 Q10 66 12 70 Q14 54 24 50Z"/>
  <path class="gold" d="M76 12 Q54 10 48 40 L60 42Z"/>
  <path class="bone" d="M36 58 L44 74 L42 90 L49 90 L51 72 L48 58Z"/>
  <path
    class="bone"
    d="M24 42 Q40 38 56 40 Q62 22 73 14 L75 5 L80 14 L96 31 Q96 39 88 38 L78 32 Q77 44 73 53 L86 59 L85 77 L78 76 L79 65 L67 63 L66 92 L58 92 L58 64 Q46 67 36 63 L28 75 L30 92 L22 92 L20 73 L23 62 Q15 52 24 42Z"
  />
  <path d="M37 56 a7 7 0 1 0 -9 1 a3.5 3.5 0 1 0 2 -6 M22 87 h7 M58 87 h8"/>
  <Eye x={81} y={22}/>
}

view Hare() {
  <circle class="bone" cx="14" cy="55" r="7"/>
  <path class="wood" d="M76 40 Q62 22 66 5 Q82 16 82 38Z"/>
  <path
    class="wood"
    d="M18 58 Q24 38 48 44 Q60 48 68 44 Q74 34 84 37 Q94 42 96 52 Q92 60 78 59 L76 66 L92 76 Q92 82 85 80 L66 72 Q52 74 42 70 L30 80 L8 88 Q2 84 9 80 L23 72Z"
  />
  <path class="wood" d="M74 42 Q52 34 46 14 Q68 16 79 38"/>
  <path d="M43 66 a9 9 0 1 0 -14 -2 a4.5 4.5 0 1 0 5 -7 M57 23 L70 35"/>
  <Eye x={84} y={46}/>
}

view Adder() {
  spine = "M8 70 Q14 88 34 84 C60 78 18 50 38 42 C60 34 52 80 72 78 C92 74 62 44 72 28"

  <Strand d={spine} width={10} pigment="moss"/>
  <path d={spine} stroke-width="4" stroke-dasharray="0.1 9"/>
  <path class="madder" d="M90 27 l5 3 l4 -2 M95 30 l1 5" fill="none"/>
  <path class="moss" d="M66 28 Q66 14 79 15 Q90 18 92 27 Q84 35 76 33"/>
  <Eye x={80} y={22}/>
}

view Crone() {
  <Strand d="M82 93 V52 q0 -8 7 -6" width={3} pigment="wood"/>
  <path class="bone" d="M66 18 L75 24 L84 36 L75 36 L77 45 L60 42Z"/>
  <path class="heather" d="M74 20 Q62 2 49 18 Q22 24 20 60 L15 92 L66 92 L63 46 Q58 28 74 20Z"/>
  <circle class="bone" cx="81" cy="60" r="4.5"/>
  <path class="heather" d="M46 42 Q58 56 77 55 L76 67 Q52 70 40 56"/>
  <path d="M49 18 Q46 32 60 40 M17 83 H65 M32 62 l-3 15"/>
  <Eye x={71} y={28}/>
}

view RunningLoki() {
  <path class="madder" d="M56 32 Q34 24 12 40 Q24 42 22 54 Q36 46 50 50Z"/>
  <Strand d="M46 62 L34 78 L16 76 l-2 7 M52 62 L70 72 L66 90 h8" width={6} pigment="bark"/>
  <path class="moss" d="M54 30 L67 35 L60 54 L63 68 L37 64 L45 50Z"/>
  <Strand d="M60 39 L72 50 L85 42" width={5} pigment="moss"/>
  <path class="flame" d="M73 14 Q66 2 50 4 L55 9 L42 13 L52 17 L46 25 L60 27Z"/>
  <path class="bone" d="M60 18 L73 14 L79 23 L74 24 L73 33 Q60 32 60 18Z"/>
  <path d="M45 52 L60 55"/>
  <Eye x={70} y={20}/>
}
