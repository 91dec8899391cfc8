// The three gods who lead the hunt.
import ./brush { Eye, Placed, Strand }

pub view Hunters() {
  <g stroke-width="1.7">
    <Placed x={72} y={262} size={170}><Odin/></Placed>
    <Placed x={168} y={272} size={164}><Thor/></Placed>
    <Placed x={272} y={284} size={150}><Kvasir/></Placed>
  </g>
}

pub view Odin() {
  <Strand d="M76 97 V16" width={1.5} pigment="wood"/>
  <path class="ice" d="M76 0 l5 13 l-5 7 l-5 -7Z"/>
  <path class="woad" d="M40 32 Q24 50 24 96 H68 Q68 54 58 34Z"/>
  <path class="bone" d="M40 18 H60 L64 28 L58 36 H42Z"/>
  <path class="ice" d="M41 26 Q52 34 62 30 Q64 46 54 60 Q40 46 41 26Z"/>
  <path class="iron" d="M28 21 L40 16 L46 2 L58 14 L72 18 Q50 24 28 21Z"/>
  <Strand d="M40 50 Q54 68 72 56" width={6} pigment="woad"/>
  <circle class="bone" cx="76" cy="54" r="4"/>
  <circle class="ink" cx="55" cy="25.5" r="2.2"/>
  <path d="M44 22 L55 25 M25 88 H67"/>
  <path class="ink" d="M14 48 L22 36 Q22 27 29 28 L35 31 L30 33 Q32 44 14 48Z"/>
}

pub view Thor() {
  <Strand d="M40 74 V94 h7 M58 74 V94 h7" width={7} pigment="bark"/>
  <Strand d="M80 48 V20" width={3} pigment="wood"/>
  <path class="slate" d="M68 6 L80 9 L92 6 V24 L80 21 L68 24Z"/>
  <Strand d="M62 44 L74 54 L80 42" width={7} pigment="bone"/>
  <path class="madder" d="M32 36 H64 Q70 56 68 78 H28 Q24 54 32 36Z"/>
  <path class="gold" d="M27 61 H68 V67 H27Z"/>
  <Strand d="M32 43 L20 55 L30 62" width={7} pigment="bone"/>
  <path class="bone" d="M38 19 H59 L62 28 L56 36 H40Z"/>
  <path class="flame" d="M37 22 Q46 34 61 30 L62 44 L56 42 L52 52 L46 44 L40 47Z"/>
  <path class="slate" d="M36 21 Q36 6 49 5 Q61 7 61 21Z"/>
  <path d="M50 36 h6"/>
  <Eye x={54} y={25}/>
}

// Kvasir kneels at the cold fire, with a pinch of ash in his hand.
pub view Kvasir() {
  <path class="iron" d="M62 96 q8 -14 18 -9 q12 -3 18 9Z"/>
  <path d="M86 80 q-6 -7 0 -13 t0 -13" opacity="0.4"/>
  <path class="heather" d="M38 44 Q18 60 16 96 H60 L62 72 L52 70 L56 48Z"/>
  <path class="bone" d="M38 32 Q40 20 52 21 Q62 23 62 33 L66 39 L58 48 L42 44Z"/>
  <path class="gold" d="M36 44 Q32 26 44 22 Q46 34 48 40 Q54 44 62 42 L60 58 Q44 54 36 44Z"/>
  <Strand d="M42 58 L56 66 L68 56" width={5} pigment="heather"/>
  <circle class="bone" cx="71" cy="53" r="3.8"/>
  <path d="M73 62 v1 M74 69 v1 M73 76 v1"/>
  <Eye x={56} y={33}/>
}
