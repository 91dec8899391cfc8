// The everyday tools.
import ../rules/tools { Tool }
import ./brush { Eye, Picture, Strand }
import ./pieces { Rope }

pub view ToolPicture(tool: Tool) {
  <Picture data-tool={tool.name}>
    match tool {
      :basket => <Basket/>
      :swing => <Swing/>
      :tongs => <Tongs/>
      :lasso => <Lasso/>
      :cradle => <Cradle/>
      :scales => <Scales/>
      :padlock => <Padlock/>
      :key_ring => <KeyRing/>
      :sieve => <Sieve/>
      :fiddle => <Fiddle/>
      :shears => <Shears/>
      :purse => <Purse/>
      :loom => <Loom/>
      :umbrella => <Umbrella/>
      :clothes_peg => <ClothesPeg/>
      :net => <Net/>
      :rolling_pin => <RollingPin/>
      :bell => <Bell/>
      :quern => <Quern/>
      :anchor => <Anchor/>
      :candle => <Candle/>
      :comb => <Comb/>
      :fork => <Fork/>
      :mirror => <Mirror/>
    }
  </Picture>
}

view Basket() {
  <Rope d="M20 50 C18 -2 82 -2 80 50" width={5}/>
  <path class="ochre" d="M12 50 H88 L76 90 H24Z"/>
  <path d="M16 64 H84 M20 77 H80 M32 52 v12 M50 52 v12 M68 52 v12 M40 64 v13 M60 64 v13 M50 77 v13"/>
  <Strand d="M12 50 H88" width={6} pigment="wood"/>
}

view Swing() {
  <Strand d="M5 20 Q50 6 95 14" width={7} pigment="wood"/>
  <Rope d="M30 12 L36 80 M66 10 L72 80" width={3}/>
  <Strand d="M26 82 H82" width={7} pigment="madder"/>
  <path class="moss" d="M84 18 Q98 30 88 44 Q76 32 84 18Z"/>
}

view Tongs() {
  <Strand d="M32 92 L50 40 Q74 26 56 8" width={5} pigment="slate"/>
  <Strand d="M68 92 L50 40 Q26 26 44 8" width={5} pigment="slate"/>
  <Rope d="M32 92 L39 72 M68 92 L61 72" width={8}/>
  <circle class="iron" cx="50" cy="40" r="6"/>
}

view Lasso() {
  <Rope d="M44 52 C-8 44 10 8 54 10 C104 12 100 54 44 52 Q24 68 50 76 T62 92" width={5}/>
  <circle class="madder" cx="44" cy="52" r="7"/>
}

view Cradle() {
  <Strand d="M12 78 Q50 102 88 78" width={5} pigment="bark"/>
  <circle class="bone" cx="48" cy="44" r="11"/>
  <path class="woad" d="M56 50 Q70 32 90 50Z"/>
  <path class="ochre" d="M10 52 Q8 16 42 14 L36 50 H92 Q88 82 52 84 Q14 84 10 52Z"/>
  <path d="M10 52 L36 50 M19 26 L36 50 M18 67 H86 M34 58 v18 M52 58 v20 M70 58 v16 M48 42 q2 2 5 0"/>
}

view Scales() {
  <path d="M20 28 L6 62 M20 28 L34 62 M80 20 L66 54 M80 20 L94 54" stroke-dasharray="3 4"/>
  <Strand d="M50 12 V90 M34 90 H66" width={5} pigment="bark"/>
  <Strand d="M18 28 Q48 16 82 20" width={4} pigment="wood"/>
  <path class="gold" d="M4 62 H36 Q20 84 4 62Z M64 54 H96 Q80 76 64 54Z"/>
}

view Padlock() {
  <Strand d="M32 46 V30 C32 4 68 4 68 30 V46" width={7} pigment="slate"/>
  <path class="iron" d="M18 44 H82 V68 Q78 92 50 94 Q22 92 18 68Z"/>
  <path class="ink" d="M47 68 a5 5 0 1 1 6 0 l2 11 h-10Z"/>
  <path d="M27 53 h.1 M73 53 h.1" stroke-width="4"/>
}

view KeyRing() {
  <Strand d="M50 8 a18 18 0 1 0 0.1 0Z" width={4} pigment="slate"/>
  <Strand d="M38 40 a8 8 0 1 0 0.1 0Z M35 56 L20 90 l-9 -4 M24 80 l-8 -4" width={4} pigment="gold"/>
  <Strand d="M63 40 a8 8 0 1 0 0.1 0Z M66 56 L78 92 l9 -3 M74 81 l9 -3" width={4} pigment="clay"/>
}

view Sieve() {
  <path class="wood" d="M8 34 V50 C12 76 88 76 92 50 V34Z"/>
  <ellipse class="bone" cx="50" cy="34" rx="42" ry="20"/>
  <path
    d="M14 24 H86 M8 34 H92 M14 44 H86 M22 19 V49 M36 15 V53 M50 14 V54 M64 15 V53 M78 19 V49"
    stroke-width="1.2"
  />
  <path d="M34 78 v2 M50 80 v2 M66 78 v2 M42 90 v2 M58 90 v2"/>
}

view Fiddle() {
  <g transform="rotate(30 50 50)">
    <path
      class="clay"
      d="M50 34 C72 32 72 52 63 60 C82 72 74 98 50 98 C26 98 18 72 37 60 C28 52 28 32 50 34Z"
    />
    <Strand d="M50 6 V60" width={6} pigment="bark"/>
    <circle class="bark" cx="50" cy="6" r="6"/>
    <path d="M48 62 V86 M52 62 V86 M43 86 H57 M38 72 q-3 4 0 9 M62 72 q3 4 0 9" stroke-width="1.5"/>
  </g>
  <path d="M8 46 L92 80" stroke-width="1.2"/>
  <Strand d="M8 46 Q56 48 92 80" width={2} pigment="wood"/>
}

view Shears() {
  <path class="slate" d="M58 64 L44 54 Q28 32 26 6 Q50 28 58 64Z"/>
  <path class="ice" d="M42 64 L56 54 Q72 32 74 6 Q50 28 42 64Z"/>
  <Strand d="M34 66 a12 12 0 1 0 0.1 0Z M66 66 a12 12 0 1 0 0.1 0Z" width={5} pigment="madder"/>
  <Eye x={50} y={52}/>
}

view Purse() {
  <path
    class="heather"
    d="M38 34 L28 12 L42 16 L50 8 L58 16 L72 12 L62 34 C98 56 92 92 50 92 C8 92 2 56 38 34Z"
  />
  <Strand d="M36 35 H64 Q80 36 84 50" width={4} pigment="gold"/>
  <path d="M40 44 Q28 56 28 70"/>
  <circle class="gold" cx="78" cy="82" r="11"/>
}

view Loom() {
  <path d="M30 50 V78 M43 50 V78 M57 50 V78 M70 50 V78" stroke-width="1.5"/>
  <path class="bone" d="M24 16 H76 V54 H24Z"/>
  <path d="M25 36 l8 -8 l8 8 l9 -8 l9 8 l8 -8 l8 8 M25 46 H75" stroke="#c24634" stroke-width="4"/>
  <Strand d="M14 6 V94 M86 6 V94 M6 16 H94" width={5} pigment="wood"/>
  for x in [30, 43, 57, 70] { <circle class="clay" cx={x} cy="82" r="5"/> }
}

view Umbrella() {
  <Strand d="M50 8 V84 a8 8 0 0 1 -16 0" width={4} pigment="wood"/>
  <path class="bone" d="M6 54 C10 2 90 2 94 54 Q80 44 66 54 Q50 44 34 54 Q20 44 6 54Z"/>
  <path class="woad" d="M50 15 Q66 26 66 54 Q50 44 34 54 Q34 26 50 15Z"/>
}

view ClothesPeg() {
  <path d="M2 52 Q50 62 98 52"/>
  <path class="bone" d="M18 55 Q50 60 82 55 L86 94 Q66 86 50 94 Q32 98 14 90Z"/>
  <path
    class="wood"
    d="M30 6 L39 5 L50 42 V78 L40 74 L38 44Z M70 6 L61 5 L50 42 V78 L60 74 L62 44Z"
  />
  <circle class="slate" cx="50" cy="42" r="7"/>
}

view Net() {
  <path class="ice" d="M8 18 Q50 30 92 18 L84 78 Q50 94 16 78Z"/>
  <path class="coral" d="M26 44 L36 52 Q54 34 76 54 Q54 72 36 57 L26 66Z"/>
  <path
    d="M10 34 L66 84 M14 20 L82 78 M40 24 L86 62 M64 23 L89 44 M13 56 L44 86 M90 34 L34 84 M86 20 L18 78 M60 24 L14 62 M36 23 L11 44 M87 56 L56 86"
    stroke-width="1.3"
  />
  <Strand d="M4 16 Q50 32 96 16" width={3} pigment="madder"/>
  for (x, y) in [(18, 82), (50, 89), (82, 82)] key x { <circle class="slate" cx={x} cy={y} r="6"/> }
}

view RollingPin() {
  <path class="bone" d="M10 80 Q14 62 44 66 Q88 56 92 78 Q80 96 48 92 Q16 96 10 80Z"/>
  <g transform="rotate(-24 50 50)">
    <Strand d="M4 48 H96" width={7} pigment="bark"/>
    <rect class="wood" x="20" y="34" width="60" height="28" rx="6"/>
    <path d="M30 43 H58"/>
  </g>
}

view Bell() {
  <Strand d="M42 20 C40 2 60 2 58 20" width={3} pigment="bark"/>
  <circle class="iron" cx="56" cy="85" r="8"/>
  <path class="clay" d="M12 80 Q28 66 28 42 C28 10 72 10 72 42 Q72 66 88 80Z"/>
  <path d="M23 66 H77 M29 52 l7 -7 l7 7 l7 -7 l7 7 l7 -7 l7 7 M14 30 q-6 10 -3 20 M86 30 q6 10 3 20"/>
}

view Quern() {
  <path class="iron" d="M6 60 V74 C10 96 90 96 94 74 V60Z"/>
  <path class="slate" d="M10 44 V60 C14 80 86 80 90 60 V44Z"/>
  <ellipse class="ice" cx="50" cy="44" rx="40" ry="15"/>
  <ellipse class="gold" cx="48" cy="44" rx="10" ry="4.5"/>
  <Strand d="M74 42 V12" width={6} pigment="wood"/>
}

view Anchor() {
  <Strand
    d="M50 6 a8 8 0 1 0 0.1 0Z M50 22 V88 M14 62 Q20 88 50 89 Q80 88 86 62"
    width={6}
    pigment="iron"
  />
  <Strand d="M30 34 H70" width={6} pigment="wood"/>
  <path class="slate" d="M5 72 L11 50 L28 66Z M95 72 L89 50 L72 66Z"/>
}

view Candle() {
  <path class="flame" d="M50 3 Q66 24 50 31 Q34 24 50 3Z"/>
  <path class="gold" d="M37 37 H63 V84 H37Z"/>
  <path d="M50 25 V37 M37 46 q5 14 8 0 q5 -6 7 8 q4 6 5 -8 l6 -2"/>
  <Strand d="M76 82 a7 7 0 1 1 4 2" width={3} pigment="slate"/>
  <path class="slate" d="M18 82 H82 Q76 94 50 94 Q24 94 18 82Z"/>
}

view Comb() {
  <Strand
    d="M14 46 V80 M26 46 V80 M38 46 V80 M50 46 V80 M62 46 V80 M74 46 V80 M86 46 V80"
    width={3}
    pigment="bone"
  />
  <path class="bone" d="M6 52 V40 Q50 4 94 40 V52Z"/>
  for x in [30, 50, 70] { <circle class="woad" cx={x} cy="40" r="4"/> }
}

view Fork() {
  <g transform="rotate(30 50 50)">
    <Strand d="M37 6 V28 Q37 42 50 42 Q63 42 63 28 V6 M50 6 V64" width={4} pigment="slate"/>
    <Strand d="M50 64 V94" width={9} pigment="madder"/>
  </g>
}

view Mirror() {
  <Strand d="M50 66 V92" width={8} pigment="gold"/>
  <circle class="gold" cx="50" cy="37" r="32"/>
  <circle class="ice" cx="50" cy="37" r="24"/>
  <path d="M37 38 L51 24 M44 46 L60 30"/>
}
