// The country behind a scene, which is 900 units wide and 380 high. The scene's class says whether
// it is lit by night or by dawn.
import ../rules/road { Place }

pub view Landscape(place: Place) {
  <g stroke="none" data-place={place.name}>
    <path class="far" d={horizon(place)}/>
    <Landmark place={place}/>
    <path class="ground" d="M0 312 Q150 296 330 310 T640 308 T900 304 V380 H0Z"/>
    <path
      class="tufts"
      d="M40 356 l-4 -10 m4 10 l1 -13 m-1 13 l6 -9 M430 362 l-4 -10 m4 10 l1 -13 m-1 13 l6 -9 M850 352 l-4 -10 m4 10 l1 -13 m-1 13 l6 -9 M700 368 l-4 -10 m4 10 l1 -13"
    />
  </g>
}

pub view Stars() {
  for star in 0..46 {
    <circle
      class="star"
      cx={(star * star * 37 + star * 191) % 900}
      cy={(star * star * 13 + star * 71) % 210}
      r={0.7 + F64(star % 3) * 0.45}
      style.animation-delay="{star * -370}ms"
    />
  }
}

table horizon(place: Place) -> Str {
  :house or :peaks or :forge or :falls => "M0 230 L90 160 L170 214 L290 130 L400 226 L500 176 L600 240 L730 140 L820 206 L900 170 V380 H0Z"
  :skerry or :shore                    => "M0 258 H640 L690 232 L740 244 L790 216 L860 258 H900 V380 H0Z"
  else                                 => "M0 240 Q120 196 260 236 T520 232 T760 222 T900 226 V380 H0Z"
}

view Landmark(place: Place) {
  match place {
    :house => {
      <path
        class="near"
        d="M20 320 V216 H0 L150 96 L126 66 l10 -7 L160 88 L184 59 l10 7 L170 96 L320 216 H300 V320Z"
      />
      <path
        class="lit"
        d="M50 300 v-50 q14 -22 28 0 v50Z M106 300 v-58 q16 -24 32 0 v58Z M182 300 v-58 q16 -24 32 0 v58Z M242 300 v-50 q14 -22 28 0 v50Z M160 140 l12 16 l-12 16 l-12 -16Z"
      />
    }
    :ironwood => for i, (x, top) in [
      (20, 70), (110, 30), (210, 90), (300, 130), (760, 140), (860, 80),
    ]
        key i {
      <path
        class="near"
        d="M{x} {top} l30 70 h-14 l34 64 h-18 l38 64 h-62 V320 h-16 V{top + 198} h-62 l38 -64 h-18 l34 -64 h-14Z"
      />
    }
    :skerry => {
      <path
        class="near"
        d="M10 320 L34 170 L70 110 L130 96 L200 128 L250 200 L270 320 H204 Q200 190 150 186 Q100 200 100 320Z M290 320 l16 -96 l24 -12 l22 108Z M800 320 l20 -70 l30 -8 l26 78Z"
      />
      <Ripples/>
    }
    :peaks => {
      <path
        class="near"
        d="M0 200 L110 30 L190 160 L250 96 L400 320 H0Z M700 320 L850 90 L900 160 V320Z"
      />
      <path
        class="pale"
        d="M110 30 L152 98 L126 84 L110 110 L94 84 L66 98Z M250 96 L284 147 L258 136 L244 156 L218 130Z M850 90 L884 138 L858 128 L844 148 L818 139Z"
      />
    }
    :forge => {
      <path class="near" d="M0 320 V110 L60 70 L190 84 V36 h34 V100 L300 170 L370 320Z"/>
      <path
        class="lit"
        d="M60 306 V196 L110 150 H170 L220 196 V306 H204 V202 L164 166 H116 L76 202 V306Z M192 36 q15 -34 30 0Z"
      />
    }
    :shore => {
      <path
        class="near"
        d="M10 170 q22 -6 16 16 Q26 250 80 256 H250 Q300 246 296 176 q4 -22 34 -6 l-4 12 l-14 -2 Q326 290 250 300 H80 Q4 284 10 170Z M160 256 V56 h7 V256Z"
      />
      <path class="pale" d="M84 76 H244 Q262 140 244 204 H84 Q102 140 84 76Z"/>
      <path
        class="near"
        d="M112 76 h26 q18 64 0 128 h-26 q18 -64 0 -128Z M188 76 h26 q18 64 0 128 h-26 q18 -64 0 -128Z"
      />
      <Ripples/>
    }
    :marsh => {
      for i, (x, top) in [
        (20, 130), (54, 90), (92, 150), (230, 160), (268, 120), (310, 190), (820, 170), (864, 130),
      ]
          key i {
        <path
          class="near"
          d="M{x} 320 V{top + 46} q-7 -2 -6 -23 t6 -23 v-14 h3 v14 q7 2 6 23 t-5 23 V300 q8 -70 36 -96 q-24 44 -28 116Z"
        />
      }
      <Ripples/>
    }
    :tree => {
      <path
        class="near"
        d="M0 320 Q96 290 100 190 Q96 120 0 90 V60 Q80 80 124 120 L130 0 H176 L186 110 Q250 50 350 30 V48 Q220 100 206 190 Q210 296 370 320Z"
      />
      <path
        class="near"
        d="M0 0 H460 Q450 44 400 38 Q370 84 316 60 Q270 90 230 52 Q190 80 150 54 Q110 84 70 58 Q40 100 0 96Z"
      />
    }
    :falls => {
      <path class="near" d="M0 320 V50 L90 62 L110 78 H200 L230 66 L290 110 L310 220 L370 320Z"/>
      <path class="pale" d="M106 76 H204 Q224 180 226 310 H92 Q90 180 106 76Z"/>
      <path
        class="falling"
        d="M122 80 Q110 190 112 306 M148 80 V306 M170 80 Q180 190 178 306 M192 80 Q208 190 206 306"
      />
    }
  }
}

view Ripples() {
  <path
    class="ripples"
    d="M380 276 q12 -8 24 0 t24 0 M520 290 q12 -8 24 0 t24 0 t24 0 M690 278 q12 -8 24 0 t24 0"
  />
}
