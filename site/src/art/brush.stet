// What every drawing is made with. A drawing is 100 units square, in flat pigments with an ink
// outline. Each pigment is a class in style.css.

// A drawing that stands by itself, beside the words that name it.
pub view Picture(children: view(), ...svg) {
  <svg class="picture inked" viewBox="0 0 100 100" aria-hidden="true" ...>children()</svg>
}

// Puts a drawing in a scene, with its middle at x and y.
pub view Placed(x: F64, y: F64, size: F64, children: view()) {
  <g transform="translate({x - size / 2.0} {y - size / 2.0}) scale({size / 100.0})">children()</g>
}

// A thick line with an outline, such as a rope, a branch or a limb.
pub view Strand(d: Str, width: F64, pigment: HtmlName) {
  <g class={pigment}>
    <path d={d} fill="none" stroke-width={width + 4.0}/>
    <path d={d} fill="none" stroke-width={width} stroke="currentColor"/>
  </g>
}

pub view Eye(x: F64, y: F64) {
  <circle class="ink" cx={x} cy={y} r="1.4"/>
}
