import ../art/beasts { ShapePicture }
import ../rules/shapes { Shape }

// A row of small pictures of shapes. Those that the gods have seen are ringed.
pub view Tokens(shapes: [Shape], seen: [Shape]) {
  <span class="tokens">
    for shape in shapes {
      name = if seen.has(shape) { "{shape.label} (seen)" } else { "{shape.label}" }
      <span class="token" class.seen={seen.has(shape)} role="img" aria-label={name} data-tip={name}>
        <ShapePicture shape={shape}/>
      </span>
    }
  </span>
}
