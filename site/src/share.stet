// The road's number, under the saga's title.

pub view Share(seed: Int) {
  <div class="share">
    <p class="road">"Road {seed}"</p>
  </div>
}
