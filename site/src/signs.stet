import ./story { Mark }

// A mark as a small disc, whose symbol tells it apart as well as its color.
pub view Sign(mark: Mark) {
  <span class="sign sign-{mark.name}">{mark.symbol}</span>
}
