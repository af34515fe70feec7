import ./surfaces { Surface }

// A small sample of a material, which swatch.css paints.
pub view Swatch(surface: Surface) {
  <span class="swatch" data-surface={surface.name} aria-hidden="true"></span>
}
