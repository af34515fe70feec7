// The cart itself, with a mop, a bucket and the bottles that are on it.
import ./bottle { Bottle, number_in }
import ./catalog { Product }

const bottles_on_top = 5

pub view CartDrawing(kit: [Product]) {
  on_top = max(bottles_on_top, kit.size.ceil_div(2))

  <div class="cart" role="img" aria-label="A cart with {kit.size.with_noun("bottle", "bottles")}">
    <svg viewBox="0 0 340 200">
      <ellipse class="shadow" cx="172" cy="195" rx="158" ry="4"/>
      <path class="pole" d="M300 140 322 8"/>
      <path class="mop" d="M293 116q10-6 20 3l7 24h-40z"/>
      <path class="rail" d="M52 166V52q0-14-14-14H12M262 166V76"/>
      <path class="bag" d="M10 60h38v78q0 14-19 14t-19-14z"/>
      <path
        class="yellow"
        d="M6 54h46v9H6zM46 76h222v13H46zM46 160h280v13H46zM274 130h52l-5 30h-42z"
      />
      for x in [78, 296] {
        <circle class="wheel" cx={x} cy="183" r="11"/>
        <circle class="hub" cx={x} cy="183" r="3.5"/>
      }
    </svg>
    <div class="deck top">
      for at, product in kit if at < on_top key product {
        <Bottle product={product} number={number_in(kit, product)}/>
      }
    </div>
    <div class="deck bottom">
      for at, product in kit if at >= on_top key product {
        <Bottle product={product} number={number_in(kit, product)}/>
      }
    </div>
  </div>
}
