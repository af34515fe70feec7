// Draws a product's bottle. Its size decides its shape.
import ./catalog { Product }

// Each is light enough to carry dark text.
pub table color(product: Product) -> Literal {
  :daybreak      => "#ffd23f"
  :long_haul     => "#7fb2e5"
  :odd_job       => "#b5e048"
  :suds          => "#7fe0b0"
  :skylark       => "#6ecbf5"
  :pixel_mist    => "#b9c4d6"
  :lemon_drop    => "#f5ec5b"
  :scale_hammer  => "#f26d6d"
  :rinse_cycle   => "#ff8fab"
  :soft_tide     => "#45d0d0"
  :quarry        => "#d9b38c"
  :old_master    => "#bfb8a5"
  :white_flag    => "#aecbef"
  :night_watch   => "#a394f7"
  :fizz          => "#8fd9ff"
  :quick_dry     => "#c9b8ff"
  :spore_war     => "#5fc98a"
  :short_order   => "#ff9f45"
  :blast_furnace => "#f7845e"
  :elbow_grease  => "#f3e3a2"
  :slow_soak     => "#86cc54"
  :orange_peel   => "#ffb454"
  :cold_snap     => "#b3ecf2"
  :brass_band    => "#e0b83c"
  :mirror_finish => "#a9bcc4"
  :red_herring   => "#f57f6c"
  :heartwood     => "#d69a66"
  :beeline       => "#f7c05b"
  :deep_pile     => "#ee82c8"
  :spot_check    => "#f7b2d9"
  :saddler       => "#c9907a"
  :clean_slate   => "#7f9ff5"
}

// `middle` is how far down the label's center is.
table Shape | width: Int | middle: Int | body: Literal | cap: Literal {
  jug       | 64         | 68          | "M12 22h14v5h24q11 0 11 11v53q0 8-8 8H11q-8 0-8-8V46q0-9 9-17zM38 34q-3 0-3 3v5q0 3 3 3h13q3 0 3-3v-5q0-3-3-3z" | "M10 13h18v10H10z"
  spray     | 44         | 74          | "M17 30h11v8q0 6 7 15q5 7 5 15v24q0 7-7 7H11q-7 0-7-7V68q0-9 7-17q6-7 6-13z" | "M5 9h23q9 0 11 11l-10 1v10H16V21l-3-2-5 12-3-1 3-13H5zM1 10h4v6H1z"
  tall      | 42         | 68          | "M15 24h12v5q11 4 11 15v49q0 6-6 6H10q-6 0-6-6V44q0-11 11-15z" | "M13 12h16v13H13z"
  squat     | 44         | 76          | "M14 48h16v3q10 1 10 10v32q0 6-6 6H10q-6 0-6-6V61q0-9 10-10z" | "M13 40h6l1-9h4l1 9h6v9H13z"
}

table shape_for(size_ml: Int) -> Shape {
  500  => :squat
  750  => :spray
  5000 => :jug
  else => :tall
}

// A bottle's number is its place in the kit, counting from 1.
pub fn number_in(kit: [Product], product: Product) -> Int? { kit.find(product).map(at => at + 1) }

// The label has the bottle's number on the cart, or else the first letter of its name.
pub view Bottle(product: Product, number: Int? = none) {
  shape = shape_for(product.size_ml)
  center = shape.width / 2

  <svg
    class="bottle"
    viewBox="0 0 {shape.width} 100"
    preserveAspectRatio="xMidYMax"
    aria-hidden="true"
  >
    <path class="body" d={shape.body} fill={color(product)}/>
    <path class="cap" d={shape.cap}/>
    <path class="shine" d="M8.5 {shape.middle - 6}v20"/>
    <circle class="label" cx={center} cy={shape.middle} r="11.5"/>
    <text x={center} y={shape.middle + 5}>
      if number is some(shown) { "{shown}" } else { {product.title.first_bytes(1)} }
    </text>
  </svg>
}

// A dot in the bottle's color, with its number in the kit.
pub view Number(product: Product, kit: [Product]) {
  <span class="dot" style.background-color={color(product)}>
    if number_in(kit, product) is some(number) { "{number}" }
  </span>
}
