// What a building is made of, and what gets on it.
import json { Json }

// A product's label says which families of surface it's made for.
pub table Family | label: Str {
  metal          | "Metal"
  glass          | "Glass"
  ceramic        | "Ceramic"
  stone          | "Stone"
  wood           | "Wood"
  plastic        | "Plastic and rubber"
  paint          | "Paint"
  fabric         | "Fabric"
  leather        | "Leather"
}

pub table Surface | label: Str        | family: Family {
  chrome          | "Chrome"          | :metal
  steel           | "Stainless steel" | :metal
  brass           | "Brass"           | :metal
  aluminum        | "Aluminum"        | :metal
  glass           | "Glass"           | :glass
  screen          | "Coated screen"   | :glass
  porcelain       | "Porcelain"       | :ceramic
  tile            | "Glazed tile"     | :ceramic
  grout           | "Grout"           | :ceramic
  marble          | "Marble"          | :stone
  granite         | "Granite"         | :stone
  terrazzo        | "Terrazzo"        | :stone
  wood            | "Varnished wood"  | :wood
  laminate        | "Laminate"        | :plastic
  acrylic         | "Acrylic"         | :plastic
  vinyl           | "Vinyl"           | :plastic
  linoleum        | "Linoleum"        | :plastic
  rubber          | "Rubber"          | :plastic
  paint           | "Paintwork"       | :paint
  carpet          | "Wool carpet"     | :fabric
  upholstery      | "Upholstery"      | :fabric
  leather         | "Leather"         | :leather
}

pub Surface is Json

pub table Dirt | label: Str {
  dust         | "Dust"
  fingerprints | "Fingerprints"
  mud          | "Mud"
  scuffs       | "Scuffs"
  drinks       | "Drink stains"
  grease       | "Grease"
  burnt_food   | "Burnt food"
  limescale    | "Limescale"
  soap_scum    | "Soap scum"
  mold         | "Mold"
  germs        | "Germs"
  rust         | "Rust"
  tarnish      | "Tarnish"
  gum          | "Gum"
}

pub Dirt is Json
