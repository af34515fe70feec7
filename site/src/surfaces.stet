// What a building is made of, and what gets on it.
import json { Json }

// A product's label says which families of surface it's made for.
pub table Family | label: Str {
  metal          | "Metal"
  glass          | "Glass"
  ceramic        | "Ceramic"
  stone          | "Stone"
  wood           | "Wood"
  plastic        | "Plastic and rubber"
  paint          | "Paint"
  fabric         | "Fabric"
  leather        | "Leather"
}

// `usual_name` is what a new spot with this surface is called, until it's renamed.
pub table Surface | label: Str        | family: Family | usual_name: Str {
  chrome          | "Chrome"          | :metal         | "Taps"
  steel           | "Stainless steel" | :metal         | "Worktop"
  brass           | "Brass"           | :metal         | "Handles"
  aluminum        | "Aluminum"        | :metal         | "Frames"
  glass           | "Glass"           | :glass         | "Windows"
  screen          | "Coated screen"   | :glass         | "Monitors"
  porcelain       | "Porcelain"       | :ceramic       | "Basin"
  tile            | "Glazed tile"     | :ceramic       | "Wall tiles"
  grout           | "Grout"           | :ceramic       | "Joints"
  marble          | "Marble"          | :stone         | "Vanity"
  granite         | "Granite"         | :stone         | "Counter"
  terrazzo        | "Terrazzo"        | :stone         | "Floor"
  wood            | "Varnished wood"  | :wood          | "Tables"
  laminate        | "Laminate"        | :plastic       | "Desks"
  acrylic         | "Acrylic"         | :plastic       | "Shower screen"
  vinyl           | "Vinyl"           | :plastic       | "Floor"
  linoleum        | "Linoleum"        | :plastic       | "Floor"
  rubber          | "Rubber"          | :plastic       | "Mats"
  paint           | "Paintwork"       | :paint         | "Walls"
  carpet          | "Wool carpet"     | :fabric        | "Carpet"
  upholstery      | "Upholstery"      | :fabric        | "Chairs"
  leather         | "Leather"         | :leather       | "Sofa"
}

pub Surface is Json

pub table Dirt | label: Str {
  dust         | "Dust"
  fingerprints | "Fingerprints"
  mud          | "Mud"
  scuffs       | "Scuffs"
  drinks       | "Drink stains"
  grease       | "Grease"
  burnt_food   | "Burnt food"
  limescale    | "Limescale"
  soap_scum    | "Soap scum"
  mold         | "Mold"
  germs        | "Germs"
  rust         | "Rust"
  tarnish      | "Tarnish"
  gum          | "Gum"
}

pub Dirt is Json
