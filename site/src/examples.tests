import json { Json }
import ./catalog { Product }
import ./helpers

const copy_for_scripts: Str = embed "../test/paper/from_the_page.json"

data Copied {
  products: List<Product>,
  surfaces: List<Surface>,
  dirt: List<Dirt>,
  hotel: Building,
  hotel_kit: List<Product>,
  other_rooms: List<Room>,
}

Copied is Json

// If this fails, edit that file to match the page.
test "the test prints use the page's own products, surfaces, dirt and rooms" {
  copied = json.decode_strict<Copied>(copy_for_scripts)
  expect copied.products == Product.all
  expect copied.surfaces == Surface.all and copied.dirt == Dirt.all
  expect copied.hotel == hotel and copied.hotel_kit == helpers.hotel_kit
  expect copied.other_rooms == [office, classroom]
}
