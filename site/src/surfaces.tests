fn members(family: Family) -> List<Surface> {
  Surface.all.filter(surface => surface.family == family)
}

// A surface in the wrong family would be given products that aren't made for it.
test members {
  :metal   => [:chrome, :steel, :brass, :aluminum]
  :glass   => [:glass, :screen]
  :ceramic => [:porcelain, :tile, :grout]
  :stone   => [:marble, :granite, :terrazzo]
  :wood    => [:wood]
  :plastic => [:laminate, :acrylic, :vinyl, :linoleum, :rubber]
  :paint   => [:paint]
  :fabric  => [:carpet, :upholstery]
  :leather => [:leather]
}
