// What the caller supplies: boxes and containers. Lengths and weights are whole numbers, in any
// units. Their upper limits keep areas and loads exact in 64 bits.

pub const longest = 1_000_000_000
pub const heaviest = 1_000_000_000_000

pub type Length = Int where 1 <= it <= longest
pub type Reach = Int where it >= 0
pub type Weight = Int where 0 <= it <= heaviest

// How much of a box's base has to rest on other boxes, unless it's on the floor.
pub type Percent = Int where 1 <= it <= 100

// An upright box has its height pointing up, one on its side has its width, and one on its end has
// its length. A turned one has then had a quarter turn, as seen from above.
pub type Orientation = upright | upright_turned | on_side | on_side_turned | on_end | on_end_turned

pub type Orientations = List<Orientation> where it.size > 0

pub const this_side_up: Orientations = [:upright, :upright_turned]

pub const any_side_up: Orientations = [
  :upright,
  :upright_turned,
  :on_side,
  :on_side_turned,
  :on_end,
  :on_end_turned,
]

pub data Box {
  length: Length,
  width: Length,
  height: Length,
  weight: Weight,
  // The most weight that it can have on top of it, whichever side is up.
  max_load: Weight = heaviest,
  orientations: Orientations = this_side_up,
  // Where it's unloaded. Boxes with lower numbers leave earlier.
  stop: Int = 1,
}

// An opening in the end that's opposite the back wall. It may be larger than that end.
pub data Door {
  width: Length,
  height: Length,
  // How far a loader can pass a box in over others. Without one, there's no limit.
  reach: Reach? = none,
}

// The sizes are those of the inside, and max_weight is for the boxes alone.
pub data Container {
  length: Length,
  width: Length,
  height: Length,
  max_weight: Weight = heaviest,
  // Without one, it's loaded from above.
  door: Door? = none,
}

// A box's size along the container's length, width and height.
pub data Extent { length: Length, width: Length, height: Length }

internal fn Box.extent(self, orientation: Orientation) -> Extent {
  match orientation {
    :upright => Extent { length: @length, width: @width, height: @height }
    :upright_turned => Extent { length: @width, width: @length, height: @height }
    :on_side => Extent { length: @length, width: @height, height: @width }
    :on_side_turned => Extent { length: @height, width: @length, height: @width }
    :on_end => Extent { length: @height, width: @width, height: @length }
    :on_end_turned => Extent { length: @width, width: @height, height: @length }
  }
}

// A box's extent in each orientation, in the order of Orientation.all.
internal type Extents = [Extent; 6]

// In a hot loop, looking an extent up in these is quicker than branching on the orientation.
internal fn Box.extents(self) -> Extents {
  claim every orientation: Orientation { result[Int(orientation)] == @extent(orientation) }

  [
    @extent(:upright),
    @extent(:upright_turned),
    @extent(:on_side),
    @extent(:on_side_turned),
    @extent(:on_end),
    @extent(:on_end_turned),
  ]
}

pub fn Box.volume(self) -> i128 { i128(@length) * @width * @height }

internal fn Box.size(self) -> (Length, Length, Length) { (@length, @width, @height) }

internal fn Box.thinnest_side(self) -> Length { min(@length, min(@width, @height)) }

// Its base has no side that's shorter than this, in any orientation that it allows.
internal fn Box.narrowest_base(self) -> Length {
  stays_upright = @orientations.all(it => it is :upright | :upright_turned)
  if stays_upright { min(@length, @width) } else { @thinnest_side() }
}

internal fn Container.holds(self, extent: Extent) -> Bool {
  extent.length <= @length and extent.width <= @width and extent.height <= @height
}

internal fn Container.lets_in(self, extent: Extent) -> Bool {
  door = @door else return true
  extent.width <= door.width and extent.height <= door.height
}

// Whether the box is small enough for the empty container, in some orientation that it allows.
internal fn Box.fits_inside(self, container: Container) -> Bool {
  @orientations.any(orientation => container.holds(@extent(orientation)))
}

// A box can't be turned once it's inside, so one orientation has to suit the container and its
// door.
internal fn Box.gets_inside(self, container: Container) -> Bool {
  @orientations.any(orientation => {
    extent = @extent(orientation)
    container.holds(extent) and container.lets_in(extent)
  })
}

// Of the orientations that pass any door, the first that fits the most such boxes in plain rows,
// stacked no higher than their load limit allows.
internal fn Box.best_for_rows(self, container: Container) -> Orientation? {
  claim if result is some(orientation) {
    @orientations.has(orientation)
      and container.holds(@extent(orientation))
      and container.lets_in(@extent(orientation))
  }

  var best: Orientation? = none, most: i128 = 0
  for orientation in @orientations {
    extent = @extent(orientation)
    var layers = container.height / extent.height
    if @weight > 0 { layers = min(layers, 1 + @max_load / @weight) }
    count = i128(container.length / extent.length) * (container.width / extent.width) * layers
    if count > most and container.lets_in(extent) {
      best = orientation
      most = count
    }
  }

  best
}
