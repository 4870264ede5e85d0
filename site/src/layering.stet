// Works out where each step goes in the drawing of a job's layers. Steps are known by their
// numbers, and `covers[i]` has those that step i + 1 lies directly on.

pub const tile_width = 10
const lane_width = 2

// A place in a layer. It's a step's tile, or a lane that takes that step's line through to a higher
// layer, so that no line passes behind a tile. `below` has the middles of the places that it joins.
pub data Place { number: Int, is_tile: Bool, left: Int = 0, below: List<Link> = [] }
pub data Link { number: Int, middle: Int }

pub fn Place.width(self) -> Int {
  if @is_tile { tile_width } else { lane_width }
}

pub fn Place.middle(self) -> Int { @left + @width() / 2 }

// The deepest layer comes first.
pub data Drawing { width: Int, layers: List<List<Place>> }

pub fn draw(covers: [List<Int>]) -> Drawing {
  var layers = unarranged(covers)
  width = layers.map(layer => layer.sum(place => place.width())).max() else 0
  for height in 0..layers.size {
    beneath: List<Place> = if height == 0 { [] } else { copy layers[height - 1] }
    for edit place in layers[height] { place.below = links(place, covers, beneath) }
    arrange(edit layers[height], width)
  }

  Drawing { width, layers }
}

// Each step is one layer above the highest that it covers.
fn heights(covers: [List<Int>]) -> List<Int> {
  var found = List<Int>()
  for numbers in covers {
    found.push(numbers.map(number => found[number - 1] + 1).max() else 0)
  }

  found
}

fn unarranged(covers: [List<Int>]) -> List<List<Place>> {
  all_heights = heights(covers)
  var layers = List.filled((all_heights.max() else -1) + 1, List<Place>())
  for i, height in all_heights {
    number = i + 1
    layers[height].push(Place { number, is_tile: true })
    var highest_cover = height
    for top, numbers in covers {
      if numbers.has(number) { highest_cover = max(highest_cover, all_heights[top]) }
    }

    for crossed in height + 1..highest_cover {
      layers[crossed].push(Place { number, is_tile: false })
    }
  }

  layers
}

fn links(place: Place, covers: [List<Int>], beneath: [Place]) -> List<Link> {
  wanted: List<Int> = if place.is_tile { copy covers[place.number - 1] } else { [place.number] }
  beneath
    .filter(it => wanted.has(it.number))
    .map(it => Link { number: it.number, middle: it.middle() })
}

// Puts each place as nearly over what it joins as its neighbors allow.
fn arrange(edit layer: List<Place>, width: Int) {
  layer.sort_by(place => ideal_middle(place))
  var taken = 0, still_needed = layer.sum(place => place.width())
  for edit place in layer {
    place.left = (ideal_middle(place) - place.width() / 2).clamp(taken, width - still_needed)
    taken = place.left + place.width()
    still_needed -= place.width()
  }
}

fn ideal_middle(place: Place) -> Int {
  if place.below.is_empty() { 0 } else { place.below.sum(link => link.middle) / place.below.size }
}
