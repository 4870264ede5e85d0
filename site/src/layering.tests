fn tiles(drawing: Drawing) -> List<List<Int>> {
  drawing.layers.map(layer => layer.filter(place => place.is_tile).map(place => place.number))
}

test "a step is drawn one layer above the highest that it covers, and over it" {
  drawing = draw([[], [], [], [3], [1], [2, 5]])
  expect tiles(drawing) == [[1, 2, 3], [5, 4], [6]]
  expect drawing.layers[1].map(place => (place.number, place.middle()))
    == [(5, 5), (2, 15), (4, 25)]
  expect draw([]).layers.is_empty()
}

// Follows the lines down from a place, through any lanes, to the tiles where they end.
fn reached(drawing: Drawing, height: Int, place: Place) -> List<Int> {
  place.below.flat_map(link => {
    found = drawing.layers[height - 1].first_where(it => it.middle() == link.middle)
      else panic("a line ends in the air")
    if found.is_tile { [found.number] } else { reached(drawing, height - 1, found) }
  })
}

test "nothing overlaps, and a step's lines lead to just what it covers" (picks: List<List<u8>>) {
  var covers = List<List<Int>>()
  for i, picked in picks[..min(picks.size, 25)] {
    covers.push(
      if i == 0 {
        []
      } else {
        Set.of(picked.map(pick => Int(pick) % i + 1)).into_list().sorted()
      }
    )
  }

  drawing = draw(covers)
  expect tiles(drawing).flat_map(it => copy it).sorted() == List.filled_by(covers.size, i => i + 1)
  for height, layer in drawing.layers {
    var edge = 0
    for place in layer {
      expect place.left >= edge
      edge = place.left + place.width()
      if place.is_tile {
        expect reached(drawing, height, place).sorted() == covers[place.number - 1]
      }
    }

    expect edge <= drawing.width
  }
}
