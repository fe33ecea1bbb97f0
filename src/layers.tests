import ./samples { Detail }
import ./loading_model

fn fill(edit layer: Layer, radius: Radius, most: Size) -> List<Circle> {
  var found = List<Circle>()
  for _ in 0..most {
    circle = layer.first_room(radius, from_x: found.last()?.x else 0) else break
    layer.add(circle)
    found.push(circle)
  }

  found
}

fn centres(take layer: Layer, radius: Radius, most: Size) -> List<Text> {
  fill(edit layer, radius, most).map(circle => "{circle.x},{circle.y}")
}

test "a circle takes the least x, and then the least y" {
  layer = Layer(Deck { length: 1200, width: 800 }, padding: 10)
  expect centres(layer, 200, most: 9) == ["200,200", "290,600", "592,321", "893,600", "984,200"]
  expect centres(layer, 200, most: 2) == ["200,200", "290,600"]
  expect centres(layer, 200, most: 0).is_empty()
}

test "a circle may touch the deck's edge, and be exactly the padding from another" {
  expect centres(Layer(Deck { length: 413, width: 200 }, 13), 100, 9) == ["100,100", "313,100"]
  expect centres(Layer(Deck { length: 412, width: 200 }, 13), 100, 9) == ["100,100"]
  expect centres(Layer(Deck { length: 413, width: 199 }, 13), 100, 9).is_empty()
}

test "small circles go back into the corners that a large one left" {
  var layer = Layer(Deck { length: 1200, width: 800 }, padding: 10)
  layer.add(Circle { x: 400, y: 400, radius: 400 })
  expect centres(layer, 50, most: 3) == ["50,50", "50,699", "699,50"]
}

test "the largest measures don't overflow" {
  deck = Deck { length: 3000, width: 3000 }
  expect centres(Layer(deck, pots.max_mm), 1, 9) == ["1,1"]
  expect centres(Layer(deck, 0), 1500, 9) == ["1500,1500"]
}

type Side = Int where 1 <= it <= 60

test "it agrees with trying every millimetre" (
  length: Side,
  width: Side,
  padding: Detail,
  wanted: List<(Detail, Detail)>,
) {
  deck = Deck { length, width }
  var layer = Layer(deck, padding / 3), placed = List<Circle>()
  for (size, most) in wanted.first_items(8) {
    before = placed.size
    for _ in 0..most {
      placed.push(loading_model.first_room(placed, 1 + size, deck, padding / 3) else break)
    }

    expect fill(edit layer, 1 + size, most) == placed[before..]
  }
}
