import random

// A tree's saved pages, beside the rows that they should hold.
type Store { images: List<List<u8>>, model: Map<Text, Text> }

fn Store.new() -> Store { Store { images: [empty_root_image()], model: Map() } }

fn Store.read(self, number: PageNumber) -> Page {
  Page.from_image(number, @images[number]) else fail DamagedPage { number }
}

// Saves only the pages that the change says it touched, so one that it left out would lose rows.
fn Store.change(edit self, key: Text, value: Text?) -> Effect {
  var tree = Tree(@images.size)
  effect = tree.change(key, value?.bytes, number => @read(number))
  expect effect.before == @model.get(key)?.bytes
  expect tree.get(key, number => @read(number)) == value?.bytes

  @images.grow_to(tree.page_count, [])
  for number in effect.touched {
    expect @images[number] != tree.image(number)
    @images[number] = tree.image(number)
  }

  if value is some(text) { @model[key] = text } else { _ = @model.swap_remove(key) }
  effect
}

fn Store.matches_model(self) -> Bool {
  var rows = List<(Text, Text)>()
  each_row(
    number => @read(number),
    (key, value) => { rows.push((key.utf8_lossy(), value.utf8_lossy())) },
  )

  rows == @model.keys().sorted().map(key => (key, @model[key]))
}

test "a change that changes nothing touches no page" {
  var store = Store()
  expect store.change("rice", "40").touched == [0]
  expect store.change("rice", "40").touched == []
  expect store.change("soap", none).touched == []
}

test "a split touches both halves and their parent" {
  var store = Store()
  value = "v".repeat(1000)
  for key in ["a", "b", "c", "d"] { expect store.change(key, value).touched == [0] }
  expect store.change("e", value).touched == [0, 1, 2]
  expect store.change("f", value).touched == [1]
  expect store.change("g", value).touched == [1, 3, 0]
  expect store.matches_model()
}

// Long keys fill the branches quickly.
test "matches a map, through three levels of splits" {
  var store = Store(), rng = random.new(each(1..=3))
  for _ in 0..400 {
    key = "{rng.below(200)}".pad_end(rng.between(254, 255), '.')
    value: Text? = if rng.chance(0.2) { none } else { "v".repeat(rng.below(1001)) }
    _ = store.change(key, value)
  }

  expect store.read(0).level == 2
  expect store.matches_model()
}

test "a branch that points to itself is refused" {
  var looping = Page(1)
  looping.put([], [0, 0, 0, 0])
  var store = Store { images: [looping.image(0)], model: Map() }
  expect store.matches_model() fails DamagedPage { number: 0 }
  expect store.change("a", "b") fails DamagedPage { number: 0 }
}
