import random
import ./choice
import ./object { Object }
import ./plan { Plan }
import ./request { Request }
import ./vocabulary { Vocabulary }

test "no description without a landmark takes less effort than its object's floor" (seed: u64) {
  var rng = random.new(seed), vocabulary = Vocabulary {}
  for edit scale in vocabulary.scales { scale.tolerance = [0.0, 0.0, 1.0][rng.below(3)] }
  spreads = Map.of(["height", "level", "across"], scale => (scale, [1, 3, 6, 100][rng.below(4)]))
  objects = List.filled_by(min_group_size + rng.below(25), at => {
    var box = Object { id: "{at}", kind: "box" }
    if rng.chance(0.3) { box.attributes.push(("color", "red")) }
    for scale, spread in spreads {
      if rng.chance(0.99) { box.measures.push((scale, F64(rng.below(spread)))) }
    }

    box
  })

  scene = Scene(objects, vocabulary)
  for object, floor in of(scene, List.filled_by(objects.size, at => at)) {
    request = Request { target: object, mentioned: Set() }
    expect floor <= Plan().effort(choice.choose(scene, Plan(), object, request) else continue)
  }
}
