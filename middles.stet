// Finds the middle one of a few objects.

import ./direction { Direction }
import ./spelling { as_said, sound_of }
import ./thing { Thing }
import ./vocabulary { Scale }

// A word such as "middle", and the scales that share it, each from its low end.
pub data Middle { word: Text, directions: List<Direction> }

pub fn of_scale(middles: [Middle], scale: Int) -> read Middle? {
  middles.first_where(middle => middle.directions.any(direction => direction.scale == scale))
}

pub fn is_three_or_five(count: Int) -> Bool { count is 3 | 5 }

// Returns the one of these objects that the word means. A listener isn't told the scale, so it
// means none if two scales have different objects in the middle.
pub fn Middle.among(self, things: [Thing], objects: [Int]) -> Int? {
  claim if result is some(object) {
    any direction in @directions { is_middle(things, objects, direction, object) }
  }

  claim if result is some(object) {
    every direction in @directions {
      if along(things, objects, direction) is some(other) { other == object }
    }
  }

  found = @directions.filter_map(direction => along(things, objects, direction))
  first = try found.first()
  if found.all(object => object == first) { first } else { none }
}

// Returns the object that has as many before it as after, if all are measured and no two tie.
pub fn along(things: [Thing], objects: [Int], direction: Direction) -> Int? {
  claim if result is some(object) { is_middle(things, objects, direction, object) }
  claim if result is none {
    every object in objects { not is_middle(things, objects, direction, object) }
  }

  if not is_three_or_five(objects.size) { return none }
  for at, one in objects {
    invariant are_apart(things, objects[..at], direction)

    value = try things[one].along(direction)
    if objects[..at].any(other => things[other].ties_with(value, direction)) { return none }
  }

  objects.first_where(
    own => objects.count(other => is_before(things, other, own, direction))
      == objects.count(other => is_before(things, own, other, direction))
  )
}

pub fn is_before(things: [Thing], one: Int, other: Int, direction: Direction) -> Bool {
  things.get(one)?.along(direction) is some(a)
    and things.get(other)?.along(direction) is some(b)
    and a < b
}

pub spec fn is_middle(things: [Thing], objects: [Int], direction: Direction, object: Int) -> Bool {
  (objects.size == 3 or objects.size == 5)
    and objects.has(object)
    and are_apart(things, objects, direction)
    and objects.count(other => is_before(things, other, object, direction))
      == objects.count(other => is_before(things, object, other, direction))
}

// Whether all of the objects have the measure, and no two tie.
spec fn are_apart(things: [Thing], objects: [Int], direction: Direction) -> Bool {
  every at, one in objects {
    things.get(one)?.along(direction) is some(a) and every earlier in 0..at {
      things.get(objects[earlier])?.along(direction) is some(b) and direction.tells_apart(b, a)
    }
  }
}

// Returns each word for a middle, with the scales that share it. A word that an end has is left
// out.
pub fn middles_for(things: [Thing], scales: [Scale], ends: [Direction]) -> List<Middle> {
  taken = ends.flat_map(end => [sound_of(end.words.of_two), sound_of(end.words.of_many)])
  var by_sound = Map<Text, Middle>()
  for position, scale in scales {
    word = as_said(scale.middle else continue, scale.name)
    sound = sound_of(word)
    if taken.has(sound) or not things.any(thing => thing.measures.has(position)) { continue }
    by_sound.get_or_insert(sound, Middle { word, directions: [] }).directions.push(Direction {
      scale: position,
      is_high_first: false,
      tolerance: scale.tolerance,
      words: scale.low,
      line: scale.line,
    })
  }

  by_sound.values()
}
