// Finds the middle one of a few objects.

import ./scene { Direction, Thing }

// A word such as "middle", and the scales that share it, each from its low end.
pub data Middle { word: Text, directions: List<Direction> }

pub fn of_scale(middles: [Middle], scale: Int) -> read Middle? {
  middles.first_where(middle => middle.directions.any(direction => direction.scale == scale))
}

pub fn is_three_or_five(count: Int) -> Bool { count is 3 | 5 }

// Returns the one of these objects that the word means. A listener isn't told the scale, so it
// means none if two scales have different objects in the middle.
pub fn Middle.among(self, things: [Thing], objects: [Int]) -> Int? {
  found = @directions.filter_map(direction => along(things, objects, direction))
  first = try found.first()
  if found.all(object => object == first) { first } else { none }
}

// Returns the object that has as many before it as after, if all are measured and no two tie.
pub fn along(things: [Thing], objects: [Int], direction: Direction) -> Int? {
  if not is_three_or_five(objects.size) { return none }
  var values = List<F64>()
  for object in objects { values.push(try things[object].along(direction)) }
  if not direction.tells_all_apart(values) { return none }
  objects[
    try values.find_where(
      own => values.count(value => value < own) == values.count(value => value > own)
    )
  ]
}
