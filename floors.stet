// Finds an object's floor: an effort that none of its descriptions can beat without a landmark.
//
// Describing an object means comparing it with every lookalike. Floors take only a sort for all of
// them together, and show the search which few are worth describing.

import ./axis { Axis }
import ./description { by_attributes }
import ./direction { Direction }
import ./middles
import ./plan { corner_effort, line_effort, middle_effort, place_effort, unlimited }
import ./scene { Scene }
import ./thing { Thing }

// A smaller group may have a middle, and is quick to describe anyway.
const min_group_size = 6

// Returns the floor of each of these objects. It's unlimited for one that needs a landmark.
pub fn of(scene: Scene, objects: [Int]) -> Map<Int, Int> {
  var floors = Map.of(objects, object => (object, 0))
  groups = objects.group_by(object => (scene.things[object].kind, scene.things[object].adjectives))
  for _, group in groups {
    if group.size < min_group_size { continue }
    for at, floor in of_group(scene, group) { floors[group[at]] = floor }
  }

  floors
}

// Takes objects with one kind and the same attributes. They're placed among their lookalikes, since
// leaving out an attribute can't make a place easier.
fn of_group(scene: Scene, group: [Int]) -> List<Int> {
  plain = by_attributes(scene, group[0])
  lookalikes = plain.rivals(scene.things) + [group[0]]
  var floors = List.filled(group.size, unlimited), end_lines = List.filled(group.size, 0)
  for direction in scene.directions {
    rising = sorted_along(scene, lookalikes, direction) else continue
    axis = scene.axis_on(plain.kind, direction.scale)
    for at, object in group {
      thing = scene.things[object]
      own = thing.along(direction) else panic("all the lookalikes are measured")
      before = rising.partition_point(value => value < own and direction.tells_apart(value, own))
      has_tie = rising.get(before + 1) is some(next) and not direction.tells_apart(own, next)
      edit floor = floors[at]
      if not has_tie { floor = min(floor, place_effort(before + 1)) }
      if before == 0 and direction.line is not none { end_lines[at] += 1 }
      if end_lines[at] >= 2 { floor = min(floor, corner_effort) }

      // A line that has a lookalike in it needs at least a comparison too.
      if axis is some(lines) and least_for_line(thing, lines) is some(effort) {
        floor = min(floor, effort + if has_tie { place_effort(1) } else { 0 })
      }
    }
  }

  floors
}

fn sorted_along(scene: Scene, objects: [Int], direction: Direction) -> List<F64>? {
  var values = List<F64>()
  for object in objects { values.push(try scene.things[object].along(direction)) }
  values.sort_by(value => value)
  values
}

fn least_for_line(thing: Thing, axis: Axis) -> Int? {
  bands = try axis.bands
  own = try thing.along(axis.ends[0])
  before = bands.partition_point(band => band.last < own)
  var effort = place_effort(min(before + 1, bands.size - before))
  if middles.is_three_or_five(bands.size) { effort = min(effort, middle_effort) }
  line_effort + effort
}
