// Finds the rows, columns and corners that an object is in.

import ./axis { Axis }
import ./description { Description, Line, LinePlace, Rank, band_at }
import ./direction { Direction }
import ./hearing
import ./lines { Band }
import ./ranking
import ./request { Request }
import ./rules { suits }
import ./scene { Scene }

// Returns the description with each corner, and with each choice of lines. Lines that leave any
// rivals are given a rank too.
pub fn placed(scene: Scene, description: Description, request: Request) -> List<Description> {
  proved require suits(description, scene, request) and description.rank is none
  proved require every detail in description.details { detail is not :indefinite(_, _) }
  claim every each in result {
    each.object == description.object
      and suits(each, scene, request)
      and every detail in each.details {
        detail is :line(_) or any own in description.details { identical(own, detail) }
      }
  }

  lookalikes = description.rivals(scene.things)
  var tries = ranking.ranked(scene, description, corners(scene, description, lookalikes), request)
  for lines in line_choices(scene, description, request) {
    lined = description.within(lines)
    rivals = lookalikes.filter(rival => lined.fits(scene.things[rival]))
    if rivals.is_empty() {
      tries.push(lined)
    } else {
      ranks = ranking.places(scene, lined.object, rivals) + corners(scene, lined, rivals)
      tries.append(ranking.ranked(scene, lined, ranks, request))
    }
  }

  tries
}

// Returns the lines that could be named together: each one, each pair, and then all of them. Each
// list is in the order of its scales.
fn line_choices(scene: Scene, description: Description, request: Request) -> List<List<Line>> {
  lines =
    scene.axes_for(description.kind).filter_map(axis => line_on(scene, description, axis, request))
  var choices: List<List<Line>> = lines.map(line => [line])
  for at, line in lines {
    for later in lines[at + 1..] { choices.push([line, later]) }
  }

  if lines.size > 2 { choices.push(lines) }
  choices
}

// Returns the object's line, by the easiest of its names that doesn't give way.
fn line_on(scene: Scene, description: Description, axis: Axis, request: Request) -> Line? {
  if axis.sounds_like_landmark { return none }
  bands = try bands_on(scene, description.counted(), axis)
  if middle_line(scene, description, axis, bands, request) is some(line) { return line }
  thing = scene.things[description.object]
  own = try thing.along(axis.ends[0])
  before = bands.count(band => band.last < own)
  var names = List<(Int, Direction)>()
  for at, direction in axis.ends {
    number = if at == 0 { before + 1 } else { bands.size - before }
    names.extend([(number, direction), (number, direction.as_of_many())])
  }

  for (number, direction) in names.sorted_by(name => name.0) {
    line = Line { direction, place: :nth(number), measure: try thing.along(direction) }
    if not gives_way(scene, description, line, request) { return line }
  }

  none
}

// Returns a line that's counted from an end as "the middle row", if it can be called that.
pub fn as_middle(scene: Scene, description: Description, line: Line, request: Request) -> Line? {
  if line.place is not :nth(2 | 3) { return none }
  axis = try scene.axis_on(description.kind, line.direction.scale)
  if axis.middle is none { return none }
  bands = try bands_on(scene, description.counted(), axis)
  middle_line(scene, description, axis, bands, request)
}

// Returns the object's line as "the middle row", if that's what it is and the words are clear.
fn middle_line(
  scene: Scene,
  description: Description,
  axis: Axis,
  bands: [Band],
  request: Request,
) -> Line? {
  if not request.strategy.may_use_middles { return none }
  place = LinePlace.middle(try axis.middle)
  measure = try scene.things[description.object].along(axis.ends[0])
  if not (try band_at(bands, place)).has(measure) { return none }
  line = Line { direction: axis.ends[0], place, measure }
  if description.has_other_middle(scene.things, line) { return none }
  if gives_way(scene, description, line, request) { none } else { line }
}

// The scene already has the lines for a noun with no landmarks.
fn bands_on(scene: Scene, counted: Description, axis: Axis) -> List<Band>? {
  if not counted.details.is_empty() { return counted.bands(scene.things, axis.ends[0]) }
  if axis.are_all_measured { axis.bands } else { none }
}

fn gives_way(scene: Scene, description: Description, line: Line, request: Request) -> Bool {
  request.avoided.has(:detail(description.object, :line(line)))
    or (request.strategy.is_careful and not hearing.is_clear(scene, description.within([line])))
}

// Returns each corner that no rival is plainly beyond. Whether they form lines, and whether the
// object is alone there, is left to the check that every proposal gets.
fn corners(scene: Scene, description: Description, rivals: [Int]) -> List<Rank> {
  ends = scene.axes_for(description.kind)
    .flat_map(axis => axis.ends)
    .filter(end => is_at_end(scene, description.object, rivals, end))
  var found = List<Rank>()
  for one in ends {
    for other in ends {
      if one.scale < other.scale { found.push(:corner(one, other)) }
    }
  }

  found
}

fn is_at_end(scene: Scene, object: Int, rivals: [Int], end: Direction) -> Bool {
  own = scene.things[object].along(end) else return false
  rivals.all(
    rival => scene.things[rival].along(end) is some(value)
      and (own <= value or not end.tells_apart(own, value))
  )
}
