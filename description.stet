// What a description means to a listener, apart from how it's chosen or worded.

import ./direction { Direction }
import ./hearing
import ./lines { Band }
import ./middles { Middle }
import ./scene { Scene }
import ./thing { Adjective, KindRelation, Thing }

// Something that's true or false of each object by itself.
pub type Detail =
  | adjective(Adjective)
  | landmark(Text, Int)             // A relation, and an object that has a description of its own.
  | indefinite(KindRelation, Text)  // The text is the article, such as "a".
  | other_than(Set<Text>)           // The word "other", with the ids that it rules out.
  | line(Line)

// Where an object or a line comes, counting from one end. "The largest" has number 1.
pub data Place { direction: Direction, number: Int }

// Where an object is among those that fit the rest of its description. A corner's earlier scale
// comes first.
pub type Rank = nth(Place) | middle(Middle) | corner(Direction, Direction)

// A row or a column, which has the objects that tie with `measure`.
pub data Line { direction: Direction, place: LinePlace, measure: F64 }

// A middle here has only the scales that also share the word for the line.
pub type LinePlace = nth(Int) | middle(Middle)

pub data Description { object: Int, kind: Text, details: List<Detail>, rank: Rank? = none }

// One detail of an object's description, or its rank.
pub type Part = detail(Int, Detail) | rank(Int, Rank)

pub fn Part.object(self) -> Int {
  match self {
    :detail(object, _) | :rank(object, _) => object
  }
}

pub fn Part.is_location(self) -> Bool { self is :detail(_, detail) and detail.is_location() }

pub fn Part.is_of_grid(self) -> Bool { self is :detail(_, :line(_)) | :rank(_, :corner(_, _)) }

pub fn Part.is_middle(self) -> Bool {
  self is :rank(_, :middle(_)) or (self is :detail(_, :line(line)) and line.place is :middle(_))
}

pub fn Detail.is_location(self) -> Bool { self is :landmark(_, _) | :indefinite(_, _) }

pub fn Detail.is_true_of(self, thing: Thing) -> Bool {
  match self {
    :adjective(adjective) => thing.has_word(adjective.word)
    :landmark(relation, landmark) =>
      thing.relations.get(landmark) is some(own) and own.has(relation)
    :indefinite(relation, _) => thing.kind_relations.has(relation)
    :other_than(mentioned) => not mentioned.has(thing.id)
    :line(line) => thing.ties_with(line.measure, line.direction)
  }
}

// Whether the kind and every detail are true of an object. The rank isn't considered.
// It's inline because the search spends most of its time here.
pub inline fn Description.fits(self, thing: Thing) -> Bool {
  thing.is_a(@kind) and @details.all(detail => detail.is_true_of(thing))
}

pub fn Description.landmarks(self) -> List<Int> {
  @details.filter_map(detail => if detail is :landmark(_, landmark) { landmark } else { none })
}

// Returns its parts that can give way, which are all but its attributes.
pub fn Description.parts(self) -> List<Part> {
  var parts =
    @details.filter(each => each is not :adjective(_)).map(each => Part.detail(@object, each))
  if @rank is some(rank) { parts.push(:rank(@object, rank)) }
  parts
}

pub fn Description.adjectives(self) -> List<Adjective> {
  @details.filter_map(detail => if detail is :adjective(adjective) { adjective } else { none })
}

pub fn Description.lines(self) -> List<Line> {
  @details.filter_map(detail => if detail is :line(line) { line } else { none })
}

pub fn Description.uses_grid(self) -> Bool {
  @rank is some(:corner(_, _)) or @details.any(detail => detail is :line(_))
}

pub fn Description.uses_middle(self) -> Bool {
  @rank is some(:middle(_)) or @lines().any(line => line.place is :middle(_))
}

pub fn Description.within(take self, named: [Line]) -> Description {
  @details.append(named.map(line => Detail.line(line)))
  self
}

// Returns just its noun and its landmarks, which fit the objects that lines are counted among.
pub fn Description.counted(self) -> Description {
  Description {
    object: @object,
    kind: @kind,
    details: @details.filter(each => each is :landmark(_, _)),
  }
}

// Returns the lines that are formed by the objects that it fits, or none if they form none.
pub fn Description.bands(self, things: [Thing], direction: Direction) -> List<Band>? {
  if direction.line is none { return none }
  var values = List<F64>()
  for thing in things {
    if @fits(thing) { values.push(try thing.along(direction)) }
  }

  lines.formed_by(values, direction)
}

// Whether a listener who counts to a line's place arrives at that line.
fn Description.is_in_place(self, things: [Thing], line: Line) -> Bool {
  bands = @counted().bands(things, line.direction) else return false
  band = band_at(bands, line.place) else return false
  band.has(line.measure) and not @has_other_middle(things, line)
}

pub fn band_at(bands: [Band], place: LinePlace) -> Band? {
  match place {
    :nth(number) => bands.get(number - 1)
    :middle(_) => if middles.is_three_or_five(bands.size) { bands[bands.size / 2] } else { none }
  }
}

// Whether "the middle row" could mean other objects, by another scale that has both words.
pub fn Description.has_other_middle(self, things: [Thing], line: Line) -> Bool {
  :middle(middle) = line.place else return false
  counted = @counted()
  middle.directions.any(other => {
    if other.scale == line.direction.scale { return false }
    bands = counted.bands(things, other) else return false
    band = band_at(bands, line.place) else return false
    things.any(
      thing => counted.fits(thing)
        and is_in(thing, band, other) != thing.ties_with(line.measure, line.direction)
    )
  })
}

// Once its landmarks have changed, "the top row" may be another row. This finds each line again.
pub fn Description.recounted(self, things: [Thing]) -> Description? {
  var found = self
  for at, detail in @details {
    :line(line) = detail else continue
    bands = try @counted().bands(things, line.direction)
    band = try band_at(bands, line.place)
    found.details[at] = :line(Line { ..line, measure: band.first })
  }

  found
}

// Returns the other objects that it fits.
pub fn Description.rivals(self, things: [Thing]) -> List<Int> {
  claim every at in result { 0 <= at < things.size }
  claim every at, thing in things { result.has(at) == (at != @object and @fits(thing)) }

  var rivals = List<Int>()
  for at, thing in things {
    if at != @object and @fits(thing) { rivals.push(at) }
  }

  rivals
}

// Returns the objects that it fits. It stops at six, which is too many to have a middle.
pub fn Description.first_fitting(self, things: [Thing]) -> List<Int> {
  claim every at in result { 0 <= at < things.size }
  claim result.size == 6 or every at, thing in things { result.has(at) == @fits(thing) }

  var fitting = List<Int>()
  for at, thing in things {
    if @fits(thing) { fitting.push(at) }
    if fitting.size == 6 { break }
  }

  fitting
}

// Whether a listener would pick the intended object, and no other.
pub spec fn Description.identifies(self, things: [Thing]) -> Bool {
  @leaves_only_object(things) and every detail in @details {
    if detail is :line(line) { @is_in_place(things, line) }
  }
}

// Without a rank, the object is the only one that fits.
spec fn Description.leaves_only_object(self, things: [Thing]) -> Bool {
  if not (0 <= @object < things.size and @fits(things[@object])) { return false }
  match @rank {
    none => every at, thing in things { at == @object or not @fits(thing) }
    some(:nth(place)) => @has_place(things, place)
    some(:middle(middle)) => middle.among(things, @first_fitting(things)) == @object
    some(:corner(one, other)) => @has_corner(things, one, other)
  }
}

// The objects that fit form lines both ways, and only this one is in the first of each.
spec fn Description.has_corner(self, things: [Thing], one: Direction, other: Direction) -> Bool {
  row = @end_band(things, one) else return false
  column = @end_band(things, other) else return false
  every at, thing in things {
    (at == @object) == (@fits(thing) and is_in(thing, row, one) and is_in(thing, column, other))
  }
}

// Every other object that fits is plainly before or after this one, the right number of them are
// before, and no two of those tie.
spec fn Description.has_place(self, things: [Thing], place: Place) -> Bool {
  if not (0 <= @object < things.size) { return false }
  direction = place.direction
  own = things[@object].along(direction) else return false
  is_clear = every at, thing in things {
    if at != @object and @fits(thing) {
      thing.along(direction) is some(value) and direction.tells_apart(value, own)
    }
  }

  before = @values_before(things, direction, own)
  is_clear and place.number == 1 + before.size and direction.has_no_tie(before)
}

spec fn Description.values_before(self, things: [Thing], direction: Direction, own: F64) -> [F64] {
  things.filter_map(thing => {
    if @fits(thing) and thing.along(direction) is some(value) and value < own {
      value
    } else {
      none
    }
  })
}

// Whether it identifies its object, and without any one part would stop doing so or be misheard.
pub spec fn Description.is_just_enough(self, scene: Scene) -> Bool {
  @identifies(scene.things)
    and (@rank is none or not @unranked().identifies(scene.things))
    and every at in 0..@details.size {
      not @without(at).identifies(scene.things) or @is_misheard_without(scene, at)
    }
}

// Whether its rank, a line or "other" would have a second reading if one detail were left out.
// Where a blue box has the attribute "top", "the top red box" is misheard without "red".
fn Description.is_misheard_without(self, scene: Scene, at: Int) -> Bool {
  (@rank is not none or @details.any(detail => detail is :other_than(_) | :line(_)))
    and @details[at] is not :other_than(_)
    and not hearing.is_clear(scene, @without(at))
}

pub fn Description.singles_out(self, things: [Thing]) -> Bool {
  claim result == @identifies(things)

  // Lines take a sort to count, so they're left until last.
  @rules_out_rivals(things)
    and not @details.any(detail => detail is :line(line) and not @is_in_place(things, line))
}

fn Description.rules_out_rivals(self, things: [Thing]) -> Bool {
  claim result == @leaves_only_object(things)

  if not @fits(things[@object]) { return false }
  if @rank is some(:nth(place)) { return @place(things, place.direction) == place.number }
  if @rank is some(:middle(middle)) {
    return middle.among(things, @first_fitting(things)) == @object
  }

  if @rank is some(:corner(one, other)) { return @alone_in_corner(things, one, other) == @object }
  for at, rival in things {
    if at != @object and @fits(rival) { return false }
  }

  true
}

// Returns the only object that it could single out, whichever was intended.
pub fn Description.candidate(self, things: [Thing]) -> Int? {
  if @rank is some(:middle(middle)) { return middle.among(things, @first_fitting(things)) }
  if @rank is some(:corner(one, other)) { return @alone_in_corner(things, one, other) }
  place: Place? = if @rank is some(:nth(given)) { given } else { none }
  var fitting = List<(F64, Int)>()
  for at, thing in things {
    if not @fits(thing) { continue }
    fitting.push((if place is some(nth) { try thing.along(nth.direction) } else { 0.0 }, at))
  }

  fitting.sort_by(((value, _)) => value)
  fitting.get((place?.number else 1) - 1).map(((_, object)) => object)
}

// Returns the only object that fits and is in both end lines, if there's just one.
fn Description.alone_in_corner(self, things: [Thing], one: Direction, other: Direction) -> Int? {
  claim if 0 <= @object < things.size { (result == @object) == @has_corner(things, one, other) }

  row = try @end_band(things, one)
  column = try @end_band(things, other)
  var found: Int? = none
  for at, thing in things {
    invariant if found is some(earlier) { 0 <= earlier < at }
    invariant every earlier, seen in things[..at] {
      (found == earlier) == (@fits(seen) and is_in(seen, row, one) and is_in(seen, column, other))
    }

    if not (@fits(thing) and is_in(thing, row, one) and is_in(thing, column, other)) { continue }
    if found is some(first) {
      prove @fits(things[first])
        and is_in(things[first], row, one)
        and is_in(things[first], column, other)
      return none
    }

    found = at
  }

  found
}

fn Description.end_band(self, things: [Thing], direction: Direction) -> Band? {
  (try @bands(things, direction)).first()
}

fn is_in(thing: Thing, band: Band, direction: Direction) -> Bool {
  thing.along(direction) is some(value) and band.has(value)
}

// Returns the object's place among those that fit, or none if a tie or a missing measure hides it.
// Behind two boxes that tie, the next could be called second or third.
fn Description.place(self, things: [Thing], direction: Direction) -> Int? {
  own = try things[@object].along(direction)
  var before = List<F64>()
  for at, rival in things {
    invariant identical(before, @values_before(things[..at], direction, own))

    if at == @object or not @fits(rival) { continue }
    value = try rival.along(direction)
    if not direction.tells_apart(value, own) { return none }
    if value < own { before.push(value) }
  }

  if direction.tells_all_apart(before) { before.size + 1 } else { none }
}

fn Description.unranked(self) -> Description { Description { ..self, rank: none } }

pub fn Description.without(self, at: Int) -> Description {
  require 0 <= at < @details.size
  claim identical(result.details, @details.without(at))
  claim identical(result, Description { ..self, details: result.details })

  var shorter = self
  _ = shorter.details.remove(at)
  shorter
}

// The same description, with only its first few details.
pub spec fn Description.cut_to(self, count: Int) -> Description {
  Description { ..self, details: @details.first_items(count) }
}

// Without a rank or a line, what one detail means doesn't depend on the others.
spec fn Description.counts_nothing(self) -> Bool {
  @rank is none and every detail in @details { detail is not :line(_) }
}

// Whether it has no part that the longer one lacks.
pub spec fn Description.is_within(self, longer: Description) -> Bool {
  (@rank is none or identical(@rank, longer.rank)) and every detail in @details {
    any own in longer.details { identical(own, detail) }
  }
}

// Whether each of its details, apart from attributes and lines, is one that the other has.
pub spec fn Description.has_locations_from(self, other: Description) -> Bool {
  every detail in @details {
    detail is :adjective(_) | :line(_) or any own in other.details { identical(own, detail) }
  }
}

// Drops every part that isn't needed. Later details go first, so the preferred ones stay.
// If it's careful, it also keeps a detail without which the rest would be misheard.
pub fn Description.trimmed(self, scene: Scene, is_careful: Bool) -> Description {
  spec things = scene.things
  claim if @identifies(things) { result.is_just_enough(scene) }
  claim result.object == @object and result.kind == @kind and result.is_within(self)

  claim every count in 0..=@details.size {
    if not is_careful
        and @counts_nothing()
        and @identifies(things)
        and @cut_to(count).identifies(things) {
      result.is_within(@cut_to(count))
    }
  }

  var shortest = self
  while shortest.shortened(scene, is_careful) is some(shorter) {
    invariant if @identifies(things) { shortest.identifies(things) }
    invariant shortest.details.size <= @details.size
    invariant every count in 0..=@details.size {
      if not is_careful
          and @counts_nothing()
          and @identifies(things)
          and @cut_to(count).identifies(things) {
        shortest.is_within(@cut_to(count)) or identical(shortest, @cut_to(shortest.details.size))
      }
    }

    shortest = shorter
  }

  shortest
}

fn Description.shortened(self, scene: Scene, is_careful: Bool) -> Description? {
  claim if result is some(shorter) {
    shorter.identifies(scene.things)
      and shorter.object == @object
      and shorter.kind == @kind
      and shorter.is_within(self)
      and shorter.details.size <= @details.size
  }

  claim if result is none and @identifies(scene.things) { @is_just_enough(scene) }
  claim if not is_careful
      and @rank is none
      and @details.size > 0
      and @without(@details.size - 1).identifies(scene.things) {
    identical(result, some(@without(@details.size - 1)))
  }

  if @rank is not none and @unranked().singles_out(scene.things) { return @unranked() }
  for at in reverse 0..@details.size {
    shorter = @without(at)
    if not shorter.singles_out(scene.things) { continue }
    if not (is_careful and @is_misheard_without(scene, at)) { return shorter }
  }

  none
}

// Returns the object's kind with all of its attributes, the preferred ones first.
pub fn by_attributes(scene: Scene, object: Int) -> Description {
  claim result.object == object and result.kind == scene.things[object].kind and result.rank is none
  claim result.details == scene.things[object].adjectives.map(each => Detail.adjective(each))

  thing = scene.things[object]
  details = thing.adjectives.map(adjective => Detail.adjective(adjective))
  Description { object, kind: thing.kind, details }
}
