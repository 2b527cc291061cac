// The descriptions that have been settled on, for an object and its possible landmarks.

import ./description { Description, Detail }

// What a landmark takes besides its own description.
pub const relation_effort = 3

// What a line takes besides its place.
pub const line_effort = 3

pub const middle_effort = 3
pub const corner_effort = 4

// No description takes more effort than this.
pub const unlimited = Int.max_value()

// How much a description relies on a grid. At equal effort, the one that relies on it less wins.
pub type GridUse { level: Int }

GridUse is Ordered

const no_grid = GridUse { level: 0 }
const by_corner = GridUse { level: 1 }

// Any line counts for more than a corner, and a later scale's for more than an earlier one's.
fn by_line(scale: Int) -> GridUse { GridUse { level: by_corner.level + 1 + scale } }

// `order` counts the descriptions that were settled before this one.
pub data Entry { description: Description, effort: Int, grid_use: GridUse, order: Size }

pub type Plan { pub readonly entries: Map<Int, Entry> }
  // A landmark is settled before anything that's described by way of it, so there are no circles.
  claim every object, entry in @entries {
    entry.description.object == object
      and entry.order < @entries.size
      and every detail in entry.description.details {
        if detail is :landmark(_, landmark) {
          @entries.get(landmark) is some(earlier) and earlier.order < entry.order
        }
      }
  }

pub fn Plan.new() -> Plan { Plan { entries: Map() } }

pub fn Plan.has(self, object: Int) -> Bool { @entries.has(object) }

pub spec fn Plan.has_landmarks_of(self, details: [Detail]) -> Bool {
  every detail in details {
    if detail is :landmark(_, landmark) { @has(landmark) }
  }
}

pub fn Plan.is_ready_for(self, description: Description) -> Bool {
  claim result == @has_landmarks_of(description.details)

  not description.details.any(detail => detail is :landmark(_, landmark) and not @has(landmark))
}

pub fn Plan.settle(edit self, description: Description) {
  proved require not @has(description.object) and @has_landmarks_of(description.details)
  claim every object: Int {
    @has(object) == ((old self).has(object) or object == description.object)
  }

  entry = Entry {
    description,
    effort: @effort(description),
    grid_use: @grid_use(description),
    order: @entries.size,
  }

  @entries[description.object] = entry
}

// Swaps a description for one that has its details in another order.
pub fn Plan.rearrange(edit self, description: Description) {
  proved require @entries.get(description.object) is some(entry)
    and description.is_within(entry.description)

  @entries[description.object].description = description
}

// Of two descriptions, the one with the lower cost is chosen.
pub fn Plan.cost(self, description: Description) -> (Int, GridUse, GridUse) {
  (@effort(description), @grid_use(description), own_grid_use(description))
}

pub fn Plan.location_cost(self, location: Detail) -> (Int, GridUse) {
  (@detail_effort(location), @landmark_grid_use(location))
}

// Whether an object's phrase has a row, a column or a corner, at any depth.
pub fn Plan.uses_grid(self, object: Int) -> Bool { @entries[object].grid_use != no_grid }

fn Plan.grid_use(self, description: Description) -> GridUse {
  var most = own_grid_use(description)
  for detail in description.details { most = max(most, @landmark_grid_use(detail)) }
  most
}

fn Plan.landmark_grid_use(self, detail: Detail) -> GridUse {
  if detail is :landmark(_, landmark) { @entries[landmark].grid_use } else { no_grid }
}

fn own_grid_use(description: Description) -> GridUse {
  for detail in description.details {
    if detail is :line(line) { return by_line(line.direction.scale) }
  }

  if description.rank is some(:corner(_, _)) { by_corner } else { no_grid }
}

// Roughly how much work a description and its landmarks are for a listener. With two landmarks at
// each level this doubles at each level, and phrases that long are all equally bad.
pub fn Plan.effort(self, description: Description) -> Int {
  var effort = match description.rank {
    none => 0
    some(:nth(place)) => place_effort(place.number)
    some(:middle(_)) => middle_effort
    some(:corner(_, _)) => corner_effort
  }

  for detail in description.details { effort = effort.saturating_add(@detail_effort(detail)) }
  effort
}

pub fn place_effort(number: Int) -> Int {
  if number == 1 { 2 } else { 3 + min(number, 10) }
}

pub fn Plan.detail_effort(self, detail: Detail) -> Int {
  match detail {
    :adjective(_) | :other_than(_) => 1
    :landmark(_, landmark) => @entries[landmark].effort.saturating_add(relation_effort)
    :indefinite(_, _) => 4
    :line(line) => line_effort
      + if line.place is :nth(number) { place_effort(number) } else { middle_effort }
  }
}

// Returns each landmark that an object's phrase names, at any depth and as often as it's named, or
// none if there are more than `limit`.
pub fn Plan.landmarks_named(self, object: Int, limit: Size) -> List<Int>? {
  claim if every detail in @entries[object].description.details { detail is not :landmark(_, _) } {
    result is some(landmarks) and landmarks.is_empty()
  }

  claim if result is some(landmarks) {
    every landmark in landmarks {
      @entries.get(landmark) is some(entry) and entry.order < @entries[object].order
    }
  }

  var named = @entries[object].description.landmarks(), next = 0
  while next < named.size {
    decreases limit - next

    if named.size > limit { return none }
    named.append(@entries[named[next]].description.landmarks())
    next += 1
  }

  named
}
