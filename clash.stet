// Finds what would have to change for some misheard words to be left out of a phrase.

import ./description { Part }
import ./english { Piece }
import ./plan { Plan }
import ./scene { Scene }

// A run of a phrase's words that has a second reading, whatever comes before and after it.
pub data Clash {
  parts: List<Part> = [],      // These have words in the run.
  objects: List<Int> = [],     // It has the name, a joiner or the end of each one's description.
  locations: List<Part> = [],  // These begin before the run ends.
}

// A position among an object's locations, in the order that they're said.
pub data Slot { object: Int, at: Int }

// Returns the first clash in the target's phrase, or none if it isn't misheard.
pub fn first_in(scene: Scene, pieces: [Piece], target: Int) -> Clash? {
  (start, end) = try first_run(scene, pieces)

  // The path leads from the target to the landmark that a piece is about.
  var clash = Clash {}, path: List<Int> = [target]
  for at, piece in pieces[..end] {
    if piece.part is some(part) {
      depth = path.find(part.object()) else panic("a landmark is named before it's described")
      ended = path.split_off(depth + 1)
      if at > start { clash.objects.append(ended) }
      if at >= start { clash.parts.push_unique(part) }
      if part.is_location() { clash.locations.push_unique(part) }
    }

    is_of_location = piece.class != :joiner and piece.part is some(part) and part.is_location()
    if at >= start and not is_of_location { clash.objects.push_unique(path[path.size - 1]) }
    if piece.class == :the and piece.part is some(:detail(_, :landmark(_, landmark))) {
      path.push(landmark)
    }
  }

  clash
}

// Returns the start and the end of the first run of pieces that are in doubt and include a part.
fn first_run(scene: Scene, pieces: [Piece]) -> (Int, Int)? {
  doubts = scene.lexicon.doubts(scene.things, pieces)
  var start = 0
  for at, piece in pieces {
    if not doubts[at] {
      start = at + 1
    } else if piece.part is not none {
      return (start, at + (doubts[at..].find(false) else (pieces.size - at)))
    }
  }

  none
}

// Returns some of a plan's parts. Any phrase that has them all, in this order, has the clash too.
pub fn Clash.suspects(self, scene: Scene, plan: Plan) -> List<Part> {
  var suspects = @parts
  for object in @objects {
    description = plan.entries[object].description
    suspects.append(description.parts())

    // A list's order and joiners depend on how its landmarks are described.
    has_list = description.details.count(detail => detail.is_location()) > 1
    if not (has_list and @locations.any(part => part.object() == object)) { continue }
    for landmark in description.landmarks() {
      if scene.things[landmark].relations.is_empty() { continue }
      suspects.append(plan.entries[landmark].description.parts())
    }
  }

  suspects
}

// Returns the slots in which another location could make a difference to the clash.
pub fn Clash.slots(self) -> List<Slot> {
  @objects.flat_map(object => {
    begun = @locations.count(part => part.object() == object)
    List.filled_by(begun, at => Slot { object, at })
  })
}
