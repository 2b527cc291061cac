// Finds the locations that could be said of an object, such as "on the red table" or "on a table".

import ./description { Description, Detail }
import ./english
import ./plan { Plan }
import ./request { Request }
import ./rules { follows_preference, is_plain_if_enough, suits }
import ./scene { Scene }
import ./spelling { sound_of }
import ./thing { KindRelation }

// Returns each location that the request allows. A definite one needs a landmark in the plan.
pub fn locations_of(scene: Scene, plan: Plan, object: Int, request: Request) -> List<Detail> {
  claim plan.has_landmarks_of(result) and request.allows(object, result)
  claim every location in result { location is :landmark(_, _) | :indefinite(_, _) }

  var locations = List<Detail>(), offered = Set<(KindRelation, Text?)>()
  for landmark, relations in scene.things[object].relations {
    thing = scene.things[landmark]
    for relation in relations {
      // This goes first, so that "on a table" wins a tie with "on the red table".
      kind_relation = KindRelation { relation, kind: thing.kind }
      if object == request.target and offered.add((kind_relation, thing.article)) {
        locations.push(:indefinite(kind_relation, thing.article else english.article(thing.kind)))
      }

      if plan.has(landmark) { locations.push(:landmark(relation, landmark)) }
    }
  }

  for part in request.avoided {
    if part is :detail(owner, detail) and owner == object {
      locations.retain(each => each != detail)
    }
  }

  if request.ignores_listed_order { locations.sort_by(each => alphabetical(scene, each)) }
  locations
}

// An indefinite landmark still comes before a definite one.
fn alphabetical(scene: Scene, location: Detail) -> (Bool, Text, Text, Text) {
  match location {
    :indefinite(to, article) => (false, to.kind, article, sound_of(to.relation))
    :landmark(relation, landmark) => (true, scene.things[landmark].id, "", sound_of(relation))
    :adjective(_) | :other_than(_) | :line(_) => panic("it's a location")
  }
}

// The rivals that a description still fits, as one location after another is added to it.
pub type Narrowing {
  pub readonly rivals: List<Int>,
  pub readonly locations: List<Detail>,
  rivals_left: List<Int>,  // This has how many of the rivals each location fits.
}

pub fn Narrowing.new(
  scene: Scene,
  take locations: List<Detail>,
  take rivals: List<Int>,
) -> Narrowing {
  rivals_left = locations.map(location => count_fitting(scene, location, rivals))
  Narrowing { rivals, locations, rivals_left }
}

// Returns the easiest of the locations that leave the fewest rivals, unless it rules out none.
pub fn Narrowing.most_telling(self, plan: Plan) -> Detail? {
  costs =
    List.filled_by(@locations.size, at => (@rivals_left[at], plan.location_cost(@locations[at])))
  best = try costs.find_min_by(cost => cost)
  if @rivals_left[best] < @rivals.size { @locations[best] } else { none }
}

// Drops the rivals that a location rules out.
pub fn Narrowing.narrow(edit self, scene: Scene, location: Detail) {
  var ruled_out = List<Int>()
  @rivals.retain(rival => {
    fits = location.is_true_of(scene.things[rival])
    if not fits { ruled_out.push(rival) }
    fits
  })

  for at, each in @locations { @rivals_left[at] -= count_fitting(scene, each, ruled_out) }
}

fn count_fitting(scene: Scene, detail: Detail, objects: [Int]) -> Int {
  objects.count(object => detail.is_true_of(scene.things[object]))
}

// Swaps one landmark for one that takes less effort, if any will do. A bowl may need "on the red
// table" until a second landmark is added, and then only "on a table".
pub fn with_plainer_landmark(
  scene: Scene,
  plan: Plan,
  description: Description,
  request: Request,
) -> Description? {
  proved require plan.has_landmarks_of(description.details)
    and suits(description, scene, request)
    and follows_preference(description, scene)
  claim if result is some(plainer) {
    plainer.object == description.object
      and plainer.identifies(scene.things)
      and plan.has_landmarks_of(plainer.details)
      and suits(plainer, scene, request)
      and is_plain_if_enough(plainer, scene)
  }

  locations = locations_of(scene, plan, description.object, request)
  for at, detail in description.details {
    if detail is not :landmark(_, _) { continue }
    for location in locations {
      if not is_plainer(plan, location, detail) { continue }
      if location is :indefinite(_, _) and description.uses_grid() { continue }
      var plainer = description
      plainer.details[at] = location
      if plainer.singles_out(scene.things) { return plainer }
    }
  }

  none
}

fn is_plainer(plan: Plan, location: Detail, landmark: Detail) -> Bool {
  (cost, to_beat) = (plan.location_cost(location), plan.location_cost(landmark))
  cost < to_beat or (cost == to_beat and location is :indefinite(_, _))
}
