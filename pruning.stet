// Drops each detail that a landmark needs, but the whole phrase doesn't. That may be an attribute,
// a row or column, or a landmark of its own.
//
// Without "red", "the top red box" names another box. If the cup is by both, "the cup by the top
// box" still finds it. The search can't see that, since it describes one object at a time. So each
// of a landmark's details is struck out of the draft in turn, to see what the rest would mean.

import ./choice
import ./description { Description, Detail }
import ./english
import ./plan { Plan }
import ./ranking
import ./request { Request }
import ./rules { follows_preference, suits }
import ./scene { Scene }
import ./strategy { Strategy }

// Whether a plan is the draft itself, or stands in for one that has a needless detail.
pub spec fn is_pruned_from(
  plan: Plan,
  draft: Plan,
  scene: Scene,
  target: Int,
  mentioned: Set<Text>,
) -> Bool {
  request = Request { target, mentioned, strategy: Strategy { is_careful: true } }
  keeps_rules(plan, scene, request)
    and keeps_rules(draft, scene, request)
    and (identical(plan, draft) or not strikes(scene, draft, target, request).is_empty())
}

// This is `rules.is_sound`, except that a landmark may have any noun and attributes that fit it.
pub spec fn keeps_rules(plan: Plan, scene: Scene, request: Request) -> Bool {
  plan.has(request.target) and every _, entry in plan.entries {
    entry.description.is_just_enough(scene) and is_allowed(entry.description, scene, request)
  }
}

spec fn is_allowed(description: Description, scene: Scene, request: Request) -> Bool {
  if description.object == request.target {
    suits(description, scene, request) and follows_preference(description, scene)
  } else {
    request.allows(description.object, description.details)
  }
}

spec fn is_good_landmark(description: Description, scene: Scene, request: Request) -> Bool {
  description.object != request.target
    and description.is_just_enough(scene)
    and request.allows(description.object, description.details)
}

// Takes a draft that isn't misheard, and returns a plan that isn't either.
pub fn pruned(scene: Scene, take draft: Plan, target: Int, mentioned: Set<Text>) -> Plan {
  proved require draft.has(target) and rules.is_sound(draft, scene, Request { target, mentioned })
  claim is_pruned_from(result, draft, scene, target, mentioned)
  claim if every detail in draft.entries[target].description.details {
    detail is not :landmark(_, _)
  } {
    identical(result, draft)
  }

  request = Request { target, mentioned, strategy: Strategy { is_careful: true } }
  var plan = shortened(scene, draft, request) else return draft
  while shortened(scene, plan, request) is some(shorter) { plan = shorter }
  with_own_words(scene, plan, draft, request)
}

// A new landmark has words that were chosen for another. This gives it its own kind and preferred
// attributes, unless they'd be misheard or would bring back a needless detail.
fn with_own_words(scene: Scene, take plan: Plan, draft: Plan, request: Request) -> Plan {
  proved require keeps_rules(plan, scene, request)
  claim keeps_rules(result, scene, request)

  main = plan.entries[request.target].description
  var landmarks = easiest_first(named_landmarks(plan, request.target))
  for at in 0..landmarks.size {
    invariant every landmark in landmarks { is_good_landmark(landmark, scene, request) }

    object = landmarks[at].object
    if draft.entries.get(object)?.description == landmarks[at] { continue }
    own = choice.choose(scene, plan_of(landmarks[..at]), object, request) else continue
    var reworded = landmarks
    reworded[at] = own
    trial = completed_if_clear(scene, plan_of(reworded), main, request) else continue
    if shortened(scene, trial, request) is not none { continue }
    landmarks = reworded
    plan = trial
  }

  plan
}

// Returns a plan that takes less effort, if this one has a needless detail.
fn shortened(scene: Scene, plan: Plan, request: Request) -> Plan? {
  proved require keeps_rules(plan, scene, request)
  claim if result is some(shorter) {
    keeps_rules(shorter, scene, request)
      and not strikes(scene, plan, request.target, request).is_empty()
  }

  for strike in strikes(scene, plan, request.target, request) {
    // The new landmarks go first, so that each is taken in place of the one that it was made from.
    all = strike.landmarks + named_landmarks(plan, request.target)

    // Both the old landmarks and the new ones keep the rules.
    prove every each in all { is_good_landmark(each.description, scene, request) }
    landmarks = plan_of(easiest_first(all))
    main = strike.main.trimmed(scene, is_careful: true)
    if completed_if_clear(scene, landmarks, main, request) is some(shorter) { return shorter }
  }

  none
}

// What a phrase means once a detail is struck out. `landmarks` has those on the way from that
// detail to the main description, each of which may now be another object.
data Strike { main: Description, landmarks: List<Landmark> = [] }

// A landmark's description, and the effort that puts it in order among the others. One that has
// been shortened keeps the effort that it took before, so it still comes after its own landmarks.
data Landmark { description: Description, effort: Int }

spec fn is_good_strike(strike: Strike, scene: Scene, object: Int, request: Request) -> Bool {
  (strike.main.object == request.target) == (object == request.target)
    and strike.main.identifies(scene.things)
    and is_allowed(strike.main, scene, request)
    and every each in strike.landmarks { is_good_landmark(each.description, scene, request) }
}

// Returns each way to strike a detail from an object's phrase so that it still means one
// object. The target's phrase has to mean the target, and a landmark's mustn't.
fn strikes(scene: Scene, plan: Plan, object: Int, request: Request) -> List<Strike> {
  proved require keeps_rules(plan, scene, request)
  proved require plan.has(object)
    and plan.entries[object].order <= plan.entries[request.target].order
  claim every strike in result { is_good_strike(strike, scene, object, request) }
  claim if object == request.target and not result.is_empty() {
    any detail in plan.entries[object].description.details { detail is :landmark(_, _) }
  }

  description = plan.entries[object].description
  uses_grid = plan.uses_grid(request.target)
  var found = List<Strike>()
  for at, detail in description.details {
    invariant every strike in found { is_good_strike(strike, scene, object, request) }

    if object != request.target
        and may_strike(description, detail, uses_grid)
        and reread(scene, description.without(at), request) is some(shorter) {
      found.push(Strike { main: shorter })
    }

    :landmark(relation, landmark) = detail else continue

    // allow(may-not-terminate): a plan has no circles, and was checked against max_landmarks.
    for inner in strikes(scene, plan, landmark, request) {
      invariant every strike in found { is_good_strike(strike, scene, object, request) }

      var changed = description
      changed.details[at] = :landmark(relation, inner.main.object)
      main = reread(scene, changed, request) else continue
      struck = Landmark {
        description: inner.main.trimmed(scene, is_careful: true),
        effort: plan.entries[landmark].effort,
      }

      prove is_good_strike(inner, scene, landmark, request) and landmark != request.target
      prove is_good_landmark(struck.description, scene, request)
      strike = Strike { main, landmarks: inner.landmarks + [struck] }
      prove is_good_strike(strike, scene, object, request)
      found.push(strike)
    }
  }

  found
}

// Whether a landmark's detail is worth striking out. Fewer details can still fit one object only if
// they change what's counted: a rank counts those that fit every detail, and a line those that fit
// the landmarks. A phrase that has no row or corner keeps its landmarks' landmarks, as NOTES.md
// says.
fn may_strike(description: Description, detail: Detail, phrase_uses_grid: Bool) -> Bool {
  if detail is not :landmark(_, _) { return description.rank is not none }
  phrase_uses_grid and (description.rank is not none or description.uses_grid())
}

// Gives a description that has been changed to the object that it now means, if there is one.
fn reread(scene: Scene, changed: Description, request: Request) -> Description? {
  proved require is_allowed(changed, scene, request)
  claim if result is some(found) {
    (found.object == request.target) == (changed.object == request.target)
      and found.identifies(scene.things)
      and is_allowed(found, scene, request)
  }

  // The target's lines have to be there to count too, though it can't move to others.
  recounted = try changed.recounted(scene.things)
  var meant = if changed.object == request.target { changed } else { recounted }
  meant.object = try meant.candidate(scene.things)
  if (meant.object == request.target) != (changed.object == request.target) { return none }
  if changed.rank is some(rank) {
    meant.rank = try ranking.sayable_rank(scene, meant, rank, request)
  }

  if meant.singles_out(scene.things) { meant } else { none }
}

// Returns each landmark that the target's phrase names.
fn named_landmarks(plan: Plan, target: Int) -> List<Landmark> {
  claim every each in result {
    each.description.object != target
      and plan.entries.get(each.description.object) is some(entry)
      and identical(entry.description, each.description)
      and entry.effort == each.effort
  }

  named = plan.landmarks_named(target, Size.largest()) else panic("there's no limit")
  named.map(object => Landmark {
    description: plan.entries[object].description,
    effort: plan.entries[object].effort,
  })
}

// A landmark takes less effort than what it describes, so this is an order to settle them in. Those
// that tie stay in the order that they're given.
fn easiest_first(landmarks: [Landmark]) -> List<Description> {
  landmarks.sorted_by(each => each.effort).map(each => each.description)
}

// An object that has several descriptions gets the first, so none is described by way of itself.
fn plan_of(descriptions: [Description]) -> Plan {
  claim every _, entry in result.entries {
    any description in descriptions { identical(entry.description, description) }
  }

  var plan = Plan()
  for description in descriptions {
    if plan.has(description.object) { continue }
    if not plan.is_ready_for(description) { panic("a landmark comes before what it describes") }
    plan.settle(description)
  }

  plan
}

// Adds the target's description to its landmarks', or returns none if the phrase would be misheard.
fn completed_if_clear(scene: Scene, landmarks: Plan, main: Description, request: Request) -> Plan? {
  proved require main.object == request.target
    and main.is_just_enough(scene)
    and is_allowed(main, scene, request)
  proved require every _, entry in landmarks.entries {
    is_good_landmark(entry.description, scene, request)
  }

  require landmarks.is_ready_for(main)
  claim if result is some(plan) { keeps_rules(plan, scene, request) }

  var asked = copy request
  loop {
    invariant asked.target == request.target and identical(asked.mentioned, request.mentioned)

    var plan = landmarks
    centered = choice.with_plainest_middles(scene, main, asked)
    plan.settle(choice.with_plainest_landmarks(scene, landmarks, centered, asked))
    pieces = english.phrase(scene, plan, main.object)
    part = scene.lexicon.misheard(scene.things, pieces) else return plan

    // Only a plainer landmark or middle can be avoided, so any other part is misheard a second
    // time.
    if asked.avoided.has(part) { return none }
    asked.avoided.push(part)
    asked.strategy.may_use_middles = false  // It may have been misheard only beside a new middle.
  }
}
