// The rules that every description in a draft has to keep. These are only used in claims.

import ./description { Description }
import ./plan { Plan }
import ./request { Request }
import ./scene { Scene }
import ./thing { Adjective }

// Whether each description in a plan says just enough, and keeps the rules below.
pub spec fn is_sound(plan: Plan, scene: Scene, request: Request) -> Bool {
  every _, entry in plan.entries {
    entry.description.is_just_enough(scene)
      and suits(entry.description, scene, request)
      and follows_preference(entry.description, scene)
  }
}

// Whether a description has its object's kind, and only what the request allows. "Other" has to
// rule out just the recent mentions, and can't go with a rank. A row or a corner can't go with
// "on a panel".
pub spec fn suits(description: Description, scene: Scene, request: Request) -> Bool {
  thing = scene.things.get(description.object) else return false
  description.kind == thing.kind
    and request.allows(description.object, description.details)
    and (description.rank is none
      or every detail in description.details { detail is not :other_than(_) })
    and (not description.uses_grid()
      or every detail in description.details { detail is not :indefinite(_, _) })
}

// Wherever the first few preferred attributes would be enough, a description has nothing but some
// of those, and perhaps "other".
pub spec fn follows_preference(description: Description, scene: Scene) -> Bool {
  thing = scene.things.get(description.object) else return false
  every count in 0..=thing.adjectives.size {
    if are_enough(scene, description.object, count) {
      stays_within(description, thing.adjectives[..count])
    }
  }
}

// Whether no other object has this one's kind and its first `count` attributes.
pub spec fn are_enough(scene: Scene, object: Int, count: Int) -> Bool {
  thing = scene.things.get(object) else return false
  preferred = thing.adjectives.first_items(count)
  every at, rival in scene.things {
    at == object
      or not rival.is_a(thing.kind)
      or preferred.any(each => not rival.has_word(each.word))
  }
}

pub spec fn stays_within(description: Description, adjectives: [Adjective]) -> Bool {
  description.rank is none and every detail in description.details {
    detail is :other_than(_) or (detail is :adjective(adjective) and adjectives.has(adjective))
  }
}

// If an object's attributes are enough, a proposal has just those, in order, after any "other".
pub spec fn is_plain_if_enough(proposal: Description, scene: Scene) -> Bool {
  thing = scene.things.get(proposal.object) else return false
  if not are_enough(scene, proposal.object, thing.adjectives.size) { return true }
  extra = if proposal.details.first() is some(:other_than(_)) { 1 } else { 0 }
  proposal.kind == thing.kind
    and proposal.rank is none
    and proposal.details.size == extra + thing.adjectives.size
    and every at, adjective in thing.adjectives {
      proposal.details[extra + at] is :adjective(own) and own == adjective
    }
}
