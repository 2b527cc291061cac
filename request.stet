// What a search is asked for.

import ./description { Detail, Part }
import ./strategy { Strategy }

pub data Request {
  target: Int,               // This is the object that the phrase is for.
  mentioned: Set<Text>,      // These are the ids that were mentioned recently.
  avoided: List<Part> = [],  // These have given way, so they aren't used.
  strategy: Strategy = Strategy {},
  ignores_listed_order: Bool = false,  // Otherwise the relation that's listed first wins a tie.
}

// Only the target is said to be "under a cup" or "the other cup", since for a landmark either might
// refer to the target.
pub spec fn Request.allows(self, object: Int, details: [Detail]) -> Bool {
  every detail in details {
    match detail {
      :other_than(ids) => object == @target and identical(ids, @mentioned)
      :indefinite(_, _) => object == @target
      :adjective(_) | :landmark(_, _) | :line(_) => true
    }
  }
}
