// The ways of searching for a phrase, and which to try when one finds nothing that's clear.

import ./description { Part }
import ./scene { Scene }

// The default is the usual way. Each change from it can clear up words that were misheard.
pub data Strategy {
  // Whether a detail may stay just so that the rest isn't misheard. Where "the top box" gives way
  // and nothing else will do, "the top red box" still might.
  is_careful: Bool = false,
  // A part that's misheard beside a row or a corner may be clear without it.
  may_use_grids: Bool = true,
  // A part that's misheard beside a middle may be clear if no scale has that word.
  may_use_middles: Bool = true,
}

// Returns the first search's next strategy, once this one has run out of drafts. Care comes first,
// then doing without grids, and then it all starts again without middles. `avoided` has the parts
// that gave way under this strategy, and `had_middle` says whether any draft so far had a middle.
pub fn Strategy.next(self, scene: Scene, avoided: [Part], had_middle: Bool) -> Strategy? {
  if not @is_careful and could_care_help(avoided) { return Strategy { ..self, is_careful: true } }

  was_misheard = @is_careful or not avoided.is_empty()
  if @may_use_grids and was_misheard and scene.has_axes() {
    return Strategy { ..self, is_careful: false, may_use_grids: false }
  }

  if @may_use_middles and had_middle { Strategy { may_use_middles: false } } else { none }
}

// Returns each change of strategy that the last search should try for a draft that's misheard.
// `said` has all of the draft's parts, and `suspects` has those that could be to blame.
pub fn Strategy.alternatives(self, said: [Part], suspects: [Part]) -> List<Strategy> {
  var found = List<Strategy>()
  if could_care_help(suspects) { found.push(Strategy { ..self, is_careful: true }) }
  if said.any(part => part.is_of_grid()) { found.push(Strategy { ..self, may_use_grids: false }) }
  if said.any(part => part.is_middle()) { found.push(Strategy { ..self, may_use_middles: false }) }
  found
}

// A careful search keeps a detail for the sake of a rank, a line or "other", but not of a location.
fn could_care_help(misheard: [Part]) -> Bool { misheard.any(part => not part.is_location()) }
