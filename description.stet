// What a description means to a listener, apart from how it's chosen or worded.

import ./scene { Adjective, Thing }

// Something that's true or false of each object by itself.
pub type Detail = adjective(Adjective)

pub data Description { object: Int, kind: Text, details: List<Detail> }

pub fn Detail.is_true_of(self, thing: Thing) -> Bool {
  match self {
    // Only the word is heard, so an orange scent is as "orange" as an orange color.
    :adjective(adjective) => thing.adjectives.any(own => own.word == adjective.word)
  }
}

pub fn Description.fits(self, thing: Thing) -> Bool {
  (thing.kind == @kind or thing.also.has(@kind))
    and @details.all(detail => detail.is_true_of(thing))
}

// Whether a listener would pick the intended object, and no other.
pub spec fn Description.identifies(self, things: [Thing]) -> Bool {
  0 <= @object < things.size and every at, thing in things { @fits(thing) == (at == @object) }
}

// Whether it identifies its object, and would stop doing so if any one part were left out.
pub spec fn Description.is_just_enough(self, things: [Thing]) -> Bool {
  @identifies(things) and every at in 0..@details.size { not @without(at).identifies(things) }
}

pub fn Description.singles_out(self, things: [Thing]) -> Bool {
  claim result == @identifies(things)

  if not @fits(things[@object]) { return false }
  for at, rival in things {
    if at != @object and @fits(rival) { return false }
  }

  true
}

fn Description.without(self, at: Int) -> Description {
  require 0 <= at < @details.size

  var shorter = self
  _ = shorter.details.remove(at)
  shorter
}

// Drops every detail that isn't needed. Later ones go first, so the preferred ones stay.
pub fn Description.trimmed(self, things: [Thing]) -> Description {
  claim if @identifies(things) { result.is_just_enough(things) }
  claim result.object == @object

  var shortest = self
  while shortest.shortened(things) is some(shorter) {
    invariant if @identifies(things) { shortest.identifies(things) }

    shortest = shorter
  }

  shortest
}

fn Description.shortened(self, things: [Thing]) -> Description? {
  for at in reverse 0..@details.size {
    shorter = @without(at)
    if shorter.singles_out(things) { return shorter }
  }

  none
}
