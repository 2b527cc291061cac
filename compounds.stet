// A "coffee cup" sounds the same as a "cup" with the attribute "coffee", and "dark red" the same as
// "dark" with "red". Where a scene has both forms, each object that has one is given the other, so
// that two objects can't get the same text by different routes.

import ./scene { Adjective, Thing }

data Wording { adjectives: List<Adjective> = [], noun: Text? = none }

pub fn equate(edit things: [Thing]) {
  for (whole, pieces) in same_sounding(things) {
    for edit thing in things {
      if answers_to(thing, whole) { add(edit thing, pieces) }
      if answers_to(thing, pieces) { add(edit thing, whole) }
    }
  }
}

// Returns each noun or adjective that can also be put together from one object's words.
fn same_sounding(things: [Thing]) -> Set<(Wording, Wording)> {
  nouns = Set.of(things.flat_map(thing => thing.nouns()))
  adjectives = Map.of(things.flat_map(thing => thing.adjectives), each => (each.word, each))
  openings = Set.of((nouns.keys() + adjectives.keys()).flat_map(term => openings_of(term)))
  var pairs = Set<(Wording, Wording)>()
  for thing in things {
    var runs: List<List<Adjective>> = thing.adjectives.map(first => [first])
    while runs.pop() is some(run) {
      opening = run.map(each => each.word).join(" ")
      if not openings.has(opening) { continue }
      for noun in thing.nouns() {
        whole = "{opening} {noun}"
        if nouns.has(whole) {
          pairs.add((Wording { noun: whole }, Wording { adjectives: copy run, noun }))
        }
      }

      for next in thing.adjectives {
        longer = run + [next]
        if adjectives.get("{opening} {next.word}") is some(whole) {
          pairs.add((Wording { adjectives: [whole] }, Wording { adjectives: longer }))
        }

        runs.push(longer)
      }
    }
  }

  pairs
}

// For "very dark red", this returns "very" and "very dark".
fn openings_of(term: Str) -> List<Text> {
  words = term.words().list()
  var openings = List<Text>()
  for count in 1..words.size { openings.push(words[..count].join(" ")) }
  openings
}

fn answers_to(thing: Thing, wording: Wording) -> Bool {
  if wording.noun is some(noun) and not thing.is_a(noun) { return false }
  wording.adjectives.all(adjective => thing.has_word(adjective.word))
}

fn add(edit thing: Thing, wording: Wording) {
  if wording.noun is some(noun) and not thing.is_a(noun) { thing.also.push(noun) }
  for adjective in wording.adjectives {
    if not thing.has_word(adjective.word) { thing.adjectives.push(adjective) }
  }
}
