// A "coffee cup" sounds the same as a "cup" with the attribute "coffee", "dark red" the same as
// "dark" with "red", and a "red" "wine glass" the same as a "red wine" "glass". Where a scene has
// both forms, each object that has one is given the other, so that two objects can't get the same
// text by different routes.

import ./scene { SceneError, Thing, have_same_ids }
import ./spelling { sound_of }

// A noun or an adjective, of one word or several.
data Term { text: Text, is_noun: Bool }

// Some adjectives, and then perhaps a noun.
type Wording = List<Term>

// Two wordings that start alike. `lead` has the words that only the longer one has said so far.
data Overlap { longer: Wording, shorter: Wording, lead: Text }

pub fn equate(edit things: [Thing], max_overlaps: Size) {
  claim have_same_ids(things, old things)

  // Each wording is filed under its last term, with one that sounds the same.
  var twins = Map<Term, Set<(Wording, Wording)>>()
  for (one, other) in same_sounding(things, max_overlaps) {
    twins.get_or_insert(one[one.size - 1], Set()).add((one, other))
    twins.get_or_insert(other[other.size - 1], Set()).add((other, one))
  }

  if twins.is_empty() { return }
  for edit thing in things {
    // A term that's added may complete another wording.
    while missing_twin(thing, twins) is some(wording) { add(edit thing, wording) }
  }
}

fn missing_twin(thing: Thing, twins: Map<Term, Set<(Wording, Wording)>>) -> Wording? {
  for term in terms_of(thing) {
    for (wording, twin) in twins.get(term) else continue {
      if answers_to(thing, wording) and not answers_to(thing, twin) { return twin }
    }
  }

  none
}

// Returns pairs of wordings that have the same words, where each is true of some object. It keeps
// adding a term to the shorter of two wordings, until they end together.
fn same_sounding(things: [Thing], max_overlaps: Size) -> List<(Wording, Wording)> {
  claim terminates
  claim if succeeds { result.size <= max_overlaps }

  glossary = Glossary(things)
  var pairs = List<(Wording, Wording)>(), overlaps = Deque<Overlap>(), allowed = max_overlaps
  for sound, terms in glossary.by_sound {
    for opening in openings_of(sound) {
      for start in glossary.by_sound.get(opening) else continue {
        lead = sound[opening.size + 1..]
        for term in terms {
          overlaps.push_back(Overlap { longer: [term], shorter: [start], lead })
        }
      }
    }
  }

  while overlaps.pop_front() is some(overlap) {
    decreases overlaps.size + allowed

    if ends_in_noun(overlap.shorter) { continue }
    lead = overlap.lead
    longer = glossary.longer_than(lead)
    for sound in openings_of(lead) + [lead[..]] + longer.map(each => each[..]) {
      for term in glossary.by_sound.get(sound) else continue {
        grown = overlap.shorter + [term]
        owner = glossary.owners[term].first_where(at => can_supply(things[at], grown)) else continue
        if allowed == 0 { fail SceneError.too_many_overlaps(things[owner].id) }
        allowed -= 1
        if sound.size < lead.size {
          overlaps.push_back(Overlap { ..overlap, shorter: grown, lead: lead[sound.size + 1..] })
        } else if sound.size > lead.size {
          overlaps.push_back(Overlap {
            longer: grown,
            shorter: overlap.longer,
            lead: sound[lead.size + 1..],
          })
        } else if term.is_noun == ends_in_noun(overlap.longer) {
          pairs.push((overlap.longer, grown))
        }
      }
    }
  }

  pairs
}

// The terms in a scene.
type Glossary {
  owners: Map<Term, List<Int>> = Map(),
  by_sound: Map<Text, List<Term>> = Map(),
  by_first_word: Map<Text, List<Text>> = Map(),  // These are sounds.
}

fn Glossary.new(things: [Thing]) -> Glossary {
  var glossary = Glossary {}
  for at, thing in things {
    for term in terms_of(thing) { glossary.owners.get_or_insert(term, []).push(at) }
  }

  for term, _ in glossary.owners {
    glossary.by_sound.get_or_insert(sound_of(term.text), []).push(term)
  }

  for sound, _ in glossary.by_sound {
    glossary.by_first_word.get_or_insert(sound.cut(' ').0, []).push(sound)
  }

  glossary
}

// Returns the sounds that go on from some words.
fn Glossary.longer_than(self, words: Str) -> List<Text> {
  sounds = @by_first_word.get(words.cut(' ').0) else return []
  sounds.filter(sound => sound.starts_with("{words} "))
}

// For "very dark red", this returns "very" and "very dark".
fn openings_of(sound: Str) -> List<Str> {
  var openings = List<Str>()
  for at, byte in sound.bytes {
    if byte == ' ' { openings.push(sound[..at]) }
  }

  openings
}

fn ends_in_noun(wording: Wording) -> Bool { wording[wording.size - 1].is_noun }

fn terms_of(thing: Thing) -> List<Term> {
  thing.adjectives.map(adjective => Term { text: adjective.word, is_noun: false })
    + thing.implied_words.map(word => Term { text: word, is_noun: false })
    + thing.nouns().map(noun => Term { text: noun, is_noun: true })
}

fn has_term(thing: Thing, term: Term) -> Bool {
  if term.is_noun { thing.is_a(term.text) } else { thing.has_word(term.text) }
}

fn answers_to(thing: Thing, wording: Wording) -> Bool { wording.all(term => has_term(thing, term)) }

// Whether an object has each term as many times as the wording does, which keeps wordings finite.
fn can_supply(thing: Thing, wording: Wording) -> Bool {
  terms = terms_of(thing)
  wording.all(term => wording.count(each => each == term) <= terms.count(each => each == term))
}

fn add(edit thing: Thing, wording: Wording) {
  for term in wording {
    if has_term(thing, term) { continue }
    if term.is_noun { thing.also.push(term.text) } else { thing.implied_words.push(term.text) }
  }
}
