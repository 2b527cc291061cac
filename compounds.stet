// A "coffee cup" sounds the same as a "cup" with the attribute "coffee", "dark red" the same as
// "dark" with "red", and a "red" "wine glass" the same as a "red wine" "glass". Where a scene has
// both forms, each object that has one is given the other, so that two objects can't get the same
// text by different routes. What an object gains may make a new form: a "paper" "coffee cup" that
// has become a "cup" sounds the same as a "paper cup". So this goes on until there's no new one.

import ./object { SceneError }
import ./spelling { sound_of }
import ./thing { Thing, have_same_ids }

// A noun or an adjective, of one word or several.
data Term { text: Text, is_noun: Bool }

// Some adjectives, and then perhaps a noun.
type Wording = List<Term>

// Two wordings that start alike. `lead` has the words that only the longer one has said so far.
data Overlap { longer: Wording, shorter: Wording, lead: Text }

// Each wording is filed under one of its terms, with a wording that sounds the same.
type Twins = Map<Term, List<(Wording, Wording)>>

pub fn equate(edit things: [Thing], max_overlaps: Size) {
  claim have_same_ids(things, old things)

  var glossary = Glossary(things), known = Set<(Wording, Wording)>(), twins: Twins = Map()
  loop {
    count_before = known.size
    for (one, other) in same_sounding(things, glossary, max_overlaps) {
      if not known.add((one, other)) { continue }
      if one is [whole] { glossary.split_terms.add(whole) }
      twins.get_or_insert(glossary.rarest(one), []).push((one, other))
      twins.get_or_insert(glossary.rarest(other), []).push((other, one))
    }

    if known.size == count_before { return }
    for at, edit thing in things {
      // A term that's added may complete another wording.
      while missing_term(thing, twins) is some(term) {
        if term.is_noun { thing.also.push(term.text) } else { thing.implied_words.push(term.text) }
        glossary.owners[term].push(at)
      }
    }
  }
}

fn missing_term(thing: Thing, twins: Twins) -> Term? {
  for term in terms_of(thing) {
    for (wording, twin) in twins.get(term) else continue {
      if answers_to(thing, wording) and first_lacking(thing, twin) is some(lacking) {
        return lacking
      }
    }
  }

  none
}

// Returns pairs of wordings that have the same words, where each is true of some object. It keeps
// adding a term to the shorter of two wordings, until they end together.
fn same_sounding(
  things: [Thing],
  glossary: Glossary,
  max_overlaps: Size,
) -> List<(Wording, Wording)> {
  claim terminates
  claim if succeeds { result.size <= max_overlaps }

  var pairs = List<(Wording, Wording)>(), overlaps = Deque<Overlap>(), allowed = max_overlaps
  for sound, terms in glossary.by_sound {
    for opening in openings_of(sound) {
      for start in glossary.by_sound.get(opening) else continue {
        lead = sound[opening.size + 1..]
        for term in terms {
          overlaps.push_back(Overlap { longer: [term], shorter: [start], lead })
        }
      }
    }
  }

  while overlaps.pop_front() is some(overlap) {
    decreases overlaps.size + allowed

    if ends_in_noun(overlap.shorter) { continue }
    lead = overlap.lead
    longer = glossary.longer_than(lead)
    for sound in openings_of(lead) + [lead[..]] + longer.map(each => each[..]) {
      for term in glossary.by_sound.get(sound) else continue {
        if sound.size > lead.size and glossary.are_both_split(overlap, term) { continue }
        grown = overlap.shorter + [term]
        owner = glossary.owners[glossary.rarest(grown)].first_where(
          at => first_lacking(things[at], grown) is none
        ) else continue
        if allowed == 0 { fail SceneError.too_many_overlaps(things[owner].id) }
        allowed -= 1
        if sound.size < lead.size {
          overlaps.push_back(Overlap { ..overlap, shorter: grown, lead: lead[sound.size + 1..] })
        } else if sound.size > lead.size {
          overlaps.push_back(Overlap {
            longer: grown,
            shorter: overlap.longer,
            lead: sound[lead.size + 1..],
          })
        } else if term.is_noun == ends_in_noun(overlap.longer) {
          pairs.push((overlap.longer, grown))
        }
      }
    }
  }

  pairs
}

// The terms in a scene.
type Glossary {
  owners: Map<Term, List<Int>> = Map(),
  by_sound: Map<Text, List<Term>> = Map(),
  by_first_word: Map<Text, List<Text>> = Map(),  // These are sounds.
  split_terms: Set<Term> = Set(),  // These are known to sound like several shorter terms.
}

fn Glossary.new(things: [Thing]) -> Glossary {
  var glossary = Glossary {}
  for at, thing in things {
    for term in terms_of(thing) { glossary.owners.get_or_insert(term, []).push(at) }
  }

  for term, _ in glossary.owners {
    glossary.by_sound.get_or_insert(sound_of(term.text), []).push(term)
  }

  for sound, _ in glossary.by_sound {
    glossary.by_first_word.get_or_insert(sound.cut(' ').0, []).push(sound)
  }

  glossary
}

// Returns the term of a wording that the fewest objects have.
fn Glossary.rarest(self, wording: Wording) -> Term {
  wording.min_by(term => @owners[term].size) else panic("a wording has a term")
}

// Whether a term and the one that it would overlap are both split, so that their parts will do.
// An object that gains "red white", "white blue" and so on could chain them in millions of ways.
fn Glossary.are_both_split(self, overlap: Overlap, term: Term) -> Bool {
  @split_terms.has(term) and @split_terms.has(overlap.longer[overlap.longer.size - 1])
}

// Returns the sounds that go on from some words.
fn Glossary.longer_than(self, words: Str) -> List<Text> {
  sounds = @by_first_word.get(words.cut(' ').0) else return []
  sounds.filter(sound => sound.starts_with("{words} "))
}

// For "very dark red", this returns "very" and "very dark".
fn openings_of(sound: Str) -> List<Str> {
  var openings = List<Str>()
  for at, byte in sound.bytes {
    if byte == ' ' { openings.push(sound[..at]) }
  }

  openings
}

fn ends_in_noun(wording: Wording) -> Bool { wording[wording.size - 1].is_noun }

fn terms_of(thing: Thing) -> List<Term> {
  thing.adjectives.map(adjective => Term { text: adjective.word, is_noun: false })
    + thing.implied_words.map(word => Term { text: word, is_noun: false })
    + thing.nouns().map(noun => Term { text: noun, is_noun: true })
}

fn times_had(thing: Thing, term: Term) -> Int {
  if term.is_noun {
    return if thing.is_a(term.text) { 1 } else { 0 }
  }

  thing.adjectives.count(adjective => adjective.word == term.text)
    + thing.implied_words.count(word => word == term.text)
}

fn answers_to(thing: Thing, wording: Wording) -> Bool {
  wording.all(term => times_had(thing, term) > 0)
}

// Returns a term that an object has fewer times than the wording does. Counting them keeps wordings
// finite.
fn first_lacking(thing: Thing, wording: Wording) -> read Term? {
  wording.first_where(term => times_had(thing, term) < wording.count(each => each == term))
}
