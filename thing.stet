// An object as it's kept in a scene, once it's been checked.

import ./direction { Direction }

// An attribute's word. Those with a lower slot are said first.
pub data Adjective { word: Text, slot: Int }

// A relation to some object of a kind, as in "on a table".
pub data KindRelation { relation: Text, kind: Text }

// Its adjectives are in order of preference.
pub data Thing {
  id: Text,
  kind: Text,
  also: List<Text>,  // These differ from the kind and each other, or it would be counted twice.
  article: Text?,
  pronoun: Text?,
  adjectives: List<Adjective>,
  implied_words: List<Text> = [],  // These fit it too, but like `also`, they're never said.
  measures: Map<Int, F64>,  // A key is a scale's position in the vocabulary.
  relations: Map<Int, List<Text>> = Map(),  // A key is the other object's position.
  kind_relations: Set<KindRelation> = Set(),
}

pub fn Thing.nouns(self) -> List<Text> { [@kind] + @also }

pub fn Thing.is_a(self, noun: Text) -> Bool { @kind == noun or @also.has(noun) }

// Only the word is heard, so an orange scent is as "orange" as an orange color.
pub fn Thing.has_word(self, word: Text) -> Bool {
  @adjectives.any(own => own.word == word) or @implied_words.has(word)
}

// How far along the object is in a direction, so that the one that comes first has the least.
pub fn Thing.along(self, direction: Direction) -> F64? {
  value = try @measures.get(direction.scale)
  if direction.is_high_first { -value } else { value }
}

pub fn Thing.ties_with(self, value: F64, direction: Direction) -> Bool {
  @along(direction) is some(own) and not direction.tells_apart(own, value)
}

pub spec fn have_same_ids(things: [Thing], others: [Thing]) -> Bool {
  things.size == others.size and every at, thing in things { thing.id == others[at].id }
}
