// Reads the relations between a scene's objects, and adds those that their converses imply.

import ./object { Object, SceneError }
import ./spelling { Spellings }
import ./thing { KindRelation, Thing, have_same_ids }
import ./vocabulary { Vocabulary }

pub fn add_relations(
  edit things: [Thing],
  objects: [Object],
  positions: Map<Text, Int>,
  vocabulary: Vocabulary,
  edit spellings: Spellings,
) fails SceneError {
  claim have_same_ids(things, old things)

  var converses = List<(Text, Text)>()
  for pair in vocabulary.converses {
    one = spellings.standard(:relation, pair.0, "converses")
    other = spellings.standard(:relation, pair.1, "converses")
    converses.extend([(one, other), (other, one)])
  }

  for position, object in objects {
    for (words, id) in object.relations {
      relation = spellings.standard(:relation, words, object.id)
      landmark = positions.get(id) else fail :unknown_landmark(id)
      if landmark == position { fail :related_to_itself(id) }
      for (implied, is_reversed) in implied_by(relation, converses) {
        if is_reversed {
          relate(edit things, landmark, implied, position)
        } else {
          relate(edit things, position, implied, landmark)
        }
      }
    }
  }
}

// Returns a relation, its converses, their converses and so on, each with whether it runs the
// other way. If "under" and "below" both have the converse "above", then each implies the other.
fn implied_by(relation: Text, converses: [(Text, Text)]) -> List<(Text, Bool)> {
  var implied: List<(Text, Bool)> = [(relation, false)], next = 0
  while next < implied.size {
    for (given, converse) in converses {
      if given == implied[next].0 { implied.push_unique((converse, not implied[next].1)) }
    }

    next += 1
  }

  implied
}

fn relate(edit things: [Thing], object: Int, relation: Text, landmark: Int) {
  claim have_same_ids(things, old things)

  nouns = things[landmark].nouns()
  edit thing = things[object]
  thing.relations.get_or_insert(landmark, []).push_unique(relation)
  for kind in nouns { thing.kind_relations.add(KindRelation { relation, kind }) }
}
