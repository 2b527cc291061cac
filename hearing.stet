// Finds the words of a phrase that a listener could take another way.
//
// "The left glove" could be a glove on the left, or an object whose kind is "left glove". So a
// phrase is read back in every way that the scene's terms allow. If its comparisons, "other" and
// relations are the same in each reading, then only its attributes and nouns could differ, and
// compounds.stet has made those mean the same.

import ./description { Part }
import ./english { Piece, WordClass }
import ./scene { Direction, Thing }
import ./spelling { words_of }

// Every term that a phrase could have in one scene, apart from ordinals. They're kept as a tree of
// words, whose root is the first opening.
pub type Lexicon { openings: List<Opening> = [Opening {}] }

// The first words of some terms. `classes` has the jobs of any term that ends here, and `longer`
// has the position of the opening that each next word leads to.
data Opening { classes: List<WordClass> = [], longer: Map<Text, Int> = Map() }

pub fn Lexicon.new(things: [Thing], directions: [Direction]) -> Lexicon {
  var terms = Set.of(english.own_terms)
  for thing in things {
    terms.add((thing.kind, :noun))
    for noun in thing.also { terms.add((noun, :noun)) }
    for adjective in thing.adjectives { terms.add((adjective.word, :adjective)) }
    for to in thing.kind_relations { terms.add((to.relation, :relation)) }

    // "The" is only ever heard as singling something out.
    if thing.article is some(article) and words_of(article) != ["the"] {
      terms.add((article, :article))
    }
  }

  for direction in directions {
    words = direction.words
    terms.extend([(words.of_two, :comparison), (words.of_many, :comparison)])
    terms.add(
      if words.counted_from is some(origin) {
        ("from {origin}", :origin)
      } else {
        (words.of_many, :superlative)
      }
    )
  }

  var lexicon = Lexicon {}
  for (text, class) in terms { lexicon.add(text, class) }
  lexicon
}

fn Lexicon.add(edit self, term: Str, class: WordClass) {
  var at = 0
  for word in words_of(term) {
    unused = @openings.size
    at = @openings[at].longer.get_or_insert(word, unused)
    if at == unused { @openings.push(Opening {}) }
  }

  @openings[at].classes.push_unique(class)
}

// What a listener expects next. In a "counted" state, an ordinal has yet to get its "from the
// left".
type State =
  | beginning
  | after_the
  | after_ordinal
  | noun
  | counted_noun
  | origin
  | anything
  | relation
  | landmark
  | bare_noun

table next(state: State, class: WordClass) -> State? {
  :beginning or :landmark           | :the                  => :after_the
  :after_the                        | :other or :comparison => :noun
  :after_the                        | :ordinal              => :after_ordinal
  :after_ordinal                    | :superlative          => :noun
  :after_ordinal or :counted_noun   | :adjective            => :counted_noun
  :after_ordinal or :counted_noun   | :noun                 => :origin
  :origin                           | :origin               => :anything
  :after_the or :noun               | :adjective            => :noun
  :after_the or :noun or :bare_noun | :noun                 => :anything
  :anything                         | :joiner               => :relation
  :anything or :relation            | :relation             => :landmark
  :landmark                         | :article              => :bare_noun
  _                                 | _                     => none
}

// The words from `start` up to `end`, taken as one term.
data Span { start: Int, end: Int, class: WordClass }

data Step { span: Span, before: State, after: State }

// Returns the first part of a phrase whose words have another job in some reading.
pub fn Lexicon.misheard(self, pieces: [Piece]) -> Part? {
  claim if result is some(part) {
    any piece in pieces { identical(piece.part, some(part)) }
  }

  if pieces.all(piece => piece.part is none) { return none }
  var words = List<Text>(), meant = List<Span>()
  for piece in pieces {
    start = words.size
    words.append(words_of(piece.text))
    meant.push(Span { start, end: words.size, class: piece.class })
  }

  var heard = List.filled(words.size, List<Span>())
  for span in @spans_in_readings(words) {
    for at in span.start..span.end {
      // Two spans are enough to show that a word is in doubt.
      if heard[at].size < 2 { heard[at].push_unique(span) }
    }
  }

  // A reading that has a piece's span at its first word has it at the rest too.
  for at, piece in pieces {
    if piece.part is not none and heard[meant[at].start] != [meant[at]] { return piece.part }
  }

  none
}

// Returns each span that's in some reading of all the words.
fn Lexicon.spans_in_readings(self, words: [Text]) -> List<Span> {
  var steps = List<Step>(), reached = List.filled(words.size + 1, List<State>())
  reached[0].push(:beginning)
  for start in 0..words.size {
    if reached[start].is_empty() { continue }
    for span in @spans_from(words, start) {
      for before in copy reached[start] {
        after = next(before, span.class) else continue
        reached[span.end].push_unique(after)
        steps.push(Step { span, before, after })
      }
    }
  }

  var spans = List<Span>(), can_finish = List.filled(words.size + 1, List<State>())
  can_finish[words.size].push(:anything)
  for step in reverse steps {
    if not can_finish[step.span.end].has(step.after) { continue }
    can_finish[step.span.start].push_unique(step.before)
    spans.push(step.span)
  }

  spans
}

fn Lexicon.spans_from(self, words: [Text], start: Int) -> List<Span> {
  var spans = List<Span>(), at = 0
  if english.is_ordinal(words[start]) {
    spans.push(Span { start, end: start + 1, class: :ordinal })
  }

  for end in start + 1..=words.size {
    at = @openings[at].longer.get(words[end - 1]) else break
    for class in @openings[at].classes { spans.push(Span { start, end, class }) }
  }

  spans
}
