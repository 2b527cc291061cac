// Finds the words of a phrase that a listener could take another way.
//
// "The left glove" could be a glove on the left, or an object whose kind is "left glove". So a
// phrase is read back in every way that the scene's terms allow. If its comparisons, "other" and
// relations are the same in each reading, then only its attributes and nouns could differ, and
// compounds.stet has made those mean the same.
//
// "Left" is read as an attribute there only if some glove has it. That can't let two objects share
// a text, since each has the attributes and the noun of its own reading.
//
// "In the top row" reads the same whether the row is a grid's or a landmark, so that clash isn't
// found here. The scene rules it out with `sounds_like_landmark`.

import ./description { Description, Part }
import ./direction { Direction }
import ./english { Piece, WordClass }
import ./middles { Middle }
import ./scene { Scene }
import ./spelling { words_of }
import ./thing { Thing }

// Every term that a phrase could have in one scene, apart from ordinals. They're kept as three
// trees of words, whose roots are the first three openings.
pub type Lexicon { openings: List<Opening> = [Opening {}, Opening {}, Opening {}] }

// A grid's terms are heard only in a phrase that has some, so no other phrase gives way to them.
// The same goes for middles. A phrase with a middle hears a grid's terms too, or the two could
// clash.
const main_root = 0
const grid_root = 1
const middle_root = 2

// The first words of some terms. `terms` has those that end here, and `longer` has the position of
// the opening that each next word leads to.
data Opening { terms: List<(Text, WordClass)> = [], longer: Map<Text, Int> = Map() }

pub fn Lexicon.new(things: [Thing], directions: [Direction], middles: [Middle]) -> Lexicon {
  var terms = Set.of(english.own_terms)
  for thing in things {
    terms.add((thing.kind, :noun))
    for noun in thing.also { terms.add((noun, :noun)) }
    for adjective in thing.adjectives { terms.add((adjective.word, :adjective)) }
    for to in thing.kind_relations { terms.add((to.relation, :relation)) }

    // "The" is only ever heard as singling something out.
    if thing.article is some(article) and words_of(article) != ["the"] {
      terms.add((article, :article))
    }
  }

  for direction in directions {
    words = direction.words
    terms.extend([(words.of_two, :comparison), (words.of_many, :comparison)])
    terms.add(
      if words.counted_from is some(origin) {
        ("from {origin}", :origin)
      } else {
        (words.of_many, :superlative)
      }
    )
  }

  var lexicon = Lexicon {}
  for (text, class) in terms { lexicon.add(main_root, text, class) }
  for (text, class) in grid_terms(directions) { lexicon.add(grid_root, text, class) }
  for middle in middles { lexicon.add(middle_root, middle.word, :comparison) }
  lexicon
}

fn grid_terms(directions: [Direction]) -> Set<(Text, WordClass)> {
  var terms = Set<(Text, WordClass)>()
  for direction in directions {
    terms.add((direction.line else continue, :noun))
    terms.add((direction.words.of_two, :corner))
    terms.extend(english.own_line_terms)
  }

  terms
}

fn Lexicon.add(edit self, root: Int, term: Str, class: WordClass) {
  var at = root
  for word in words_of(term) {
    unused = @openings.size
    at = @openings[at].longer.get_or_insert(word, unused)
    if at == unused { @openings.push(Opening {}) }
  }

  @openings[at].terms.push((term, class))
}

// What a listener expects next.
type State =
  | beginning
  | after_the
  | after_ordinal
  | mid_corner
  | noun
  | origin
  | anything
  | relation
  | landmark
  | bare_noun

table next(state: State, class: WordClass) -> State? {
  :beginning or :landmark | :the                  => :after_the
  :after_the              | :other or :comparison => :noun
  :after_the              | :ordinal              => :after_ordinal
  :after_the              | :corner               => :mid_corner
  :mid_corner             | :corner               => :noun
  :after_ordinal          | :superlative          => :noun
  :after_ordinal          | :adjective or :noun   => :origin
  :origin                 | :origin               => :anything
  :after_the or :noun     | :adjective or :noun   => :anything
  :anything               | :joiner               => :relation
  :anything               | :next_line            => :landmark
  :anything or :relation  | :relation             => :landmark
  :landmark               | :article              => :bare_noun
  :bare_noun              | :noun                 => :anything
  _                       | _                     => none
}

// The words from `start` up to `end`, taken as one term. In a reading, a span that starts with an
// adjective runs on through any others, to the end of their noun.
data Span { start: Int, end: Int, class: WordClass }

data Word { sound: Text, meant_as: WordClass }

data Step { span: Span, before: State, after: State }

// Whether a description's rank, lines and "other" have no second reading, its landmarks aside.
pub fn is_clear(scene: Scene, description: Description) -> Bool {
  pieces = [Piece { text: "the", class: :the }] + english.before_locations(scene, description)
  scene.lexicon.misheard(scene.things, pieces) is none
}

// Returns the first part of a phrase whose words have another job in some reading.
pub fn Lexicon.misheard(self, things: [Thing], pieces: [Piece]) -> Part? {
  claim if result is some(part) {
    any piece in pieces { identical(piece.part, some(part)) }
  }

  if pieces.all(piece => piece.part is none) { return none }
  for at, is_in_doubt in @doubts(things, pieces) {
    if is_in_doubt and pieces[at].part is not none { return pieces[at].part }
  }

  none
}

// Returns whether each piece's words have another job in some reading. Attributes and a noun that
// are only split another way still have the same job.
pub fn Lexicon.doubts(self, things: [Thing], pieces: [Piece]) -> List<Bool> {
  var words = List<Word>(), meant = List<Span>()
  for piece in pieces {
    start = words.size
    words.append(words_of(piece.text).map(sound => Word { sound, meant_as: piece.class }))
    meant.push(Span { start, end: words.size, class: piece.class })
  }

  var heard = List.filled(words.size, List<Span>()), stays_in_name = List.filled(words.size, true)
  for span in @spans_in_readings(things, words, extra_roots(pieces)) {
    is_name = span.class is :adjective | :noun
      and words[span.start..span.end].all(word => word.meant_as is :adjective | :noun)
    for at in span.start..span.end {
      // Two spans are enough to show that a word is in doubt.
      if heard[at].size < 2 { heard[at].push_unique(span) }
      if not is_name { stays_in_name[at] = false }
    }
  }

  List.filled_by(pieces.size, at => {
    span = meant[at]
    if pieces[at].part is none { return stays_in_name[span.start..span.end].has(false) }

    // A reading that has a piece's span at its first word has it at the rest too.
    heard[span.start] != [span]
  })
}

fn extra_roots(pieces: [Piece]) -> List<Int> {
  if pieces.any(piece => piece.part is some(part) and part.is_middle()) {
    return [grid_root, middle_root]
  }

  if pieces.any(piece => piece.part is some(part) and part.is_of_grid()) { [grid_root] } else { [] }
}

// Returns each span that's in some reading of all the words.
fn Lexicon.spans_in_readings(self, things: [Thing], words: [Word], roots: [Int]) -> List<Span> {
  var steps = List<Step>(), reached = List.filled(words.size + 1, List<State>())
  reached[0].push(:beginning)
  for start in 0..words.size {
    if reached[start].is_empty() { continue }
    var from_here = @spans_from(things, words, start)
    for root in roots {
      from_here.append(@terms_from(words, start, root).map(term => term.0))
    }

    for span in from_here {
      for before in copy reached[start] {
        after = next(before, span.class) else continue
        reached[span.end].push_unique(after)
        steps.push(Step { span, before, after })
      }
    }
  }

  var spans = List<Span>(), can_finish = List.filled(words.size + 1, List<State>())
  can_finish[words.size].push(:anything)
  for step in reverse steps {
    if not can_finish[step.span.end].has(step.after) { continue }
    can_finish[step.span.start].push_unique(step.before)
    spans.push(step.span)
  }

  spans
}

fn Lexicon.spans_from(self, things: [Thing], words: [Word], start: Int) -> List<Span> {
  var spans = @terms_from(words, start).map(term => term.0).filter(span => span.class != :adjective)
  if english.is_ordinal(words[start].sound) {
    spans.push(Span { start, end: start + 1, class: :ordinal })
  }

  var ends = @noun_ends(words, start, (_, _) => true), possible = ends.size
  ends.retain(end => not needs_owner(words[start..end]))
  for thing in things {
    if ends.size == possible { break }
    owned = @noun_ends(words, start, (text, class) => {
      if class == :noun { thing.is_a(text) } else { thing.has_word(text) }
    })

    for end in owned { ends.push_unique(end) }
  }

  spans + ends.map(end => Span { start, end, class: :adjective })
}

// Whether some object has to have these words for them to be heard as attributes and a noun. Where
// only the start of a relation is in doubt, as in "the tv stand by the door", none has to.
fn needs_owner(words: [Word]) -> Bool {
  words.any(word => word.meant_as is not :adjective | :noun | :relation)
}

// Returns where a noun could end, after one or more adjectives from `start`.
fn Lexicon.noun_ends(
  self,
  words: [Word],
  start: Int,
  may_use: fn(Text, WordClass) -> Bool,
) -> List<Int> {
  var ends = List<Int>(), reached = Set<Int>(), to_visit: List<Int> = [start]
  while to_visit.pop() is some(at) {
    for (span, text) in @terms_from(words, at) {
      if not may_use(text, span.class) { continue }
      if span.class == :adjective and reached.add(span.end) { to_visit.push(span.end) }
      if span.class == :noun and at > start { ends.push_unique(span.end) }
    }
  }

  ends
}

fn Lexicon.terms_from(
  self,
  words: [Word],
  start: Int,
  root: Int = main_root,
) -> List<(Span, Text)> {
  var terms = List<(Span, Text)>(), at = root
  for end in start + 1..=words.size {
    at = @openings[at].longer.get(words[end - 1].sound) else break
    for (text, class) in @openings[at].terms { terms.push((Span { start, end, class }, text)) }
  }

  terms
}
