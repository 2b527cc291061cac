// Builds short noun phrases, such as "the large red box on the top shelf", that single out one
// object among the others in view.

pub module

import ./description { by_attributes }
import ./drafting
import ./english
import ./object as objects
import ./plan { Plan }
import ./pruning
import ./request { Request }
import ./rules
import ./scene as scenes
import ./search { TooManyLandmarks }
import ./thing { Thing }
import ./vocabulary

pub type Object = objects.Object
pub type Scale = vocabulary.Scale
pub type ScaleEnd = vocabulary.ScaleEnd
pub type Scene = scenes.Scene
pub type SceneError = objects.SceneError
pub type Vocabulary = vocabulary.Vocabulary

// No phrase singles out the object. The lookalikes are the ids of the other objects that have its
// kind and all of its attributes.
pub data Ambiguous { id: Text, lookalikes: List<Text> }

pub data NotInView { id: Text }

// The object's phrase would name more landmarks than the caller allows.
pub data TooLong { id: Text, max_landmarks: Size }

// Where each object needs two landmarks, as in a wall of bricks, a phrase doubles in length with
// each row. Without a limit, a scene of a hundred objects could fill any memory.
const default_max_landmarks = 100

pub Ambiguous is Shown {
  fn text(self) -> Text { "{@id} can't be singled out from {@lookalikes.join(", ")}" }
}

pub NotInView is Shown {
  fn text(self) -> Text { "no object in the scene has the id {@id}" }
}

pub TooLong is Shown {
  fn text(self) -> Text {
    "the phrase for {@id} has more landmarks than max_landmarks, which is {@max_landmarks}"
  }
}

// Returns a phrase that fits the object with this id, and no other in the scene.
pub fn describe(scene: Scene, id: Str, max_landmarks: Size = default_max_landmarks) -> Text
    fails Ambiguous | NotInView | TooLong {
  claim (fails NotInView) == not scene.things.any(thing => thing.id == id)
  claim if fails Ambiguous(report) { is_true_report(report, scene, id) }
  claim if is_set_apart(scene, id) { succeeds }
  claim if succeeds {
    any plan: Plan, draft: Plan { is_worded_from(result, plan, draft, scene, id, Set()) }
  }

  phrase_for(scene, id, Set(), max_landmarks).text
}

// Remembers what was mentioned lately, so that a phrase can be "it" or "the other box". It keeps
// only ids, so the scene may change from one turn to the next.
pub type Conversation { memory: Size, turns: List<Turn> }
  claim @turns.size <= @memory

// The subject is what "it" would mean in the next turn.
data Turn { subject: Text?, mentioned: List<Text> }

// A mention stays recent for `memory` turns. Each `mention` or `note` is one turn.
pub fn Conversation.new(memory: Size = 3) -> Conversation {
  claim result.memory == memory and result.turns.is_empty()

  Conversation { memory, turns: [] }
}

// Returns a phrase for the object, given what was said before, and remembers it.
pub fn Conversation.mention(
  edit self,
  scene: Scene,
  id: Str,
  max_landmarks: Size = default_max_landmarks,
) -> Text fails Ambiguous | NotInView | TooLong {
  claim if fails { identical(self, old self) }
  claim (fails NotInView) == not scene.things.any(thing => thing.id == id)
  claim if fails Ambiguous(report) { is_true_report(report, scene, id) }
  claim if is_set_apart(scene, id) { succeeds }

  // The pronoun is said just when the object was the subject of the last turn, and has one.
  spec was_subject = (old @turns).last() is some(turn) and turn.subject == id
  spec pronoun = scene.things.first_where(thing => thing.id == id)?.pronoun
  claim if was_subject and pronoun is some(word) {
    succeeds and result == word
  } else if succeeds {
    any plan: Plan, draft: Plan {
      is_worded_from(result, plan, draft, scene, id, (old self).recent())
    }
  }

  claim if succeeds { @is_one_turn_after(old self) }
  claim if succeeds and @turns.last() is some(turn) {
    turn.subject == id and turn.mentioned.has(id)
  }

  phrase = @pronoun_for(scene, id) else phrase_for(scene, id, @recent(), max_landmarks)
  @remember(Turn { subject: id, mentioned: phrase.mentioned })
  phrase.text
}

// Remembers objects that came up in some other way, as when the listener points to them. After
// several objects, or none, "it" has no meaning.
pub fn Conversation.note(edit self, ids: [Text]) {
  claim @is_one_turn_after(old self)
  claim if @turns.last() is some(turn) {
    turn.mentioned == ids and every id: Text { (turn.subject == id) == (ids == [id]) }
  }

  @remember(Turn { subject: if ids is [only] { only } else { none }, mentioned: ids })
}

fn Conversation.pronoun_for(self, scene: Scene, id: Str) -> Phrase? {
  if @turns.last()?.subject != id { return none }
  Phrase { text: try scene.things[try scene.positions.get(id)].pronoun, mentioned: [id] }
}

fn Conversation.recent(self) -> Set<Text> {
  claim every id: Text { result.has(id) == @turns.any(turn => turn.mentioned.has(id)) }

  Set.of(@turns.flat_map(turn => turn.mentioned))
}

// Whether a conversation has one more turn than before, and has forgotten only the oldest turn, if
// its memory was full.
spec fn Conversation.is_one_turn_after(self, before: Conversation) -> Bool {
  kept = @turns.size - 1
  @memory == before.memory
    and @turns.size == min(before.turns.size + 1, @memory)
    and (@memory == 0 or @turns[..kept] == before.turns[before.turns.size - kept..])
}

fn Conversation.remember(edit self, take turn: Turn) {
  @turns.push(turn)
  if @turns.size > @memory { _ = @turns.remove(0) }
}

// `mentioned` has the ids of the object and of each landmark that the text singles out.
data Phrase { text: Text, mentioned: List<Text> }

fn phrase_for(scene: Scene, id: Str, recent: Set<Text>, max_landmarks: Size) -> Phrase {
  claim (fails NotInView) == not scene.things.any(thing => thing.id == id)
  claim if fails Ambiguous(report) { is_true_report(report, scene, id) }
  claim if is_set_apart(scene, id) { succeeds }
  claim if succeeds {
    any plan: Plan, draft: Plan { is_worded_from(result.text, plan, draft, scene, id, recent) }
  }

  claim if succeeds { result.mentioned.has(id) }

  object = scene.positions.get(id) else fail NotInView { id }

  // A draft that's over a low limit is still read back, since it may give way to a shorter one.
  max_in_draft = max(max_landmarks, default_max_landmarks)
  found = drafting.clear_draft(scene, object, recent, max_in_draft) catch TooManyLandmarks(_) {
    fail TooLong { id, max_landmarks }
  }

  draft = found else fail Ambiguous {
    id,
    lookalikes: scene.ids_of(by_attributes(scene, object).rivals(scene.things)),
  }

  plan = pruning.pruned(scene, draft, object, recent)
  landmarks = plan.landmarks_named(object, max_landmarks) else fail TooLong { id, max_landmarks }
  text = english.text_of(english.phrase(scene, plan, object))
  Phrase { text, mentioned: scene.ids_of([object] + landmarks) }
}

// Whether a text is the wording of a plan for the object that has this id, which was pruned from
// a sound draft.
spec fn is_worded_from(
  text: Text,
  plan: Plan,
  draft: Plan,
  scene: Scene,
  id: Str,
  recent: Set<Text>,
) -> Bool {
  object = scene.positions.get(id) else return false
  rules.is_sound(draft, scene, Request { target: object, mentioned: recent })
    and pruning.is_pruned_from(plan, draft, scene, object, recent)
    and english.text_of(english.phrase(scene, plan, object)) == text
}

// Whether an object is in view, and has no lookalike.
spec fn is_set_apart(scene: Scene, id: Str) -> Bool {
  target = scene.things.first_where(thing => thing.id == id) else return false
  every thing in scene.things { not looks_like(thing, target) }
}

// Whether a report lists at least one object, and lists just the lookalikes.
spec fn is_true_report(report: Ambiguous, scene: Scene, id: Str) -> Bool {
  target = scene.things.first_where(thing => thing.id == id) else return false
  report.id == id
    and not report.lookalikes.is_empty()
    and every thing in scene.things { report.lookalikes.has(thing.id) == looks_like(thing, target) }
}

spec fn looks_like(thing: Thing, target: Thing) -> Bool {
  thing.id != target.id
    and thing.is_a(target.kind)
    and target.adjectives.all(adjective => thing.has_word(adjective.word))
}
