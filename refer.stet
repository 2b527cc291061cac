// Builds short noun phrases, such as "the large red box on the top shelf", that single out one
// object among the others in view.

pub module

import ./choice
import ./english
import ./scene as scenes
import ./search
import ./vocabulary

pub type Object = scenes.Object
pub type Scale = vocabulary.Scale
pub type ScaleEnd = vocabulary.ScaleEnd
pub type Scene = scenes.Scene
pub type SceneError = scenes.SceneError
pub type Vocabulary = vocabulary.Vocabulary

// No phrase singles out the object. The lookalikes are the ids of the other objects that have its
// kind and all of its attributes.
pub data Ambiguous { id: Text, lookalikes: List<Text> }

pub data NotInView { id: Text }

// The object's phrase would name more landmarks than the caller allows.
pub data TooLong { id: Text, max_landmarks: Size }

// Where each object needs two landmarks, as in a wall of bricks, a phrase doubles in length with
// each row. Without a limit, a scene of a hundred objects could fill any memory.
const default_max_landmarks = 100

pub Ambiguous is Shown {
  fn text(self) -> Text { "{@id} can't be singled out from {@lookalikes.join(", ")}" }
}

pub NotInView is Shown {
  fn text(self) -> Text { "no object in the scene has the id {@id}" }
}

pub TooLong is Shown {
  fn text(self) -> Text {
    "the phrase for {@id} has more landmarks than max_landmarks, which is {@max_landmarks}"
  }
}

// Returns a phrase that fits the object with this id, and no other in the scene.
pub fn describe(scene: Scene, id: Str, max_landmarks: Size = default_max_landmarks) -> Text
    fails Ambiguous | NotInView | TooLong {
  object = scene.positions.get(id) else fail NotInView { id }
  plan = search.plan_for(scene, object) else {
    rivals = choice.by_attributes(scene, object).rivals(scene.things)
    fail Ambiguous { id, lookalikes: rivals.map(rival => scene.things[rival].id) }
  }

  if plan.landmarks_named(object, max_landmarks) is none { fail TooLong { id, max_landmarks } }
  english.phrase(scene, plan, object)
}
