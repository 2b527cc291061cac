// Builds short noun phrases, such as "the large red box on the top shelf", that single out one
// object among the others in view.

pub module

import ./choice
import ./english
import ./scene as scenes
import ./vocabulary

pub type Object = scenes.Object
pub type Scale = vocabulary.Scale
pub type ScaleEnd = vocabulary.ScaleEnd
pub type Scene = scenes.Scene
pub type SceneError = scenes.SceneError
pub type Vocabulary = vocabulary.Vocabulary

// No phrase singles out the object. The lookalikes are the ids of the other objects that have its
// kind and all of its attributes.
pub data Ambiguous { id: Text, lookalikes: List<Text> }

pub data NotInView { id: Text }

pub Ambiguous is Shown {
  fn text(self) -> Text { "{@id} can't be singled out from {@lookalikes.join(", ")}" }
}

pub NotInView is Shown {
  fn text(self) -> Text { "no object in the scene has the id {@id}" }
}

// Returns a phrase that fits the object with this id, and no other in the scene.
pub fn describe(scene: Scene, id: Str) -> Text fails Ambiguous | NotInView {
  object = scene.positions.get(id) else fail NotInView { id }
  description = choice.choose(scene, object) else {
    rivals = choice.by_attributes(scene, object).rivals(scene.things)
    fail Ambiguous { id, lookalikes: rivals.map(rival => scene.things[rival].id) }
  }

  english.phrase(scene, description)
}
