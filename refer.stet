// Builds short noun phrases, such as "the large red box on the top shelf", that single out one
// object among the others in view.

pub module

import ./scene as scenes
import ./vocabulary

pub type Object = scenes.Object
pub type Scene = scenes.Scene
pub type SceneError = scenes.SceneError
pub type Vocabulary = vocabulary.Vocabulary
