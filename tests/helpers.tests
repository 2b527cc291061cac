import refer { Object, Scene, Vocabulary, describe }

// Returns a phrase for each object, with "?" for one that's ambiguous.
pub fn phrases(objects: [Object], vocabulary: Vocabulary = Vocabulary {}) -> List<Text> {
  scene = Scene(objects, vocabulary)
  objects.map(object => describe(scene, object.id) catch refer.Ambiguous(_) { "?" })
}
