// The whole of the old module, with the rewriting that this program replaced. Only the tests call
// it, to check that the two agree.

pub data OldWord { dialect: Text, gloss: Text, sounds: List<Text> }

pub port OldSimulator {
  run(history: Str) readonly -> List<OldWord>
}
