// The forecasting command. A result is reused only if the same recipe made it.
import codec
import exec
import sha256 { Sha256 }
import system
import ./sections { Digest }
import ./store { Key }

pub data Definition { program: Setting, arguments: List<Text> }

pub type Recipe { definition: Definition, hash: Sha256 }

pub fn Recipe.read(definition: Definition) -> Recipe {
  // No argument can contain a zero byte, so different commands can't join into the same text.
  var hash = Sha256.new()
  hash.add("{definition.arguments.size}\0{definition.program}\0")
  for argument in definition.arguments { hash.add("{argument}\0") }
  Recipe { definition, hash }
}

pub fn Recipe.command(self) -> Command {
  exec.any_program(@definition.program, @definition.arguments)
}

// Returns the key of the result that this recipe makes from a section.
pub fn Recipe.key(self, digest: Digest) -> Key { codec.hex(@hash.digest_with(digest)) }
