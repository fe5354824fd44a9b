// Makes the keys, from the forecasting command and the files that it's made of. A result is reused
// only if the same recipe made it, so an edit to the model can't leave old forecasts among the new
// ones.
import codec
import exec
import file_details
import io
import sha256 { Sha256 }
import ./command_files { Definition, File, Sighting }
import ./digests { Digest, Hasher }
import ./store { Key }
import ./versions { Version }

// One of the recipe's files has changed since it was read.
pub data RecipeChanged { file: Text }

pub type Recipe { pub readonly definition: Definition, seen: List<Sighting>, hash: Sha256 }

pub fn Recipe.read(take definition: Definition) -> Recipe {
  // No argument can contain a zero byte, so different commands can't join into the same text.
  var hash = Sha256.new()
  hash.add("{definition.arguments.size}\0{definition.program}\0")
  for argument in definition.arguments { hash.add("{argument}\0") }

  // The version is taken before the contents, so that `check` notices a change in between.
  var seen = List<Sighting>()
  for file in definition.files() {
    sighting = file.look()
    hash.add("{fingerprint(file, sighting?.version)}\0")
    if sighting is some(found) { seen.push(found) }
  }

  Recipe { definition, seen, hash }
}

// A file's part in the keys. Changing this would lose the results in existing output folders.
fn fingerprint(file: File, version: Version?) -> Text {
  found = version else return ""
  match file {
    :named(path) => hash_file(path)
    :program(word, path) => {
      // It may be one that can be run but not read.
      contents = hash_file(path) catch io.Error { reason: :denied, .. } { "{found}" }
      "{word}\0{contents}"
    }
    :missing_program => ""
  }
}

// An editor may have moved the file away for a moment, which `check` then reports as a change.
fn hash_file(path: Path) -> Digest {
  file = file_details.open_regular_file(path) catch io.Error { reason: :missing, .. } { return "" }
  var hasher = Hasher.new()
  file.read_with(chunk => hasher.add(chunk))
  hasher.digest()
}

pub fn Recipe.check(self) {
  now = @definition.files().filter_map(file => file.look())
  if now == @seen { return }

  // If they're only in another order, it's the program that has become a different one of them.
  sightings = now + @seen
  changed = sightings.first_where(one => now.has(one) != @seen.has(one)) else sightings[0]
  fail RecipeChanged { file: changed.file }
}

pub fn Recipe.command(self) -> Command {
  exec.any_program(@definition.program, @definition.arguments.map(argument => "{argument}"))
}

// The key that belongs to the result of giving the command exactly these bytes.
pub spec fn Recipe.key_for(self, input: [u8]) -> [u8] {
  codec.hex_of(@hash.digest_after(digests.digest_of(input)))
}

// Returns the key of the result that this recipe makes from a section.
pub fn Recipe.key(self, digest: Digest) -> Key { codec.hex(@hash.digest_with(digest)) }
