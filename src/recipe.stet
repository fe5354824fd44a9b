// The forecasting command, and the files that it's made of. A result is reused only if the same
// recipe made it, so an edit to the model can't leave old forecasts among the new ones.
import codec
import exec
import file_details
import io
import sha256 { Sha256 }
import system
import ./digests { Digest, Hasher }
import ./store { Key }
import ./versions { Version }

pub data Definition { program: Setting, arguments: List<Setting>, dependencies: List<Path> }

const script_endings: List<Text> = [
  ".py", ".r", ".sh", ".awk", ".pl", ".rb", ".js", ".jl", ".jar", ".sql",
]

// Other files may be named too, but the command might write to those, as to a log. The recipe would
// then change at every run.
fn is_script(name: Str) -> Bool {
  script_endings.any(ending => name.lower_ascii().ends_with(ending))
}

const word_breaks = ascii_set(" \t\n\"';&|()<>")

// The value in `-fVALUE`.
fn short_option_value(word: Str) -> Str? {
  if word.starts_with("-") and word.size > 1 and word[1].is_letter() { word[2..] } else { none }
}

// A script may be the whole argument, a word in a shell line or an option's value. Only the command
// knows which, so each reading counts. One that names no file does no harm.
fn scripts_in(argument: Str) -> List<Text> {
  var scripts = Set<Text>()
  for word in [argument] + argument.split_in(word_breaks) {
    for name in [word, word.cut('=').1 else "", short_option_value(word) else ""] {
      if is_script(name) { scripts.add(name) }
    }
  }

  scripts.keys()
}

fn Definition.files(self) -> List<Path?> {
  var files: List<Path?> = [exec.which(@program)]
  for argument in @arguments {
    // The operator wrote this text, so it may name any file.
    for script in scripts_in(argument) { files.push(system.any_path(script)) }
  }

  for path in @dependencies { files.push(copy path) }
  files
}

// One of the recipe's files has changed since it was read.
pub data RecipeChanged {}

pub type Recipe { pub readonly definition: Definition, versions: List<Version?>, hash: Sha256 }

pub fn Recipe.read(take definition: Definition) -> Recipe {
  // No argument can contain a zero byte, so different commands can't join into the same text.
  var hash = Sha256.new()
  hash.add("{definition.arguments.size}\0{definition.program}\0")
  for argument in definition.arguments { hash.add("{argument}\0") }

  // The version is taken before the contents, so that `check` notices a change in between.
  var seen = List<Version?>()
  for file in definition.files() {
    version = version_of(file)
    contents = if file is some(path) and version is not none { hash_file(path) } else { "" }
    hash.add("{contents}\0")
    seen.push(version)
  }

  Recipe { definition, versions: seen, hash }
}

fn version_of(file: Path?) -> Version? {
  // An argument may be any text, such as a shell line that's too long for a name.
  versions.at(try file) catch io.Error { reason: :invalid, .. } { none }
}

// An editor may have moved the file away for a moment, which `check` then reports as a change.
fn hash_file(path: Path) -> Digest {
  file = file_details.open_regular_file(path) catch io.Error { reason: :missing, .. } { return "" }
  var hasher = Hasher.new()
  file.read_with(chunk => hasher.add(chunk))
  hasher.digest()
}

pub fn Recipe.check(self) {
  if @definition.files().map(file => version_of(file)) != @versions { fail RecipeChanged {} }
}

pub fn Recipe.command(self) -> Command {
  exec.any_program(@definition.program, @definition.arguments.map(argument => "{argument}"))
}

// The key that belongs to the result of giving the command exactly these bytes.
pub spec fn Recipe.key_for(self, input: [u8]) -> [u8] {
  codec.hex_of(@hash.digest_after(digests.digest_of(input)))
}

// Returns the key of the result that this recipe makes from a section.
pub fn Recipe.key(self, digest: Digest) -> Key { codec.hex(@hash.digest_with(digest)) }
