// The forecasting command, and the files that it's made of. A result is reused only if the same
// recipe made it, so an edit to the model can't leave old forecasts among the new ones.
import codec
import exec
import file_details
import io
import sha256 { Sha256 }
import system
import ./digests { Digest, Hasher }
import ./store { Key }
import ./versions { Version }

pub data Definition { program: Setting, arguments: List<Setting>, dependencies: List<Path> }

const script_endings: List<Text> = [
  ".py", ".r", ".sh", ".awk", ".pl", ".rb", ".js", ".jl", ".jar", ".sql",
]

// Only scripts and programs count, since the command might write to any other file that it names,
// as to a log. The recipe would then change at every run.
fn is_script(name: Str) -> Bool {
  script_endings.any(ending => name.lower_ascii().ends_with(ending))
}

const word_breaks = ascii_set(" \t\n\"';&|()<>")

const blanks = ascii_set(" \t")
const quotes = ascii_set("\"'")

// Takes what follows a `>`, and drops the word that a shell would write to. There's none in
// `>(program)`, or after a closing quote, as in `grep '>' model.sql`.
fn after_target(text: Str) -> Str {
  operator_end = if text.get(0) is some('|' | '&') { 1 } else { 0 }
  rest = text[text.skip(text.skip(operator_end, blanks), quotes)..]
  rest[(rest.find_in(word_breaks) else rest.size)..]
}

// It leaves out each word that follows `>` or `>>`.
fn words_in(argument: Str) -> List<Str> {
  var words = List<Str>()
  for at, piece in argument.split('>').list() {
    rest = if at == 0 { piece } else { after_target(piece) }
    words.extend(rest.split_in(word_breaks))
  }

  words
}

// The value in `-fVALUE`.
fn short_option_value(word: Str) -> Str? {
  if word.starts_with("-") and word.size > 1 and word[1].is_letter() { word[2..] } else { none }
}

// The text itself, and its value if it's an option. Each of them ends where the text does.
fn readings_of(text: Str) -> List<Text> {
  readings = [text, text.cut('=').1 else "", short_option_value(text) else ""]
  readings.filter(name => not name.is_empty()).map(name => copy name)
}

// A file's name may be the whole argument, a word in a shell line or an option's value. Only the
// command knows which, so each reading counts. One that names no file does no harm.
fn names_in(argument: Str) -> List<Text> {
  Set.of(([argument] + words_in(argument)).flat_map(word => readings_of(word))).keys()
}

fn finds_file(name: Str) -> Bool {
  here = versions.at(system.any_path(name)) catch io.Error { reason: :invalid | :denied, .. } {
    none
  }

  here is not none or exec.which(system.any_setting(name)) is not none
}

// The words that have a script's ending, but find no file, alone or as part of the argument.
fn unfound_scripts_in(argument: Str) -> List<Text> {
  if not words_in(argument).any(word => is_script(word)) { return [] }

  // This leaves out a name that has several words, as in `--file=my model.sh`.
  name_size = readings_of(argument).filter(name => finds_file(name)).map(name => name.size).max()
  words_in(argument[..argument.size - (name_size else 0)])
    .filter(word => is_script(word) and not readings_of(word).any(name => finds_file(name)))
    .map(word => copy word)
}

pub fn Definition.unfound_scripts(self) -> List<Text> {
  Set.of(@arguments.flat_map(argument => unfound_scripts_in(argument))).keys()
}

// A name with no slash may be on PATH, as in `nice model`, or here, as in `sh model`.
fn program_spellings(name: Str) -> List<Text> {
  if name.has('/') { [name] } else { [name, "./{name}"] }
}

// One of the command's files. `word` is what found it, if it only counts for being a program.
data File { path: Path?, word: Text? = none }

fn plain_name(path: Path) -> Text { path.display().trim_prefix("./") }

fn Definition.files(self) -> List<File> {
  // The operator wrote this text, so it may name any file.
  names = @arguments.flat_map(argument => names_in(argument))
  var files: List<File> = [File { path: exec.which(@program) }]
  for name in names {
    if is_script(name) { files.push(File { path: system.any_path(name) }) }
  }

  for path in @dependencies { files.push(File { path }) }

  // A program that counts already isn't added again, since that would change the command's keys.
  var counted = Set.of(files.filter_map(file => plain_name(try file.path)))
  for word in Set.of(names.flat_map(name => program_spellings(name))) {
    path = exec.which(system.any_setting(word)) else continue
    if counted.add(plain_name(path)) { files.push(File { path, word }) }
  }

  files
}

// One of the recipe's files has changed since it was read.
pub data RecipeChanged { file: Text }

data Sighting { file: Text, version: Version? }

fn File.look(self) -> Sighting? {
  path = try @path

  // An argument may be any text, such as a shell line that's too long for a name.
  version = versions.at(path) catch io.Error { reason: :invalid, .. } { none }
  Sighting { file: path.display(), version }
}

// The names of the command's files, apart from those that aren't there.
pub fn Definition.found_files(self) -> List<Text> {
  found = @files().filter(file => file.look()?.version is not none)
  Set.of(found.filter_map(file => plain_name(try file.path))).keys()
}

pub type Recipe { pub readonly definition: Definition, seen: List<Sighting>, hash: Sha256 }

pub fn Recipe.read(take definition: Definition) -> Recipe {
  // No argument can contain a zero byte, so different commands can't join into the same text.
  var hash = Sha256.new()
  hash.add("{definition.arguments.size}\0{definition.program}\0")
  for argument in definition.arguments { hash.add("{argument}\0") }

  // The version is taken before the contents, so that `check` notices a change in between.
  var seen = List<Sighting>()
  for file in definition.files() {
    sighting = file.look()
    hash.add("{file.fingerprint(sighting?.version)}\0")
    if sighting is some(found) { seen.push(found) }
  }

  Recipe { definition, seen, hash }
}

fn File.fingerprint(self, version: Version?) -> Text {
  (some(path), some(found)) = (copy @path, version) else return ""
  word = @word else return hash_file(path)

  // A program may be one that can be run but not read.
  contents = hash_file(path) catch io.Error { reason: :denied, .. } { "{found}" }
  "{word}\0{contents}"
}

// An editor may have moved the file away for a moment, which `check` then reports as a change.
fn hash_file(path: Path) -> Digest {
  file = file_details.open_regular_file(path) catch io.Error { reason: :missing, .. } { return "" }
  var hasher = Hasher.new()
  file.read_with(chunk => hasher.add(chunk))
  hasher.digest()
}

pub fn Recipe.check(self) {
  now = @definition.files().filter_map(file => file.look())
  if now == @seen { return }

  // If they're only in another order, it's the program that has become a different one of them.
  sightings = now + @seen
  changed = sightings.first_where(one => now.has(one) != @seen.has(one)) else sightings[0]
  fail RecipeChanged { file: changed.file }
}

pub fn Recipe.command(self) -> Command {
  exec.any_program(@definition.program, @definition.arguments.map(argument => "{argument}"))
}

// The key that belongs to the result of giving the command exactly these bytes.
pub spec fn Recipe.key_for(self, input: [u8]) -> [u8] {
  codec.hex_of(@hash.digest_after(digests.digest_of(input)))
}

// Returns the key of the result that this recipe makes from a section.
pub fn Recipe.key(self, digest: Digest) -> Key { codec.hex(@hash.digest_with(digest)) }
