// Finds the files that the forecasting command is made of, and the scripts that it names in vain.
import exec
import io
import system
import ./arguments { is_script, name_starts, names_in, readings_of, words_in }
import ./versions { Version }

pub data Definition { program: Setting, arguments: List<Setting>, dependencies: List<Path> }

pub type File =
  // The command's own program, a script or a dependency. It counts even while it isn't there.
  | named(Path)
  // This counts only because a word among the arguments finds it as a program.
  | program(word: Text, path: Path)
  // The command's own program, at a time when it can't be found.
  | missing_program

// Every name from an argument is looked up by these two. The operator wrote it, so it may lead to
// any file.
fn as_path(name: Str) -> File { :named(system.any_path(name)) }
fn as_program(word: Str) -> File? { :program(word, try exec.which(system.any_setting(word))) }

fn File.path(self) -> Path? {
  match self {
    :named(path) | :program(_, path) => path
    :missing_program => none
  }
}

fn File.plain_name(self) -> Text? { (try @path()).display().trim_prefix("./") }

// `version` is none if there's no regular file at that path.
pub data Sighting { file: Text, version: Version? }

// Fails if the file may be there but can't be looked at, since an edit to it would go unnoticed.
pub fn File.look(self) -> Sighting? {
  path = try @path()

  // An argument may be any text, such as a shell line that's too long for a name.
  version = versions.at(path) catch io.Error { reason: :invalid, .. } { none }
  Sighting { file: path.display(), version }
}

fn File.is_there(self) -> Bool { @look()?.version is not none }

// A name with no slash may be on PATH, as in `nice model`, or here, as in `sh model`.
fn program_spellings(name: Str) -> List<Text> {
  if name.has('/') { [name] } else { [name, "./{name}"] }
}

// Their order is part of the keys.
pub fn Definition.files(self) -> List<File> {
  names = @arguments.flat_map(argument => names_in(argument))
  var files: List<File> = [
    if exec.which(@program) is some(path) { :named(path) } else { :missing_program },
  ]

  for name in names {
    if is_script(name) { files.push(as_path(name)) }
  }

  for path in @dependencies { files.push(:named(path)) }

  // A program that counts already isn't added again, since that would change the command's keys.
  var counted = Set.of(files.map(file => file.plain_name()))
  for word in Set.of(names.flat_map(name => program_spellings(name))) {
    program = as_program(word) else continue
    if counted.add(program.plain_name()) { files.push(program) }
  }

  files
}

// The names of the command's files, apart from those that aren't there.
pub fn Definition.found_files(self) -> List<Text> {
  Set.of(@files().filter(file => file.is_there()).filter_map(file => file.plain_name())).keys()
}

// This is also asked of text that isn't one of the command's files, such as a whole shell line. So
// it's no error if that leads into a folder that can't be searched.
fn finds_file(name: Str) -> Bool {
  is_there = as_path(name).is_there() catch io.Error { reason: :denied, .. } { false }
  is_there or as_program(name) is not none
}

// The words that have a script's ending, but find no file, alone or as part of the argument.
fn unfound_scripts_in(argument: Str) -> List<Text> {
  if not words_in(argument).any(word => is_script(word)) { return [] }

  // The argument may end with a name that has several words, as `--file=my model.sh` does.
  name_start = name_starts(argument).filter(at => finds_file(argument[at..])).min()
  words_in(argument[..(name_start else argument.size)])
    .filter(word => is_script(word) and not readings_of(word).any(name => finds_file(name)))
    .map(word => copy word)
}

pub fn Definition.unfound_scripts(self) -> List<Text> {
  Set.of(@arguments.flat_map(argument => unfound_scripts_in(argument))).keys()
}
