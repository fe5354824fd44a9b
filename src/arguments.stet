// Guesses, from its text alone, which names of files one of the command's arguments has in it.

const script_endings: List<Text> = [
  ".py", ".r", ".sh", ".awk", ".pl", ".rb", ".js", ".jl", ".jar", ".sql",
]

// Only scripts and programs count, since the command might write to any other file that it names,
// as to a log. The recipe would then change at every run.
pub fn is_script(name: Str) -> Bool {
  script_endings.any(ending => name.lower_ascii().ends_with(ending))
}

const word_breaks = ascii_set(" \t\n\"';&|()<>")

const blanks = ascii_set(" \t")
const quotes = ascii_set("\"'")

// Takes what follows a `>`, and drops the word that a shell would write to. There's none in
// `>(program)`, or after a closing quote, as in `grep '>' model.sql`.
fn after_target(text: Str) -> Str {
  operator_end = if text.get(0) is some('|' | '&') { 1 } else { 0 }
  rest = text[text.skip(text.skip(operator_end, blanks), quotes)..]
  rest[(rest.find_in(word_breaks) else rest.size)..]
}

// It leaves out each word that follows `>` or `>>`.
pub fn words_in(argument: Str) -> List<Str> {
  var words = List<Str>()
  for at, piece in argument.split('>').list() {
    rest = if at == 0 { piece } else { after_target(piece) }
    words.extend(rest.split_in(word_breaks))
  }

  words
}

// Where a name may start, if it's to end with this text: at its start, or at the value in
// `--option=VALUE` or `-fVALUE`.
pub fn name_starts(text: Str) -> List<Int> {
  var starts: List<Int> = [0]
  if text.find('=') is some(at) { starts.push(at + 1) }
  if text.starts_with("-") and text.size > 1 and text[1].is_letter() { starts.push(2) }
  starts.filter(at => at < text.size)
}

// The text itself, and its value if it's an option.
pub fn readings_of(text: Str) -> List<Text> { name_starts(text).map(at => copy text[at..]) }

// A file's name may be the whole argument, a word in a shell line or an option's value. Only the
// command knows which, so each reading counts. One that names no file does no harm.
pub fn names_in(argument: Str) -> List<Text> {
  Set.of(([argument] + words_in(argument)).flat_map(word => readings_of(word))).keys()
}
