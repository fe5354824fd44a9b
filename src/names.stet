// Names a product's published file. The product comes from the upload, so it may be any bytes.
import codec
import sha256

const max_ending_bytes = 20

// What the operator has each result's name end with.
pub type Ending = Text where is_ending(it)

fn is_ending(text: Str) -> Bool {
  text.size <= max_ending_bytes
    and text.bytes.all(byte => byte is 'a'..='z' | 'A'..='Z' | '0'..='9' | '.' | '-' | '_')
}

const failure_ending = ".err"

// A failure has this ending if its usual name is a result's. No `Ending` has a `~`.
const spare_ending = "~failed"

// The list of the published files, which is in the same folder as they are.
pub const manifest_name = "MANIFEST"

// This is Linux's limit.
const max_name_bytes = 255

// A longer stem is cut, and gets a hash.
const max_stem_bytes = 180

const hex_digits = "0123456789ABCDEF"

// A leading dot would hide the file, and a leading dash would make it look like an option.
fn is_kept(byte: u8, is_first: Bool, is_utf8: Bool) -> Bool {
  match byte {
    'a'..='z' | 'A'..='Z' | '0'..='9' | '_' => true
    '.' | '-' | ' ' => not is_first
    else => byte >= 0x80 and is_utf8
  }
}

spec fn digit_value(digit: u8) -> Int {
  if digit <= '9' { digit - '0' } else { digit - 'A' + 10 }
}

// Undoes `escape`, working from the end.
spec fn unescaped(stem: [u8]) -> [Int] {
  size = stem.size
  if size == 0 { return [] }
  if size < 3 or stem[size - 3] != '%' {
    return unescaped(stem[..size - 1]) + [Int(stem[size - 1])]
  }

  unescaped(stem[..size - 3]) + [digit_value(stem[size - 2]) * 16 + digit_value(stem[size - 1])]
}

spec fn spells(stem: [u8], product: [u8]) -> Bool {
  unescaped(stem) == product.map(byte => Int(byte))
}

fn escape(product: [u8], escapes_first: Bool = false) -> Text {
  claim every byte in result.bytes { byte != '/' and byte != 0 and byte != '~' }
  claim spells(result, product)
  claim if escapes_first and not product.is_empty() { result.starts_with("%") }

  is_utf8 = product.utf8() is not none
  var escaped = List<u8>()
  for at, byte in product {
    invariant spells(escaped, product[..at])
    invariant every i in max(escaped.size - 2, 0)..escaped.size { escaped[i] != '%' }

    if is_kept(byte, at == 0, is_utf8) and not (at == 0 and escapes_first) {
      escaped.push(byte)
    } else {
      escaped.extend(['%', hex_digits[byte / 16], hex_digits[byte % 16]])
    }
  }

  escaped.into_text() else panic("only ASCII bytes were replaced, or else only ASCII is left")
}

// A name gives back its product, or else the product's hash. Only the second kind has a `~`.
pub spec fn is_name_of(name: [u8], product: [u8], ending: [u8]) -> Bool {
  stem = name.strip_suffix(ending) else return false
  if not stem.has('~') { return spells(stem, product) }
  stem.size >= 64 and codec.hex_decoded(stem[stem.size - 64..]) == sha256.sha256_of(product)
}

spec fn is_one_name(name: [u8]) -> Bool {
  name.size <= 255 and every byte in name { byte != '/' and byte != 0 }
}

fn file_name(product: [u8], ending: Str) -> Text {
  require ending.size <= max_ending_bytes

  claim if is_one_name(ending) { is_one_name(result) }
  claim is_name_of(result, product, ending)
  claim product.is_empty() or result != manifest_name

  var stem = escape(product)
  if "{stem}{ending}" == manifest_name { stem = escape(product, escapes_first: true) }
  if stem.size <= max_stem_bytes { return "{stem}{ending}" }
  tail = "~{codec.hex(sha256.sha256(product))}{ending}"
  "{stem.first_bytes(min(max_stem_bytes, max_name_bytes - tail.size))}{tail}"
}

pub fn result_name(product: [u8], ending: Ending) -> Text {
  claim is_one_name(result) and is_name_of(result, product, ending)
  claim product.is_empty() or result != manifest_name
  claim not result.ends_with(spare_ending)

  file_name(product, ending)
}

pub spec fn is_failure_name_of(name: [u8], product: [u8]) -> Bool {
  is_name_of(name, product, failure_ending) or is_name_of(name, product, spare_ending)
}

// `result_names` has a name for each of the file's products, even those that failed, since a report
// under any of them would be read as a forecast.
pub fn failure_name(product: [u8], result_names: Set<Text>) -> Text {
  claim is_one_name(result) and is_failure_name_of(result, product) and result != manifest_name
  claim result.ends_with(spare_ending) or not result_names.has(result)

  // Any other failure has its usual name.
  claim result.ends_with(failure_ending)
    or any name in result_names { is_name_of(name, product, failure_ending) }

  usual = file_name(product, failure_ending)
  if result_names.has(usual) { file_name(product, spare_ending) } else { usual }
}

// Two results, or two failures, share a name only if their products are a collision in SHA-256.
pub proof fn names_differ(a: [u8], b: [u8], ending: Ending, result_names: Set<Text>) {
  require a != b, sha256.sha256_of(a) != sha256.sha256_of(b)

  claim if result_name(a, ending) returns first {
    if result_name(b, ending) returns second { first != second }
  }

  claim if failure_name(a, result_names) returns first {
    if failure_name(b, result_names) returns second { first != second }
  }
}
