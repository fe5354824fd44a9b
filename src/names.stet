// Names a product's result file. The product comes from the upload, so it may be any bytes.
import codec
import sha256

// Linux allows 255 bytes in a name, and this leaves room for a hash and the extension.
const max_stem_bytes = 180

const hex_digits = "0123456789ABCDEF"

// A leading dot would hide the file, and a leading dash would make it look like an option.
fn is_kept(byte: u8, is_first: Bool, is_utf8: Bool) -> Bool {
  match byte {
    'a'..='z' | 'A'..='Z' | '0'..='9' | '_' => true
    '.' | '-' | ' ' => not is_first
    else => byte >= 0x80 and is_utf8
  }
}

fn escape(product: [u8]) -> Text {
  claim every byte in result.bytes { byte != '/' and byte != 0 }

  is_utf8 = product.utf8() is not none
  var escaped = List<u8>()
  for at, byte in product {
    if is_kept(byte, at == 0, is_utf8) {
      escaped.push(byte)
    } else {
      escaped.extend(['%', hex_digits[byte / 16], hex_digits[byte % 16]])
    }
  }

  escaped.into_text() else panic("only ASCII bytes were replaced, or else only ASCII is left")
}

// Different products get different names, since `%` and `~` are themselves escaped.
pub fn result_name(product: [u8]) -> Text {
  claim result.size <= 255
  claim every byte in result.bytes { byte != '/' and byte != 0 }

  stem = escape(product)
  if stem.size <= max_stem_bytes { return "{stem}.out" }
  "{stem.first_bytes(max_stem_bytes)}~{codec.hex(sha256.sha256(product))}.out"
}
