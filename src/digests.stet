// The SHA-256 of a section or a file. Two that have the same digest are taken to be the same.
import codec
import sha256 { Sha256 }

// It's in hex.
pub type Digest = Text

pub spec fn digest_of(text: [u8]) -> [u8] { codec.hex_of(sha256.sha256_of(text)) }

// Works out the digest of a text that comes in pieces. Claims can ask what the text was.
pub type Hasher {
  hash: Sha256 = Sha256.new(),
  size: Size = 0,
  pub readonly text: ProofOnly<List<u8>> = proof_only([]),
}
  claim @hash.has_input(@text) and @text.size == @size

pub fn Hasher.new() -> Hasher { Hasher {} }

pub fn Hasher.add(edit self, bytes: [u8]) {
  claim @text == old @text + bytes

  @size += bytes.size
  @hash.add(bytes)
  @text = proof_only(@text + bytes)
}

pub fn Hasher.digest(self) -> Digest {
  claim result == digest_of(@text)

  codec.hex(@hash.digest())
}
