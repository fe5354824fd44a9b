// A new file that keeps a hash of all that's written to it.
import file_changes
import io
import sha256 { Sha256 }
import ./sections { Digest, digest_spec }

pub type HashedFile {
  file: io.File,
  hash: Sha256,
  size: Size,
  pub readonly path: ProofOnly<Path>,
  pub readonly written: ProofOnly<List<u8>>,
}
  claim @hash.has_input(@written) and @written.size == @size

pub fn HashedFile.create(path: Path) -> HashedFile {
  claim if succeeds {
    result.path == path
      and result.written == []
      and any file_changes.create(created, _) returned file {
        created == path and file.name == result.file.name
      }
  }

  HashedFile {
    file: file_changes.create(path, durable: false),
    hash: Sha256.new(),
    size: 0,
    path: proof_only(path),
    written: proof_only([]),
  }
}

pub fn HashedFile.add(edit self, bytes: [u8]) {
  claim before io.File.add(file, added) { file.name == old @file.name and added == bytes }
  claim io.File.add.calls.size <= 1
  claim if succeeds { io.File.add returned _ and @written == old @written + bytes }
  claim @path == old @path

  @file.add(bytes)
  @size += bytes.size
  @hash.add(bytes)
  proof @hash.add_appends_input(old @hash, @written, bytes)
  @written = proof_only(@written + bytes)
}

pub fn HashedFile.close(take self) -> Digest {
  claim if succeeds {
    io.File.close returned _ and result == digest_spec(old @written)
  }

  proof @hash.digest_matches_spec(@written)
  (take @file).close()
  sections.digest_of(@hash)
}
