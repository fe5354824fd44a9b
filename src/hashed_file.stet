// A new file that keeps a hash of all that's written to it.
import file_changes
import io
import ./digests { Digest, Hasher }

pub type HashedFile { file: io.File, hasher: Hasher, pub readonly path: ProofOnly<Path> }

pub spec fn HashedFile.written(self) -> [u8] { @hasher.text }

pub fn HashedFile.create(path: Path) -> HashedFile {
  claim if succeeds {
    result.path == path
      and result.written() == []
      and any file_changes.create(created, _) returned file {
        created == path and file.name == result.file.name
      }
  }

  file = file_changes.create(path, durable: false)
  HashedFile { file, hasher: Hasher.new(), path: proof_only(path) }
}

pub fn HashedFile.add(edit self, bytes: [u8]) {
  claim before io.File.add(file, added) { file.name == old @file.name and added == bytes }
  claim io.File.add.calls.size <= 1
  claim if succeeds {
    io.File.add returned _ and @written() == old @written() + bytes
  }

  claim @path == old @path

  @file.add(bytes)
  @hasher.add(bytes)
}

pub fn HashedFile.close(take self) -> Digest {
  claim if succeeds {
    io.File.close returned _ and result == digests.digest_of(old @written())
  }

  (take @file).close()
  @hasher.digest()
}
