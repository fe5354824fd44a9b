// A new file that keeps a hash of all that's written to it.
import io
import ./digests { Digest, Hasher }

pub type HashedFile { file: io.File, hasher: Hasher }

pub spec fn HashedFile.name(self) -> Str { @file.name }
pub spec fn HashedFile.written(self) -> [u8] { @hasher.text }

pub fn HashedFile.create(folder: io.Folder, path: Str) -> HashedFile {
  claim if succeeds {
    result.name() == folder.name_of(path)
      and result.written() == []
      and io.Folder.create_new(_, path) returned _
  }

  HashedFile { file: folder.create_new(path, replacing: none), hasher: Hasher.new() }
}

pub fn HashedFile.add(edit self, bytes: [u8]) {
  claim before io.File.add(file, added) { file.name == old @file.name and added == bytes }
  claim io.File.add.calls.size <= 1
  claim if succeeds {
    io.File.add returned _ and @written() == old @written() + bytes
  }

  claim @name() == (old self).name()

  @file.add(bytes)
  @hasher.add(bytes)
}

pub fn HashedFile.close(take self) -> Digest {
  claim if succeeds {
    io.File.close returned _ and result == digests.digest_of(old @written())
  }

  (take @file).close()
  @hasher.digest()
}
