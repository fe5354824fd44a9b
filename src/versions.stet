// Tells whether a file has changed, without reading it.
import file_details
import io
import system
import unix

// Unlike an `io.Stat`, this has the time of the last change of any kind, which a writer can't put
// back.
pub data Version {
  device: Int,
  inode: Int,
  size: Int,
  modified: system.FileTime,
  changed: system.FileTime,
}

fn Version.of(file: unix.Metadata) -> Version {
  Version {
    device: file.device,
    inode: file.inode,
    size: file.size,
    modified: file.modified,
    changed: file.changed,
  }
}

pub fn Version.is_same_file(self, other: Version) -> Bool {
  @device == other.device and @inode == other.inode
}

pub fn of_file(file: io.File) -> Version { Version.of(file_details.metadata_of(file)) }

// Returns none unless the path leads to a regular file.
pub fn at(path: Path) -> Version? {
  found = try file_details.metadata(path, follow: true)
  if found.kind is :file { Version.of(found) } else { none }
}

// Returns the version of a symbolic link itself, and none for anything else.
pub fn of_link(path: Path) -> Version? {
  found = try file_details.metadata(path, follow: false)
  if found.kind is :link { Version.of(found) } else { none }
}
