// Replaces the published folder, in one step, with a draft that's made from the finished results.
part of store

import ./names { manifest_name }

// What a product's file holds.
pub type Kind = forecast | failure

// One file of a publication.
pub data Entry { name: Text, key: Key, kind: Kind = :forecast }

const published = "published"
const draft = "scratch/draft"
const replaced = "scratch/replaced"

fn source_path(entry: Entry) -> Text {
  claim result
    == if entry.kind is :failure { failure_path(entry.key) } else { result_path(entry.key) }

  match entry.kind {
    :forecast => result_path(entry.key)
    :failure => failure_path(entry.key)
  }
}

// A path reads some characters as escapes, and the name has to reach the disk byte for byte.
fn draft_path(entry: Entry) -> Text { "{draft}/{system.decode_file_name(entry.name)}" }

fn manifest(entries: [Entry]) -> Text {
  entries.map(entry => "{entry.key}  {entry.name}\n").join("")
}

// Does the slow part of publishing, out of sight. The results are copied and not linked, so that
// an edit to a published file can't change what's reused later.
pub fn Store.write_draft(self, entries: [Entry]) {
  // Each entry's new file is filled from the result or failure that has its key, and none is left
  // out.
  claim before io.Folder.open(_, source) {
    last io.Folder.create_new(_, path) returned _
      and any entry in entries { path == draft_path(entry) and source == source_path(entry) }
  }

  claim if succeeds {
    every entry in entries {
      io.Folder.create_new(_, draft_path(entry)) returned _
        and io.Folder.open(_, source_path(entry)) returned _
    }
  }

  // The draft starts empty, and is synced after its last file is made.
  claim before io.Folder.create_new(_, _, _, _, _) {
    io.Folder.remove_tree(_, draft) returned _ and io.Folder.sync_tree never called
  }

  claim if succeeds { io.Folder.sync_tree(_, draft) returned _ }

  @folder.remove_tree(draft, durable: false)
  @folder.make_folders(draft)
  @folder.save("{draft}/{manifest_name}", manifest(entries), durable: false)
  for entry in entries {
    // The name has to be new, since a disk that ignores case has one name for two products, or for
    // a product and the manifest.
    path = draft_path(entry)
    file = @folder.create_new(path, replacing: none)
    @folder.open(source_path(entry)).read_with(chunk => file.add(chunk))
    file.close()
  }

  @folder.sync_tree(draft)
}

// Whether these are the keys of just the sections that are published, in any order, whichever of
// them failed and whatever their files are called.
pub fn Store.is_published(self, keys: [Key]) -> Bool {
  saved = @folder.read("{published}/{manifest_name}") catch io.Error { reason: :missing, .. } {
    return false
  }

  saved.utf8_lossy().lines().map(line => copy line.cut(' ').0).sorted() == keys.sorted()
}

// Puts the draft in place of the published results, in one step.
pub fn Store.publish_draft(self) {
  if not @folder.exists(published) {
    @folder.rename(draft, published)
  } else if @folder.swap(draft, published) {
    @folder.remove_tree(draft, durable: false)
  } else {
    // This disk can't swap, as NFS can't. For a moment nothing is published, but never a mix.
    @folder.rename(published, replaced)
    @folder.rename(draft, published)
    @folder.remove_tree(replaced, durable: false)
  }
}

// Puts the old results back if the last watcher ended between those two renames. Once the draft has
// gone, they may have been partly removed.
fn Store.undo_half_publication(self) {
  if @folder.exists(replaced) and @folder.exists(draft) and not @folder.exists(published) {
    @folder.rename(replaced, published)
  }
}
