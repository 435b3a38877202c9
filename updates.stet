// Noticing that the archive was updated during a read. A folder can't be locked, so a read checks
// that what it depends on is the same at its end as at its start.

part of refractivity

type Changed {}

// A link's own size and time say nothing of the file that it leads to, and the handle doesn't give
// that file's. So a read keeps a hash of each link's text, by the link's name.
type LinkHashes = Map<Text, u64>

// The check at the end of a read wouldn't see a file that was swapped for another, and then back.
fn read_as_listed(folder: grants.Readable, file: io.Entry) -> Text {
  claim if succeeds { grants.Readable.read_text(_, file.name) returned result }

  if not is_as_listed(folder, file) { fail Changed {} }
  text = folder.read_text(file.name) catch io.Error { reason: :missing | :changed, .. } {
    fail Changed {}
  }

  if not is_as_listed(folder, file) { fail Changed {} }
  text
}

fn is_as_listed(folder: grants.Readable, entry: io.Entry) -> Bool {
  folder.stat(entry.name) == entry.stat
}

fn check_unchanged(folder: grants.Readable, listing: Listing, hashes: LinkHashes) {
  check_has_same_files(folder, listing)
  for file in listing.files {
    hash = hashes.get(file.name) else continue
    if xxh.xxh64(read_as_listed(folder, file)) != hash { fail Changed {} }
  }
}

// A listing takes time, so it can miss a file that's moving, and so can the next one. Two in a row
// have missed nothing if no folder changed between them. But writing a hidden file changes its
// folder too, and mustn't fail the read, so enough listings that agree on the files will also do.
fn check_has_same_files(folder: grants.Readable, first: Listing) {
  var folders = first.folders
  for _ in 0..enough_listings {
    latest = list_archive(folder) catch BadEntry(_) { fail Changed {} }
    if latest.files != first.files { fail Changed {} }
    if latest.folders == folders { return }
    folders = latest.folders
  }
}

// Even a file that half of all listings miss gets past this many only once in a million reads.
const enough_listings = 20
