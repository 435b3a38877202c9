// From the folder that the caller grants to a listing of its CSV files.

part of refractivity

// Something in the folder that may hold soundings, and isn't read. Its name is relative to the
// folder.
pub type BadEntry = link_to_folder(Text) | compressed(Text)

BadEntry is Shown {
  fn text(self) -> Text {
    match self {
      :link_to_folder(name) =>
        "{printable(name)} is a link to a folder, and links to folders aren't followed"
      :compressed(name) => "{printable(name)} is compressed, so replace it with the unpacked file"
    }
  }
}

const compressed_endings: List<Text> = [".csv.gz", ".csv.bz2", ".csv.xz", ".csv.zst", ".csv.zip"]

// The CSV files in order of name, and the folders that were searched for them.
type Listing { files: List<io.Entry> = [], folders: List<io.Stat> = [] }

// An update while the entries are checked could get the wrong one blamed, so a fault in them is
// looked for afresh.
fn list_archive(folder: grants.Readable) -> Listing {
  entries = entries_in_view(folder)
  check_entries(folder, entries) catch _ { check_entries(folder, entries_in_view(folder)) }
}

// The first entry is the folder itself.
fn entries_in_view(folder: grants.Readable) -> List<io.Entry> {
  stat = folder.stat(".") else fail io.Error { path: ".", reason: :missing }
  var entries = folder.walk(name => not is_hidden(name))
  entries.retain(entry => not is_hidden(entry.name))
  entries.insert(0, io.Entry { name: ".", stat })
  entries
}

// A link to a file counts as that file, under the link's own name.
fn check_entries(folder: grants.Readable, entries: [io.Entry]) -> Listing {
  var listing = Listing {}
  for entry in entries {
    if entry.stat.kind is :folder {
      listing.folders.push(entry.stat)
      continue
    }

    if entry.stat.kind is :link {
      check_link_leads_to_file(folder, entry.name) catch error {
        // The link itself may have gone since the walk.
        if is_as_listed(folder, entry) { fail error }
        continue
      }
    }

    lower_name = entry.name.lower_ascii()
    if compressed_endings.any(ending => lower_name.ends_with(ending)) {
      fail BadEntry.compressed(entry.name)
    }

    if lower_name.ends_with(".csv") { listing.files.push(entry) }
  }

  listing
}

// Such as .git, or the ._name.csv that macOS puts beside a file.
fn is_hidden(name: Str) -> Bool { name.starts_with(".") or name.contains("/.") }

// The handle doesn't say where a link leads, so a search that followed links to folders couldn't
// tell where it had been. A link that leads out or to nothing fails too, since that could have been
// a folder of soundings.
fn check_link_leads_to_file(folder: grants.Readable, link: Str) {
  _ = folder.list(link) catch io.Error { reason: :not_folder, .. } {
    check_link_has_target(folder, link)
    return
  }

  fail BadEntry.link_to_folder(link)
}

// A link to a file isn't a folder, but nor is one to a.csv/2024, which leads to nothing. The file
// only has to be there, so it may be a pipe, or be unreadable or too large.
fn check_link_has_target(folder: grants.Readable, link: Str) {
  _ = folder.read_bytes_at(link, 0, 0) catch io.Error {
    reason: :not_file | :denied | :too_large,
    ..,
  } {}
}
