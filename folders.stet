// From the folder that the caller grants to the names of its CSV files.

part of refractivity

// Returns the names in order. A link counts as the file or folder that it leads to, under the
// link's own name. A walk doesn't follow links, so it would miss a hidden folder that one leads to.
// A file that links lead to may be there under several names.
fn find_csv_files(folder: grants.Readable) -> List<Text> {
  walked = folder.walk(name => not is_hidden(name)).filter(entry => not is_hidden(entry.name))
  var pending = Deque.of(walked.filter(entry => entry.stat.kind is not :folder))

  var visits = Visits {}
  if pending.any(entry => entry.stat.kind is :link) {
    visits.entered.add(contents_of(folder.list(".")))
    for entry in walked {
      if entry.stat.kind is :folder { visits.entered.add(contents_of(folder.list(entry.name))) }
    }
  }

  var files = List<Text>()
  while pending.pop_front() is some(entry) {
    if list_if_folder(folder, entry) is some(listing) {
      for inner in visits.enter(folder, entry, listing).filter(inner => not is_hidden(inner.name)) {
        // A path may only go through so many links, so they wait until the ways with fewer are
        // tried.
        next = io.Entry { name: "{entry.name}/{inner.name}", stat: inner.stat }
        if inner.stat.kind is :link { pending.push_back(next) } else { pending.push_front(next) }
      }
    } else if entry.name.lower_ascii().ends_with(".csv") {
      files.push(entry.name)
    }
  }

  files.sorted()
}

// Links may go round in circles, so the search remembers where it has been. The handle doesn't say
// where a link leads, so a folder is known by its contents.
type Visits {
  entered: Set<Contents> = Set(),
  reentered: Set<(Identity, Contents)> = Set(),
  first_by_link: Map<Identity, Visit> = Map(),
}

type Visit { name: Text, contents: Contents }

// Returns the part of the listing that's still to be searched. It's of the folder that `way_in` is,
// or leads to.
fn Visits.enter(
  edit self,
  folder: grants.Readable,
  way_in: io.Entry,
  listing: [io.Entry],
) -> List<io.Entry> {
  contents = contents_of(listing)
  if @entered.add(contents) {
    if way_in.stat.kind is :link { @check_not_circling(folder, way_in, contents) }
    return listing.list()
  }

  // A copy that's made of hard links has the same contents, but its links may lead elsewhere. So
  // they're followed once more for each way in. A folder that holds a folder can't be such a copy.
  // Careful: this can miss a copy whose only way in is itself a hard-linked link (see NOTES.md).
  links = listing.filter(entry => entry.stat.kind is :link)
  may_be_a_copy = not links.is_empty() and not listing.any(entry => entry.stat.kind is :folder)
  if may_be_a_copy and @reentered.add((identity_of(way_in), contents)) { links } else { [] }
}

// A folder that's being filled looks new every time, so a link back to it could be followed for
// ever.
fn Visits.check_not_circling(
  edit self,
  folder: grants.Readable,
  link: io.Entry,
  contents: Contents,
) {
  first = @first_by_link.get(identity_of(link)) else {
    @first_by_link[identity_of(link)] = Visit { name: link.name, contents }
    return
  }

  // If the first folder is as it was, this is another one, and the link has two names.
  if contents_of(folder.list(first.name)) != first.contents {
    fail io.Error { path: first.name, reason: :changed }
  }
}

// Which file, folder or link an entry is. Unlike a size or a time, that stays the same while it's
// written to.
type Identity { device: Int, inode: Int }

fn identity_of(entry: io.Entry) -> Identity {
  Identity { device: entry.stat.device, inode: entry.stat.inode }
}

// The name of each thing in a folder, and which thing it is.
type Contents = List<(Text, Identity)>

fn contents_of(listing: [io.Entry]) -> Contents {
  listing.map(entry => (entry.name, identity_of(entry)))
}

// Such as .git, or the ._name.csv that macOS puts beside a file.
fn is_hidden(name: Str) -> Bool { name.starts_with(".") or name.contains("/.") }

// Fails for a link that leads out or to nothing, since that could have been a folder of soundings.
fn list_if_folder(folder: grants.Readable, entry: io.Entry) -> List<io.Entry>? {
  match entry.stat.kind {
    :folder => folder.list(entry.name)
    :link => folder.list(entry.name) catch io.Error { reason: :not_folder, .. } {
      check_link_has_target(folder, entry.name)
      return none
    }
    else => none
  }
}

// A link to a file isn't a folder, but nor is one to a.csv/2024, which leads to nothing. The file
// only has to be there, so it may be a pipe, or be unreadable or too large.
fn check_link_has_target(folder: grants.Readable, link: Str) {
  _ = folder.read_bytes_at(link, 0, 0) catch io.Error {
    reason: :not_file | :denied | :too_large,
    ..,
  } {}
}
