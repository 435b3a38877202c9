import file_details
import system { FakeDisk }

with Fs, Disk, FileInfo, FileControl = FakeDisk.new()

table Place     | path: Str {
  top           | "."
  plain         | "a"
  hidden        | ".b"
  under_hidden  | ".b/c"
  hidden_inside | "a/.d"
}

data Link { from: Place, to: Place, is_hidden: Bool }
type Links = List<Link> where it.size <= 8

fn Link.is_in_view(self) -> Bool { not @is_hidden and @from is :top | :plain }

fn Link.path(self, name: Str) -> Text {
  folder = if @from is :top { "" } else { "{@from.path}/" }
  if @is_hidden { "{folder}.{name}" } else { "{folder}{name}" }
}

// Each folder has one sounding, from a station that's named after it.
test "whatever the links, each sounding in view counts once, or a link to a folder is named" (
  to_folders: Links,
  to_files: Links,
) {
  for place in Place.all {
    start = "{place.name},2025-07-01T12:00:00Z"
    Fs.write_file(
      "{place.path}/all.csv",
      "station,time,height_m,refractivity\n{start},0,320\n{start},1000,280",
    )
  }

  ending = each("", ".csv", ".csv.gz")
  var refusals = List<Text>(), stations = Set.of([Place.top, Place.plain])
  for index, link in to_folders {
    path = link.path("folder{index}{ending}")
    file_details.make_symlink(system.any_path("/here/{link.to.path}"), system.any_path(path))
    if link.is_in_view() {
      refusals.push("{path} is a link to a folder, and links to folders aren't followed")
    }
  }

  for index, link in to_files {
    file_details.make_symlink(
      system.any_path("/here/{link.to.path}/all.csv"),
      system.any_path(link.path("file{index}.csv")),
    )
    if link.is_in_view() { stations.add(link.to) }
  }

  found = read_archive_lossy(grants.fake_folder().readable) catch error {
    expect refusals.has("{error}")
    return
  }

  expect refusals.is_empty() and found.skipped.is_empty()
  expect found.archive.map((station, profiles) => (station, profiles.size))
    == stations.map(place => (Text(place.name), 1)).sorted()
}

// The folders that a person would come to by opening every name that doesn't start with a dot.
fn reachable(links: [Link]) -> Set<Place> {
  var steps = links.filter(link => not link.is_hidden).map(link => (link.from, link.to))
  steps.extend([(Place.top, Place.plain), (Place.hidden, Place.under_hidden)])
  var reached = Set.of([Place.top])
  for _ in Place.all {
    for (from, to) in steps {
      if reached.has(from) { reached.add(to) }
    }
  }

  reached
}

// Each folder gets a file that says where it is. A link's name is a number.
fn put_folders(links: [Link]) {
  for place in Place.all { Fs.write_file("{place.path}/all.csv", place.name) }
  for index, link in links {
    name = if link.is_hidden { ".{index}" } else { "{index}" }
    file_details.make_symlink(
      system.any_path("/here/{link.to.path}"),
      system.any_path("{link.from.path}/{name}"),
    )
  }
}

test "each file that can be reached by plain names is found once, and no other" (links: Links) {
  put_folders(links)
  folder = grants.fake_folder().readable
  expect find_csv_files(folder).map(file => folder.read_text(file)).sorted()
    == reachable(links).map(place => Text(place.name)).sorted()
}

// Whether a person could come to this folder through no more than `limit` links.
fn is_within(limit: Int, place: Place, links: [Link]) -> Bool {
  if limit < 0 { return false }
  place is :top | :plain
    or (place is :under_hidden and is_within(limit, :hidden, links))
    or links.any(
      link => link.to == place and not link.is_hidden and is_within(limit - 1, link.from, links)
    )
}

// The system limits the links in a path, so a detour can put a file out of reach.
test "no file is found through more links than it takes" (links: Links) {
  put_folders(links)
  folder = grants.fake_folder().readable
  for file in find_csv_files(folder) {
    place = Place.from_name(folder.read_text(file)) else panic("each file says where it is")
    links_taken = file.split('/').list().count(name => name.to_int() is not none)
    expect not is_within(links_taken - 1, place, links)
  }
}

type WayIn = plain | link_to_copy | link_to_pub | unreachable

data Snapshot { way_in: WayIn, has_own_file: Bool }
type Snapshots = List<Snapshot> where it.size <= 4

// Each is what `cp -al` makes of a template, whose pub/ has links to a file, a folder and itself.
test "every copy of a folder is searched, though its links are hard links to the template's" (
  snapshots: Snapshots,
) {
  io.make_folders(".template")
  file_details.make_symlink("../.raw/a.csv", ".template/a.csv")
  file_details.make_symlink("../.raw/more", ".template/more")
  file_details.make_symlink(".", ".template/self")

  var expected = Set<Text>()
  for index, snapshot in snapshots {
    root = if snapshot.way_in is :plain { "{index}" } else { ".{index}" }
    var files: List<Text> = ["{root}/.raw/a.csv", "{root}/.raw/more/b.csv"]
    if snapshot.has_own_file { files.push("{root}/pub/c.csv") }
    for file in files { Fs.write_file(file, file) }
    if snapshot.way_in is not :unreachable { expected.extend(files) }

    published = system.any_path("{root}/pub")
    io.make_folders(published)
    for name in ["a.csv", "more", "self"] {
      file_details.make_hard_link(".template/{name}", "{published}/{name}")
    }

    match snapshot.way_in {
      :link_to_copy => file_details.make_symlink(system.any_path(root), "./{index}")
      :link_to_pub => file_details.make_symlink(published, "./{index}")
      :plain | :unreachable => {}
    }
  }

  folder = grants.fake_folder().readable
  expect Set.of(find_csv_files(folder).map(file => folder.read_text(file))) == expected
}

test "a folder with a folder in it is no copy, so its links are followed only once" {
  Fs.write_file(".store/a.csv", "")
  file_details.make_symlink(".store/a.csv", "a.csv")
  file_details.make_symlink(".", "self")
  expect find_csv_files(grants.fake_folder().readable) == ["a.csv"]
}

// A disk on which everything has been written to since it was last listed. With `adds_files`, each
// folder has a new file too.
type BusyDisk { adds_files: Bool = false, writes: Size = 0 }

BusyDisk is Fs {
  forward begin, read, write, list, stat_path, prefetch, mkdir, mkdir_above, rename, remove

  fn list_with_stat(edit self, at: system.At) -> Fs.list_with_stat {
    var listing = Fs.list_with_stat(at)
    @writes += 1
    if @writes > 1000 { panic("the search is going round in circles") }
    if edit listing is :ok(entries) {
      for edit entry in entries {
        entry.stat.size += @writes
        entry.stat.modified.seconds += @writes
      }

      if @adds_files and entries.first() is some(entry) {
        stat = io.Stat { ..entry.stat, kind: :file, inode: 1_000_000 + @writes }
        entries.push(io.Entry { name: "part-{@writes}.tmp", stat })
      }
    }

    listing
  }
}

test "a link back to a folder isn't followed round while a file there is being written" {
  Fs.write_file("a.csv", "")
  Fs.write_file("download.log", "")
  file_details.make_symlink(".", "self")
  with Fs = BusyDisk {} {
    expect find_csv_files(grants.fake_folder().readable) == ["a.csv"]
  }
}

test "writing to files during the search doesn't change what's found" (links: Links) {
  put_folders(links)
  folder = grants.fake_folder().readable
  at_rest = find_csv_files(folder)
  with Fs = BusyDisk {} { expect find_csv_files(folder) == at_rest }
}

test "a circle of links fails the search at once if files keep being added to it" {
  Fs.write_file("a.csv", "")
  file_details.make_symlink(".", "here")
  file_details.make_symlink(".", "self")
  with Fs = BusyDisk { adds_files: true } {
    expect find_csv_files(grants.fake_folder().readable) fails io.Error { reason: :changed, .. }
  }
}

test "while files are being added, the search finds every file or says why it can't" (
  links: Links,
) {
  put_folders(links)
  folder = grants.fake_folder().readable
  with Fs = BusyDisk { adds_files: true } {
    files = find_csv_files(folder) catch io.Error { reason: :changed, .. } {
      // If the only links lead from the top to other folders, none can be met twice.
      expect links.any(link => link.from is not :top or link.to is :top)
      return
    }

    expect Set.of(files.map(file => folder.read_text(file)))
      == Set.of(reachable(links).map(place => Text(place.name)))
  }
}

test "only a name that ends in .csv is a CSV file, and a dot only hides a name that it starts" {
  for name in ["a.csv.bak", "acsv", "a.tsv", "b.c/d.e.Csv", "b.csv"] { Fs.write_file(name, "") }
  expect find_csv_files(grants.fake_folder().readable) == ["b.c/d.e.Csv", "b.csv"]
}

test "a link to a file goes by its own name" {
  Fs.write_file(".store/a.txt", "")
  Fs.write_file(".store/b.csv", "")
  file_details.make_symlink(".store/a.txt", "a.csv")
  file_details.make_symlink(".store/b.csv", "b.txt")
  expect find_csv_files(grants.fake_folder().readable) == ["a.csv"]
}

test "a folder that can't be listed fails the search, unless it's hidden" {
  Fs.write_file("a.csv", "")
  Fs.write_file(".git/b.csv", "")
  Fs.write_file("2025/c.csv", "")
  file_details.chmod(".git", 0)
  expect find_csv_files(grants.fake_folder().readable) == ["2025/c.csv", "a.csv"]

  file_details.chmod("2025", 0)
  expect find_csv_files(grants.fake_folder().readable) fails io.Error { reason: :denied, .. }
}

test "a link to another kind of file is passed over, even if that can't be read" {
  Fs.write_file("notes.txt", "")
  file_details.chmod("notes.txt", 0)
  file_details.make_symlink("notes.txt", "latest")
  expect find_csv_files(grants.fake_folder().readable).is_empty()
}

test "a link to any file gives the same read as that file would under the link's name" {
  (name, size, mode) = (each("b.csv", "b.zip"), each(0, 100, 5000), each(0o644, 0))
  is_pipe = each(false, true)
  text = "station,time,height_m,refractivity\nB,2025-07-01T12:00:00Z,0,320" + "\n".repeat(5000)
  for path in [system.any_path("direct/{name}"), system.any_path("linked/.file")] {
    Fs.write_file("{path.display()}", text.first_bytes(size))
    if is_pipe {
      io.remove(path)
      file_details.make_pipe(path, mode)
    }

    file_details.chmod(path, mode)
  }

  file_details.make_symlink(".file", system.any_path("linked/{name}"))
  limit = each(1000, 1_000_000)
  expect outcome_of("linked", limit) == outcome_of("direct", limit)
}

fn outcome_of(folder: Path, max_file_size: Int) -> Text {
  handle = grants.writable(folder).with_max_file_size(max_file_size)
  found = read_archive_lossy(handle.readable) catch error { return "{error}" }
  "{found}"
}
