import file_details
import system { FakeDisk }

with Fs, Disk, FileInfo, FileControl = FakeDisk.new()

fn find_csv_files(folder: grants.Readable) -> List<Text> {
  list_archive(folder).files.map(file => file.name)
}

table Place     | path: Str {
  top           | "."
  plain         | "a"
  hidden        | ".b"
  under_hidden  | ".b/c"
  hidden_inside | "a/.d"
}

// Where an entry is, and whether its own name starts with a dot.
data Spot { place: Place, is_hidden: Bool }

data Link { at: Spot, to: Place }
type Links = List<Link> where it.size <= 8

fn Spot.is_in_view(self) -> Bool { not @is_hidden and @place is :top | :plain }

fn Spot.path(self, name: Str) -> Text {
  folder = if @place is :top { "" } else { "{@place.path}/" }
  if @is_hidden { "{folder}.{name}" } else { "{folder}{name}" }
}

// Each folder has one sounding, from a station that's named after it.
test "whatever the links, each sounding in view counts once, or a link to a folder is named" (
  to_folders: Links,
  to_files: Links,
) {
  for place in Place.all { put_sounding("{place.path}/all.csv", place.name, 1, -40) }

  ending = each("", ".csv", ".csv.gz")
  var refusals = List<Text>(), stations = Set.of([Place.top, Place.plain])
  for index, link in to_folders {
    path = link.at.path("folder{index}{ending}")
    file_details.make_symlink(system.any_path("/here/{link.to.path}"), system.any_path(path))
    if link.at.is_in_view() {
      refusals.push("{path} is a link to a folder, and links to folders aren't followed")
    }
  }

  for index, link in to_files {
    file_details.make_symlink(
      system.any_path("/here/{link.to.path}/all.csv"),
      system.any_path(link.at.path("file{index}.csv")),
    )
    if link.at.is_in_view() { stations.add(link.to) }
  }

  found = read_lossy() catch error {
    expect refusals.has("{error}")
    return
  }

  expect refusals.is_empty() and found.skipped.is_empty()
  expect found.archive.map((station, profiles) => (station, profiles.size))
    == stations.map(place => (Text(place.name), 1)).sorted()
}

test "only a name that ends in .csv is a CSV file, and a dot only hides a name that it starts" {
  for name in ["a.csv.bak", "acsv", "a.tsv", "b.c/d.e.Csv", "b.csv"] { Fs.write_file(name, "") }
  expect find_csv_files(whole_disk()) == ["b.c/d.e.Csv", "b.csv"]
}

type Handling = found | refused | passed_over

table Ending     | text: Str     | handling: Handling {
  plain          | ".csv"        | :found
  packed_and_not | ".csv.gz.csv" | :found
  gzip           | ".csv.gz"     | :refused
  bzip2          | ".csv.bz2"    | :refused
  xz             | ".csv.xz"     | :refused
  zstd           | ".csv.zst"    | :refused
  zip            | ".csv.zip"    | :refused
  other_packed   | ".txt.gz"     | :passed_over
  bare_zip       | ".zip"        | :passed_over
  no_dot         | "csv.gz"      | :passed_over
  checksum       | ".csv.gz.md5" | :passed_over
  other_packer   | ".csv.7z"     | :passed_over
}

test "a file in view whose name says that it's CSV, packed or not, is found or is named" (
  spot: Spot,
  is_link: Bool,
  capitals: Set<u8>,
) {
  ending = each(Ending.all)
  var name = "2024"
  for index, letter in ending.text.char_list() {
    name.add(
      if capitals.any(at => Int(at) % 12 == index) { "{letter}".upper_ascii() } else { "{letter}" }
    )
  }

  path = spot.path(name)
  Fs.write_file(path, "")
  if is_link {
    io.rename(system.any_path(path), ".target")
    file_details.make_symlink("/here/.target", system.any_path(path))
  }

  match if spot.is_in_view() { ending.handling } else { :passed_over } {
    :found => expect find_csv_files(whole_disk()) == [path]
    :passed_over => expect find_csv_files(whole_disk()).is_empty()
    :refused => expect read_lossy() fails error
      and "{error}" == "{path} is compressed, so replace it with the unpacked file"
  }
}

test "a folder's name may end as a compressed file's does" {
  Fs.write_file("2024.csv.zip/a.csv", "")
  expect find_csv_files(whole_disk()) == ["2024.csv.zip/a.csv"]
}

test "files are found in order of their whole names" {
  names: List<Text> = ["a-b.csv", "a.csv", "a/b.csv", "a0.csv"]
  for name in names.reversed() { Fs.write_file(name, "") }
  expect find_csv_files(whole_disk()) == names
}

test "a link to a file goes by its own name" {
  Fs.write_file(".store/a.txt", "")
  Fs.write_file(".store/b.csv", "")
  file_details.make_symlink(".store/a.txt", "a.csv")
  file_details.make_symlink(".store/b.csv", "b.txt")
  expect find_csv_files(whole_disk()) == ["a.csv"]
}

test "a folder that can't be listed fails the search, unless it's hidden" {
  Fs.write_file("a.csv", "")
  Fs.write_file(".git/b.csv", "")
  Fs.write_file("2025/c.csv", "")
  file_details.chmod(".git", 0)
  expect find_csv_files(whole_disk()) == ["2025/c.csv", "a.csv"]

  file_details.chmod("2025", 0)
  expect find_csv_files(whole_disk()) fails io.Error { reason: :denied, .. }
}

test "a link to a folder that can't be listed fails the search too" {
  Fs.write_file(".store/a.csv", "")
  file_details.make_symlink(".store", "current")
  file_details.chmod(".store", 0)
  expect find_csv_files(whole_disk()) fails io.Error { path: "current", reason: :denied, .. }
}

test "a link to another kind of file is passed over, even if that can't be read" {
  Fs.write_file("notes.txt", "")
  file_details.chmod("notes.txt", 0)
  file_details.make_symlink("notes.txt", "latest")
  expect find_csv_files(whole_disk()).is_empty()
}

test "a link to any file gives the same read as that file would under the link's name" {
  (name, size, mode) = (each("b.csv", "b.zip"), each(0, 100, 5000), each(0o644, 0))
  is_pipe = each(false, true)
  text = "{header}B,2025-07-01T12:00:00Z,0,320" + "\n".repeat(5000)
  for path in [system.any_path("direct/{name}"), system.any_path("linked/.file")] {
    Fs.write_file("{path.display()}", text.first_bytes(size))
    if is_pipe {
      io.remove(path)
      file_details.make_pipe(path, mode)
    }

    file_details.chmod(path, mode)
  }

  file_details.make_symlink(".file", system.any_path("linked/{name}"))
  limit = each(1000, 1_000_000)
  expect outcome_of("linked", limit) == outcome_of("direct", limit)
}

fn outcome_of(folder: Path, max_file_size: Int) -> Text {
  handle = grants.writable(folder).with_max_file_size(max_file_size)
  found = read_archive_lossy(handle.readable) catch error { return "{error}" }
  "{found}"
}
