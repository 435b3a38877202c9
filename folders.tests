import file_details
import system { FakeDisk }

with Fs, Disk, FileInfo, FileControl = FakeDisk.new()

fn listed_files() -> List<Text> { list_archive(whole_disk()).files.map(file => file.name) }

table Place     | path: Str {
  top           | "."
  plain         | "a"
  hidden        | ".b"
  under_hidden  | ".b/c"
  hidden_inside | "a/.d"
}

// Where an entry is, and whether its own name starts with a dot.
data Spot { place: Place, is_hidden: Bool }

fn Spot.is_in_view(self) -> Bool { not @is_hidden and @place is :top | :plain }

fn Spot.path(self, name: Str) -> Text {
  folder = if @place is :top { "" } else { "{@place.path}/" }
  if @is_hidden { "{folder}.{name}" } else { "{folder}{name}" }
}

test "hidden files and other kinds of file are passed over" {
  put_sounding("a.csv", "A", 1, 0)
  Fs.write_file(each("README.md", "._a.csv", "2025/._a.csv", ".git/a.csv"), "\"")
  expect outline(read_strict()) == "A: 0 (k = 1.000)"
}

test "a compressed year fails the read, unless its name is hidden or isn't a CSV file's" {
  put_sounding("2025.csv", "A", 1, 0)
  Fs.write_file("old/2024.CSV.gz", [0x1f, 0x8b])
  expect_both_reads_to_fail("old/2024.CSV.gz is compressed, so replace it with the unpacked file")

  renamed: Path = each("old/.2024.csv.gz", "old/notes.txt.gz")
  io.rename("old/2024.CSV.gz", renamed)
  expect outline(read_strict()) == "A: 0 (k = 1.000)"
}

test "soundings beside the granted folder aren't read" {
  put_sounding("granted/a.csv", "A", 1, 0)
  put_sounding("granted-too/b.csv", "B", 1, 0)
  put_sounding("c.csv", "C", 1, 0)
  expect outline(read_archive(grants.readable("granted"))) == "A: 0 (k = 1.000)"
}

test "a handle to some of a folder's files reads just those" {
  put_sounding("granted/2025/a.csv", "A", 1, 0)
  put_sounding("granted/2025/b.csv", "B", 1, 0)
  expect read_archive(grants.readable_files("granted", ["2025/a.csv"], 1000)).keys() == ["A"]
}

test "a name in such a handle that matches nothing is passed over" {
  put_sounding("granted/2025.csv", "A", 1, -40)
  folder = grants.readable_files("granted", ["2025.csv", "gone.csv"], 1000)
  expect outline(read_archive(folder)) == "A: -40 (k = 1.341)"
}

test "only a name that ends in .csv is a CSV file, and a dot only hides a name that it starts" {
  for name in ["a.csv.bak", "acsv", "a.tsv", "b.c/d.e.Csv", "b.csv"] { Fs.write_file(name, "") }
  expect listed_files() == ["b.c/d.e.Csv", "b.csv"]
}

type Handling = found | refused | passed_over

table Ending     | text: Str     | handling: Handling {
  plain          | ".csv"        | :found
  packed_and_not | ".csv.gz.csv" | :found
  gzip           | ".csv.gz"     | :refused
  bzip2          | ".csv.bz2"    | :refused
  xz             | ".csv.xz"     | :refused
  zstd           | ".csv.zst"    | :refused
  zip            | ".csv.zip"    | :refused
  other_packed   | ".txt.gz"     | :passed_over
  bare_zip       | ".zip"        | :passed_over
  no_dot         | "csv.gz"      | :passed_over
  checksum       | ".csv.gz.md5" | :passed_over
  other_packer   | ".csv.7z"     | :passed_over
}

test "a file in view whose name says that it's CSV, packed or not, is found or is named" (
  spot: Spot,
  is_link: Bool,
  capitals: Set<u8>,
) {
  ending = each(Ending.all)
  var name = "2024"
  for index, letter in ending.text.char_list() {
    name.add(
      if capitals.any(at => Int(at) % 12 == index) { "{letter}".upper_ascii() } else { "{letter}" }
    )
  }

  path = spot.path(name)
  Fs.write_file(path, "")
  if is_link {
    io.rename(system.any_path(path), ".target")
    file_details.make_symlink("/here/.target", system.any_path(path))
  }

  match if spot.is_in_view() { ending.handling } else { :passed_over } {
    :found => expect listed_files() == [path]
    :passed_over => expect listed_files().is_empty()
    :refused => expect read_lossy() fails error
      and "{error}" == "{path} is compressed, so replace it with the unpacked file"
  }
}

test "a folder's name may end as a compressed file's does" {
  Fs.write_file("2024.csv.zip/a.csv", "")
  expect listed_files() == ["2024.csv.zip/a.csv"]
}

test "files are found in order of their whole names" {
  names: List<Text> = ["a-b.csv", "a.csv", "a/b.csv", "a0.csv"]
  for name in names.reversed() { Fs.write_file(name, "") }
  expect listed_files() == names
}

test "a folder that can't be listed fails the search, unless it's hidden" {
  Fs.write_file("a.csv", "")
  Fs.write_file(".git/b.csv", "")
  Fs.write_file("2025/c.csv", "")
  file_details.chmod(".git", 0)
  expect listed_files() == ["2025/c.csv", "a.csv"]

  file_details.chmod("2025", 0)
  expect listed_files() fails io.Error { reason: :denied, .. }
}

// Links to files.

test "a link to a file goes by its own name" {
  Fs.write_file(".store/a.txt", "")
  Fs.write_file(".store/b.csv", "")
  file_details.make_symlink(".store/a.txt", "a.csv")
  file_details.make_symlink(".store/b.csv", "b.txt")
  expect listed_files() == ["a.csv"]
}

test "links that stay inside the folder add nothing twice" {
  put_sounding("2025/a.csv", "A", 1, 0)
  file_details.make_symlink("2025/a.csv", "latest.csv")
  file_details.make_symlink("2025/a.csv", "latest.txt")
  expect outline(read_strict()) == "A: 0 (k = 1.000)"
}

test "folders that were copied with hard links are both read, if their links lead apart" {
  put_sounding("a/.raw/all.csv", "A", 1, 0)
  put_sounding("b/.raw/all.csv", "B", 1, -200)
  file_details.make_symlink(".raw/all.csv", "a/all.csv")
  file_details.make_hard_link("a/all.csv", "b/all.csv")
  expect outline(read_strict()) == "A: 0 (k = 1.000); B: -200 (ducting)"
}

test "a link to another kind of file is passed over, even if that can't be read" {
  Fs.write_file("notes.txt", "")
  file_details.chmod("notes.txt", 0)
  file_details.make_symlink("notes.txt", "latest")
  expect listed_files().is_empty()
}

test "a handle's limit on size doesn't apply to a link that isn't read" {
  put_sounding("a.csv", "A", 1, 0)
  Fs.write_file("raw.zip", "x".repeat(5000))
  file_details.make_symlink("raw.zip", "latest.zip")
  folder = grants.fake_folder().with_max_file_size(1000)
  expect read_archive(folder.readable).keys() == ["A"]

  file_details.make_symlink("raw.zip", "b.csv")
  expect read_archive(folder.readable) fails :unreadable(error)
    and error.path == "b.csv"
    and error.reason == :too_large
}

test "a link to any file gives the same read as that file would under the link's name" {
  (name, size, mode) = (each("b.csv", "b.zip"), each(0, 100, 5000), each(0o644, 0))
  is_pipe = each(false, true)
  text = "{header}B,2025-07-01T12:00:00Z,0,320" + "\n".repeat(5000)
  for path in [system.any_path("direct/{name}"), system.any_path("linked/.file")] {
    Fs.write_file("{path.display()}", text.first_bytes(size))
    if is_pipe {
      io.remove(path)
      file_details.make_pipe(path, mode)
    }

    file_details.chmod(path, mode)
  }

  file_details.make_symlink(".file", system.any_path("linked/{name}"))
  limit = each(1000, 1_000_000)
  expect read_with_limit("linked", limit) == read_with_limit("direct", limit)
}

// Returns what a lossy read gives, or the failure's message.
fn read_with_limit(folder: Path, max_file_size: Int) -> Text {
  handle = grants.writable(folder).with_max_file_size(max_file_size)
  found = read_archive_lossy(handle.readable) catch error { return "{error}" }
  "{found}"
}

// Links that lead out, to nothing or to a folder.

test "a link out of the folder fails the read, and isn't followed" {
  put_sounding("granted/a.csv", "A", 1, 0)
  put_sounding("other/b.csv", "B", 1, 0)
  link: (Path, Path) = each(
    ("../other/b.csv", "granted/b.csv"),
    ("/here/other/b.csv", "granted/b.csv"),
    ("../other", "granted/2024"),
  )

  file_details.make_symlink(link.0, link.1)
  expect read_archive(grants.readable("granted")) fails :unreadable(error)
    and error.reason == :denied
}

test "a link that leads to nothing fails the read, even a lossy one" {
  put_sounding("a.csv", "A", 1, 0)
  link: Path = each("2024", "b.csv")
  (target, reason): (Path, system.FsError) =
    each(("gone", :missing), ("a.csv/2024", :not_folder), (link, :invalid))

  file_details.make_symlink(target, link)
  expect read_lossy() fails :unreadable(error)
    and error.path == link.display()
    and error.reason == reason
}

test "a link to nothing in a folder that does exist is still named" {
  file_details.make_symlink("gone", "a.csv")
  expect_both_reads_to_fail(`can't read the archive: "a.csv": no such file or folder`)
}

test "a bad link in a subfolder fails the read, unless its name is hidden" {
  put_sounding("granted/old/a.csv", "A", 1, 0)
  put_sounding("other/b.csv", "B", 1, 0)
  (target, reason): (Path, system.FsError) = each(("../../other", :denied), ("gone", :missing))
  file_details.make_symlink(target, "granted/old/.2024")
  expect read_archive(grants.readable("granted")).keys() == ["A"]

  file_details.make_symlink(target, "granted/old/2024")
  expect read_archive(grants.readable("granted")) fails :unreadable(error)
    and error.path == "old/2024"
    and error.reason == reason
}

test "a link to a folder fails the read, unless its name is hidden" {
  put_sounding("2025/a.csv", "A", 1, 0)
  file_details.make_symlink("2025", "latest")
  expect_both_reads_to_fail("latest is a link to a folder, and links to folders aren't followed")

  io.rename("latest", ".latest")
  file_details.make_symlink("2025/a.csv", "b.csv")
  expect outline(read_strict()) == "A: 0 (k = 1.000)"
}

test "soundings behind hard-linked links aren't left out without a word" {
  for n in 1..=3 {
    put_sounding(".s{n}/.data/a.csv", "A", n, 0)
    io.make_folders(".s{n}/mid")
    io.make_folders(".s{n}/.in")
    file_details.make_symlink(system.any_path(".s{n}/mid"), "copy{n}")
  }

  file_details.make_symlink("../.in", ".s1/mid/next")
  file_details.make_symlink("../.data", ".s1/.in/data")
  for n in 2..=3 {
    file_details.make_hard_link(".s1/mid/next", ".s{n}/mid/next")
    file_details.make_hard_link(".s1/.in/data", ".s{n}/.in/data")
  }

  expect_both_reads_to_fail("copy1 is a link to a folder, and links to folders aren't followed")
}

test "a link to a folder that can't be listed fails the search too" {
  Fs.write_file(".store/a.csv", "")
  file_details.make_symlink(".store", "current")
  file_details.chmod(".store", 0)
  expect listed_files() fails io.Error { path: "current", reason: :denied, .. }
}

test "a failing disk never gets a link to a folder passed over" {
  put_sounding("a.csv", "A", 1, 0)
  put_sounding(".store/b.csv", "A", 2, -200)
  file_details.make_symlink(".store", "current")
  simulate(() => {
    expect read_strict() fails :unreadable(_) | :bad_entry(:link_to_folder("current"))
  })
}

test "the granted folder may itself be reached by a link" {
  put_sounding(".store/2025/a.csv", "A", 1, 0)
  file_details.make_symlink("a.csv", ".store/2025/b.csv")
  file_details.make_symlink(".store", "current")
  granted: Path = each("current", "current/2025")
  expect outline(read_archive(grants.readable(granted))) == "A: 0 (k = 1.000)"
}

data Link { at: Spot, to: Place }
type Links = List<Link> where it.size <= 8

// Each folder has one sounding, from a station that's named after it.
test "whatever the links, each sounding in view counts once, or a link to a folder is named" (
  to_folders: Links,
  to_files: Links,
) {
  for place in Place.all { put_sounding("{place.path}/all.csv", place.name, 1, -40) }

  ending = each("", ".csv", ".csv.gz")
  var refusals = List<Text>(), stations = Set.of([Place.top, Place.plain])
  for index, link in to_folders {
    path = link.at.path("folder{index}{ending}")
    file_details.make_symlink(system.any_path("/here/{link.to.path}"), system.any_path(path))
    if link.at.is_in_view() {
      refusals.push("{path} is a link to a folder, and links to folders aren't followed")
    }
  }

  for index, link in to_files {
    file_details.make_symlink(
      system.any_path("/here/{link.to.path}/all.csv"),
      system.any_path(link.at.path("file{index}.csv")),
    )
    if link.at.is_in_view() { stations.add(link.to) }
  }

  found = read_lossy() catch error {
    expect refusals.has("{error}")
    return
  }

  expect refusals.is_empty() and found.skipped.is_empty()
  expect found.archive.map((station, profiles) => (station, profiles.size))
    == stations.map(place => (Text(place.name), 1)).sorted()
}
