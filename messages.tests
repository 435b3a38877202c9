import system { FakeDisk }

with Fs, Disk, FileInfo, FileControl = FakeDisk.new()

test "a station's name is escaped in a message, and stays as it is in the data" {
  (station, shown) = each(("A\u{1b}[2JB", `A\x1b[2JB`), ("Ørland", "Ørland"), (`A\B`, `A\B`))
  put("a.csv", rows_of(station, [(10, 320), (500, 300)]))
  message = "the sounding from {shown} at 2025-01-01T00:00:00.000Z has no gradient: "
    + "it doesn't reach a kilometer above its lowest level"

  expect read_strict() fails ArchiveError(error) and "{error}" == message

  lossy = read_lossy()
  expect lossy.skipped.map(bad => "{bad}") == [message]
  expect lossy.skipped[0].station == station and lossy.archive.keys() == [station]
}

const garbled: Text = "A\u{1b}[2J\nB"
const escaped = `A\x1b[2J\x0aB`

test "a file's name is escaped in a message" {
  (ending, reason) = each(
    (".csv", ", line 1: there's no column called station"),
    (".csv.gz", " is compressed, so replace it with the unpacked file"),
  )

  Fs.write_file("{garbled}{ending}", "")
  expect_both_reads_to_fail("{escaped}{ending}{reason}")
}

test "a name in the list of old names is escaped in a message" {
  start = "can't use the list of old names: {escaped}"
  expect_both_reads_to_fail("{start} is both an old name and a current one", [(garbled, garbled)])
  expect_both_reads_to_fail("{start} has two different current names", [
    (garbled, "X"),
    (garbled, "Y"),
  ])
}

// Any case that's added to `ArchiveError`, or to a type inside it, is drawn too.
test "every message is one line that's safe to print" (error: ArchiveError) {
  expect not "{error}".chars.any(char => char.is_unsafe_to_print())
}

test "a control character is shown as it is in the name of an unreadable file" (drawn: Char) {
  char = each(drawn, '\u{0}', '\t', '\r', '\u{7f}', '\u{9b}', '\u{2028}', '\u{202e}')
  name = each("a{char}", system.decode_file_name([0x61, 0xe9]))
  unreadable = "{io.Error { path: name, reason: :missing }}"
  shown = if name.chars.any(c => c.is_unsafe_to_print()) {
    unreadable.split('"').list()[1]
  } else {
    name
  }

  expect "{BadEntry.link_to_folder(name)}"
    == "{shown} is a link to a folder, and links to folders aren't followed"
}

test "every character that's unsafe to print gets the escape that an io.Error gives it" {
  for code in 0..=0x10_ffff {
    char = Char.of(u32(code)) else continue
    if not char.is_unsafe_to_print() { continue }
    expect "\"{printable("{char}")}\": no such file or folder"
      == "{io.Error { path: "{char}", reason: :missing }}"
  }
}
