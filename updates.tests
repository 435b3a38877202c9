import file_details
import system { At, FakeDisk }
import tasks

with Fs, Disk, FileInfo, FileControl = FakeDisk.new()

// Each is one step, after which the archive is whole.
type Change =
  | write(Text, Text)
  | replace(Text, Text)
  | link(Text, Text)
  | move(Text, Text)
  | remove(Text)

fn path(name: Str) -> Path { system.any_path(name) }

fn Change.make(self) {
  _ = tasks.sleep(10ms)  // The disk's clock moves on.
  match self {
    :write(name, text) => {
      file = io.open_to_write(path(name))
      file.resize(text.size)
      file.write_at(0, text)
    }
    :replace(name, text) => io.save(path(name), text)
    :link(name, target) => {
      file_details.make_symlink(path(target), ".new")
      io.rename(".new", path(name))
    }
    :move(from, to) => io.rename(path(from), path(to))
    :remove(name) => io.remove(path(name))
  }
}

// The updater gets a turn before and after the reader lists a folder or reads a file. It lets
// `delay` of them go by, and then makes the change.
data Step { delay: Size, change: Change }

// `outcomes` has what an undisturbed read gave after each step.
type Updater { steps: List<Step>, outcomes: List<Text> = [] }

fn Updater.take_turn(edit self) {
  while @steps.first() is some(step) and step.delay == 0 {
    @steps.remove(0).change.make() catch error { panic("the update failed: {error}") }
    @outcomes.push(outcome_of(is_strict: false))
  }

  if edit @steps.first() is some(step) { step.delay -= 1 }
}

Updater is Fs {
  fn read(edit self, at: At, max_bytes: Int) -> Fs.read {
    @take_turn()
    answer = Fs.read(at, max_bytes)
    @take_turn()
    answer
  }

  fn list_with_stat(edit self, at: At) -> Fs.list_with_stat {
    @take_turn()
    answer = Fs.list_with_stat(at)
    @take_turn()
    answer
  }

  forward begin, write, list, stat_path, prefetch, mkdir, mkdir_above, rename, remove
}

// Returns each station's report on winter, or the failure's message.
fn outcome_of(is_strict: Bool) -> Text {
  folder = grants.readable("granted")
  archive: Archive = {
    if is_strict { read_archive(folder) } else { read_archive_lossy(folder).archive }
  } catch error {
    return "{error}"
  }

  archive.map((name, profiles) => "{name} {summarize(profiles, :dec_to_feb)}\n").join("")
}

fn outcome_during(take steps: List<Step>) -> Text {
  is_strict = each(true, false)
  with Fs = Updater { steps } { outcome_of(is_strict) }
}

const changed = "the archive changed during the read, so read it again"

// Each sounding is a date and a gradient.
fn csv_of(station: Str, soundings: [(Str, Int)]) -> Text {
  rows = soundings.map(((date, gradient)) => rows_of(station, levels_with(gradient), date))
  "{header}{rows.join("")}"
}

const history = csv_of("B", [("1975-07-01", -40)])
const last_year = csv_of("A", [("2024-01-01", 60), ("2024-01-02", -160)])
const this_year = csv_of("A", [("2025-01-01", -40)])
const both_years = csv_of("A", [("2024-01-01", 60), ("2024-01-02", -160), ("2025-01-01", -40)])

const whole_report = "A Dec-Feb: 2 used, 1 left out as ducting; "
  + "k at 99.9% 0.723, 99% 0.723, 90% 0.723, 50% 1.341, 10% 1.341\n"
  + "B Dec-Feb: 0 used, 0 left out as ducting; no k\n"

fn put_both_years(folder: Str) {
  Fs.write_file("{folder}/1975-2023.csv", history)
  Fs.write_file("{folder}/current.csv", both_years)
}

fn any_delay() -> Size { each(0..16) }

test "rolling a year over during a read loses no sounding" {
  put_both_years("granted")
  outcome = outcome_during([
    Step { delay: any_delay(), change: :replace("granted/2024.csv", last_year) },
    Step { delay: each(0, 1), change: :replace("granted/current.csv", this_year) },
  ])
  expect outcome == whole_report or outcome == changed
}

test "switching the granted link between two copies during a read loses no sounding" {
  put_both_years("before")
  Fs.write_file("after/1975-2023.csv", history)
  Fs.write_file("after/2024.csv", last_year)
  Fs.write_file("after/current.csv", this_year)
  file_details.make_symlink("before", "granted")
  outcome = outcome_during([Step { delay: any_delay(), change: :link("granted", "after") }])
  expect outcome == whole_report or outcome == changed
}

test "writing a hidden file and a log during a read doesn't fail it" {
  put_both_years("granted")
  outcome = outcome_during([
    Step { delay: any_delay(), change: :write("granted/.2024.tmp", last_year) },
    Step { delay: each(0, 1), change: :write("granted/log.txt", "done") },
  ])
  expect outcome == whole_report
}

// Each file has a station of its own.
table File | path: Str {
  early    | "a/early.csv"
  top      | "top.csv"
  linked   | ".store/linked"
  late     | "z/late.csv"
}

fn File.version(self, number: Int) -> Text { csv_of("{self}", [("2025-01-01", -number)]) }

fn put_copy(folder: Str, version: Int) {
  for file in File.all { Fs.write_file("{folder}/{file.path}", file.version(version)) }
  Fs.write_file("{folder}/z/2024.csv", last_year)
  Fs.write_file("{folder}/notes.txt", "")
  file_details.make_symlink(".store/linked", path("{folder}/linked.csv"))
  file_details.make_symlink("notes.txt", path("{folder}/latest"))
}

fn put_granted_copy() {
  put_copy("first", 0)
  file_details.make_symlink("first", "granted")
}

// These change only what a read passes over.
type Chore = write_hidden | write_log | replace_notes | switch_link | remove_link

fn Chore.change(self) -> Change {
  match self {
    :write_hidden => :write("granted/a/.2024.csv", last_year)
    :write_log => :write("granted/log.txt", "done")
    :replace_notes => :replace("granted/notes.txt", "calm")
    :switch_link => :link("granted/latest", "top.csv")
    :remove_link => :remove("granted/latest")
  }
}

type Action =
  | write(File)
  | cut_short(File)
  | replace(File)
  | remove(File)
  | move_year
  | switch_copy
  | chore(Chore)

type Delay = Size where it <= 12
type Actions = List<(Delay, Action)> where it.size <= 5

test "a read gives the archive as it stood at one moment, or says that it changed" (
  actions: Actions,
) {
  put_granted_copy()
  var steps = List<Step>(), year_in = "z", other_folder = "a"
  for index, (delay, action) in actions {
    version = index + 1
    change: Change = match action {
      :write(file) => :write("granted/{file.path}", file.version(version))
      :cut_short(file) => :write("granted/{file.path}", "station,".repeat(version))
      :replace(file) => :replace("granted/{file.path}", file.version(version))
      :remove(file) => :remove("granted/{file.path}")
      :move_year => {
        swap(edit year_in, edit other_folder)
        :move("granted/{other_folder}/2024.csv", "granted/{year_in}/2024.csv")
      }
      :switch_copy => {
        put_copy("copy{version}", version)
        year_in = "z"
        other_folder = "a"
        :link("granted", "copy{version}")
      }
      :chore(chore) => chore.change()
    }

    steps.push(Step { delay, change })
  }

  var updater = Updater { steps, outcomes: [outcome_of(is_strict: false)] }
  outcome = with Fs = edit updater { outcome_of(is_strict: false) }
  expect updater.outcomes.has(outcome) or outcome == changed
}

type Chores = List<(Delay, Chore)> where it.size <= 5

test "no change to what's passed over makes any difference to a read" (chores: Chores) {
  put_granted_copy()
  undisturbed = outcome_of(is_strict: true)
  expect outcome_during(chores.map(((delay, chore)) => Step { delay, change: chore.change() }))
    == undisturbed
}

test "if two links lose their files during a read, the one that went first is named" {
  put_granted_copy()
  outcome = outcome_during([
    Step { delay: 1, change: :link("granted/latest", "top.csv") },
    Step { delay: 0, change: :remove("granted/top.csv") },
    Step { delay: 0, change: :remove("granted/.store/linked") },
  ])
  expect outcome == `can't read the archive: "latest": no such file or folder`
}

// A listing takes a/ before z/, so it misses a file that goes from z/ to a/ in between.
test "a file that keeps moving between two folders isn't missed" {
  put_granted_copy()
  undisturbed = outcome_of(is_strict: true)
  (first, away, back) = (each(0..6), each(1..=2), each(1..=20))
  var steps = List<Step>()
  for round in 0..3 {
    delay = if round == 0 { first } else { back }
    steps.push(Step { delay, change: :move("granted/z/2024.csv", "granted/a/2024.csv") })
    steps.push(Step { delay: away, change: :move("granted/a/2024.csv", "granted/z/2024.csv") })
  }

  outcome = with Fs = Updater { steps } { outcome_of(is_strict: true) }
  expect outcome == undisturbed or outcome == changed
}
