// Compares the whole program with a slow model of the spec, through a history of changes.
import system
import server/scenarios { CommandResult, write_file }
import ./fittings
import ./helpers { files_in, identities_in, trees_in }
import ./main
import ./samples { Format, Lines, Reading, Sample, Tick, Zone, table_time }
import ./track_model { Fix }

type Length = Int where 1 <= it <= 3
type Collar = c1 | c2
type Animal = luna | rex
type FileName = a | b

// A row's cell for `recovery_hours`. The longest outlasts every reading.
table Hours | cell: Str | ticks: Int {
  empty     | ""        | 0
  zero      | "0"       | 0
  half_day  | "12"      | 1
  day       | " 024 "   | 2
  longest   | "9999"    | 833
}

data Row {
  collar: Collar,
  animal: Animal,
  fitted: Tick,
  ticks: Length?,
  zone: Zone,
  hours: Hours = :empty,
}

type Step =
  | add_row(Row)
  | correct_row(position: u8, Row)
  | correct_hours(position: u8, Hours)
  | shift_fitting(position: u8, Tick)
  | delete_row(position: u8)
  | receive(Collar, FileName, Format, Lines, lacks_last_newline: Bool)
  | rewrite(position: u8, Format, Lines)
  | delete_line(position: u8, line: u8)
  | lose(position: u8)
  | move_originals
  | delete_from_trees(position: u8)
  | overwrite_in_trees(position: u8, Foreign)
  | add_to_trees(position: u8, Foreign)
  | lose_index

// Something that a person puts in the trees.
table Foreign | held: Str {
  note        | "my note\n"
  link        | "-> /backup/c1/a"
}

// The program runs after each round, which has one step or two.
type Rounds = List<(Step, Step?)> where it.size <= 12

data World {
  rows: List<Row> = [],
  files: Map<(Collar, FileName), Sample> = Map(),
  moves: Int = 0,
  // The `folders_over` each original at the last run, unless it's been disturbed since.
  remembered: Map<(Collar, FileName), List<Text>> = Map(),
  // The `recoveries_over` each original at the last run that kept tracks.
  remembered_recoveries: Map<(Collar, FileName), List<Bool>> = Map(),
  // The folders of originals that the program has seen since its index was last lost.
  known_roots: List<Text> = [],
  has_tracks: Bool = false,
  // What each track was made from, by its path.
  made_from: Map<Text, List<Fix>> = Map(),
  // Each animal's `shares` at the last run, unless its track has been disturbed since.
  remembered_shares: Map<Animal, Shares> = Map(),
}

// The header and the lines that each original gives an animal, whether they may trail, and which
// are in a recovery.
type Shares = Map<(Collar, FileName), (Text, Bool, List<Bool>)>

fn World.root(self) -> Text { "collars-{@moves}" }

fn Row.is_worn_at(self, instant: Int) -> Bool {
  3 * @fitted <= instant < 3 * (@fitted + (@ticks else 99))
}

fn World.wearers(self, collar: Collar, instant: Int) -> List<Row> {
  @rows.filter(row => row.collar == collar and row.is_worn_at(instant))
}

fn World.is_in_recovery(self, collar: Collar, instant: Int) -> Bool {
  @wearers(collar, instant).any(row => instant < 3 * (row.fitted + row.hours.ticks))
}

fn World.has_clash(self) -> Bool {
  @rows.any(row => @wearers(row.collar, 3 * row.fitted).size > 1)
}

fn World.folder_at(self, collar: Collar, instant: Int) -> Text {
  [row] = @wearers(collar, instant) else return "unworn/{collar.name}"
  number = @rows.count(other => {
    other.collar == collar and other.animal == row.animal and other.fitted <= row.fitted
  })

  "animals/{row.animal.name}/{collar.name}/period-{number}"
}

// Returns the text that each folder gets of one original.
fn World.pieces(self, collar: Collar, sample: Sample) -> Map<Text, Text> {
  undated = "undated/{collar.name}"
  if sample.format is :no_times { return Map.of_pairs([(undated, sample.text())]) }

  var pieces = Map<Text, Text>(), header = sample.header_text(), folder: Text? = none
  for at, line in sample.lines {
    if sample.dated_reading(at) is some(reading) {
      folder = @folder_at(collar, reading.instant())
    } else if line is not (:blank | :header_again) {
      folder = undated
    }

    text = sample.line_text(at)
    if folder is some(name) {
      pieces.get_or_insert(name, header).add(text)
    } else {
      header.add(text)
    }
  }

  pieces
}

// Returns the lines that have a time, and that `animal` gets if there is one.
fn World.fixes(self, animal: Animal?) -> List<((Collar, FileName), Int, Fix)> {
  @files.keys().sorted_by(((collar, file)) => (collar.name, file.name)).flat_map(original => {
    sample = @files[original]
    List.filled_by(sample.lines.size, at => at).filter_map(at => {
      var fix = try track_model.fix_at(original.0.name, sample, at)
      fix.is_in_recovery = @is_in_recovery(original.0, fix.instant)
      wearer = @wearers(original.0, fix.instant).first()?.animal
      if animal is none or animal == wearer { (original, at, fix) } else { none }
    })
  })
}

fn World.shares(self, animal: Animal) -> Shares {
  var shares = Shares()
  for (original, at, fix) in @fixes(animal) {
    sample = @files[original]
    edit share = shares.get_or_insert(original, (sample.header_text(), sample.may_trail(), []))
    share.0.add(sample.line_text(at))
    share.2.push(fix.is_in_recovery)
  }

  shares
}

fn track_path(animal: Animal) -> Text { "tracks/{animal.name}.csv" }

fn World.track_fixes(self, animal: Animal) -> List<Fix> { @fixes(animal).map(found => found.2) }

fn World.tree(self) -> Map<Text, Text> {
  var tree = Map<Text, Text>()
  for animal in Animal.all {
    if @has_tracks and not @fixes(animal).is_empty() {
      tree[track_path(animal)] = track_model.track_text(animal.name, @track_fixes(animal))
    }
  }

  for (collar, file), sample in @files {
    pieces = @pieces(collar, sample)
    for folder, text in pieces {
      tree["{folder}/{file.name}"] = if pieces.size == 1 {
        "-> /here/{@root()}/{collar.name}/{file.name}"
      } else {
        text
      }
    }
  }

  tree
}

// Returns each instant from an original's earliest reading to its latest.
fn instants_over(sample: Sample) -> List<Int> {
  readings = List.filled_by(sample.lines.size, at => sample.dated_reading(at))
  instants = readings.filter_map(reading => reading?.instant())
  (some(first), some(last)) = (instants.min(), instants.max()) else return []
  if sample.format is :no_times { return [] }
  List.filled_by(last - first + 1, at => first + at)
}

fn World.folders_over(self, collar: Collar, sample: Sample) -> List<Text> {
  instants_over(sample).map(instant => @folder_at(collar, instant))
}

fn World.recoveries_over(self, collar: Collar, sample: Sample) -> List<Bool> {
  instants_over(sample).map(instant => @is_in_recovery(collar, instant))
}

fn original_at(path: Str) -> (Collar, FileName)? {
  collar = if path.contains("/c1/") { Collar.c1 } else { Collar.c2 }
  (collar, try FileName.from_name(try path.cut_last('/').1))
}

// Whether an outdated file in the trees could be made again.
fn World.accounts_for(self, path: Str, held: Str) -> Bool {
  if @made_from.get(path) is some(fixes) {
    return track_model.are_held(fixes, @fixes(none).map(found => found.2))
  }

  (collar, file) = original_at(path) else return false
  if held.starts_with("-> ") {
    return @known_roots.any(root => held == "-> /here/{root}/{collar.name}/{file.name}")
  }

  sample = @files.get((collar, file)) else return false
  var rest = "\n{sample.text()}\n"
  for line in held.split('\n').list().filter(line => not line.is_empty()) {
    is_unfinished = held.ends_with(line) and not held.ends_with("\n")
    rest = "\n"
      + (rest.cut_text(if is_unfinished { "\n{line}" } else { "\n{line}\n" }).1 else return false)
  }

  true
}

fn here(path: Str) -> Path {
  top: Path = "."
  top.inside(path) else panic("it's a relative path")
}

fn World.write(edit self, collar: Collar, file: FileName, take sample: Sample) {
  write_file("{@root()}/{collar.name}/{file.name}", sample.text())
  @files[(collar, file)] = sample
  _ = @remembered.swap_remove((collar, file))
}

// Removes one of the files in the trees, and returns its path.
fn World.take_from_trees(edit self, position: u8) -> Text? {
  path = try pick(trees_in(files_in("out")).keys(), position)
  helpers.remove(here("out/{path}"))
  if original_at(path) is some(original) { _ = @remembered.swap_remove(original) }
  _ = @made_from.swap_remove(path)
  @remembered_shares.retain((animal, _) => track_path(animal) != path)
  path
}

fn pick<T: Copy>(items: [T], position: u8) -> T? {
  if items.is_empty() { none } else { items[position % items.size] }
}

fn put(path: Str, foreign: Foreign) {
  match foreign {
    :note => write_file("out/{path}", foreign.held)
    :link => helpers.make_link(here("out/{path}"), foreign.held.trim_prefix("-> "))
  }
}

fn World.apply(edit self, step: Step) {
  match step {
    :add_row(row) => @rows.push(row)
    :correct_row(position, row) => if @rows.size > 0 { @rows[position % @rows.size] = row }
    :correct_hours(position, hours) => if @rows.size > 0 {
      @rows[position % @rows.size].hours = hours
    }
    :shift_fitting(position, tick) => if @rows.size > 0 {
      @rows[position % @rows.size].fitted = tick
    }
    :delete_row(position) => if @rows.size > 0 { _ = @rows.remove(position % @rows.size) }
    :receive(collar, file, format, lines, lacks_last_newline) => {
      var sample = copy @files.get((collar, file)) else Sample { format }
      sample.lines += lines
      if lines.size > 0 { sample.lacks_last_newline = lacks_last_newline }
      @write(collar, file, sample)
    }
    :rewrite(position, format, lines) => if pick(@files.keys(), position) is some((collar, file)) {
      @write(collar, file, Sample { format, lines })
    }
    :delete_line(position, line) => if pick(@files.keys(), position) is some((collar, file)) {
      var sample = copy @files[(collar, file)]
      if sample.lines.size > 0 { _ = sample.lines.remove(line % sample.lines.size) }
      @write(collar, file, sample)
    }
    :lose(position) => if pick(@files.keys(), position) is some((collar, file)) {
      helpers.remove(here("{@root()}/{collar.name}/{file.name}"))
      _ = @files.swap_remove((collar, file))
    }
    :move_originals => {
      from = @root()
      @moves += 1
      helpers.rename(here(from), here(@root()))
      @remembered_shares.clear()
      @remembered.clear()
    }
    :delete_from_trees(position) => _ = @take_from_trees(position)
    :overwrite_in_trees(position, foreign) => if @take_from_trees(position) is some(path) {
      put(path, foreign)
    }
    :add_to_trees(position, foreign) => if pick(trees_in(files_in("out")).keys(), position)
        is some(path) {
      helpers.remove(here("out/{path}-mine"))
      put("{path}-mine", foreign)
    }
    :lose_index => {
      helpers.remove("out/.refile/index")
      @remembered.clear()
      @known_roots.clear()
      @remembered_shares.clear()
    }
  }
}

fn Row.line(self) -> Text {
  removed = if @ticks is some(ticks) { table_time(@fitted + ticks, @zone) } else { "" }
  "{@collar.name},{@animal.name},{table_time(@fitted, @zone)},{removed},{@hours.cell}"
}

fn World.table_text(self) -> Text {
  "collar,animal,fitted,removed,recovery_hours\n" + @rows.map(Row.line).join("\n")
}

// What the program did, with the files that were in OUT beforehand and their `identities_in`.
data Run { result: CommandResult, before: Map<Text, Text>, identities: Map<Text, Text> }

// What it should have done. `files` are all those in OUT, and `tree` leaves out any set aside.
data Expected {
  tree: Map<Text, Text>,
  files: Map<Text, Text>,
  set_aside: Int = 0,
  removed: Int = 0,
  missing_warnings: List<Text> = [],
}

// Runs the program, and compares all that it did with the model.
fn World.check_run(edit self) {
  run = @run()
  if @has_clash() {
    run.check_refused()
    while @has_clash() { _ = @rows.pop() }  // So that later steps have an effect.
    return
  }

  @known_roots.push(@root())
  expected = @expected_after(run.before)
  run.check_files(expected)
  run.check_warnings(expected)
  run.check_exit_code(expected)

  must_read = @note_originals()
  run.check_counts(expected, must_read, originals: @files.size)
}

// This also checks that the originals are left as they were.
fn World.run(self) -> Run {
  write_file("fittings.csv", @table_text())
  scenarios.wait(3s)

  before = files_in("out")
  identities = identities_in("out")
  originals = identities_in(here(@root()))
  option = if @has_tracks and @made_from.is_empty() { " --tracks" } else { "" }
  result = scenarios.run_command("fittings.csv {@root()} out{option}")
  expect identities_in(here(@root())) == originals
  Run { result, before, identities }
}

// What was set aside before stays, and is joined by each outdated file that can't be made again.
fn World.expected_after(self, before: Map<Text, Text>) -> Expected {
  tree = @tree()
  var expected = Expected { tree, files: tree }, number = 1
  while before.any((path, _) => path.starts_with("set-aside/{number}/")) { number += 1 }
  for path, held in before {
    if path.starts_with("set-aside/") {
      expected.files[path] = held
    } else if tree.get(path) != held and not @accounts_for(path, held) {
      expected.files["set-aside/{number}/{path}"] = held
      expected.set_aside += 1
    } else if not tree.has(path) {
      expected.removed += 1
      if original_at(path) is some((collar, file)) and not @files.has((collar, file)) {
        expected.missing_warnings.push_unique("refile: missing original {collar.name}/{file.name}")
      }
    }
  }

  expected
}

fn Run.check_refused(self) {
  expect @result.exit_code == 2
  expect files_in("out") == @before and identities_in("out") == @identities
}

fn Run.check_files(self, expected: Expected) {
  expect files_in("out") == expected.files
  expect not helpers.has_empty_folder("out")

  // A file that was already right is still the very same file.
  for path, identity in identities_in("out") {
    if @before.get(path) == expected.files.get(path) { expect @identities.get(path) == identity }
  }
}

fn Run.check_warnings(self, expected: Expected) {
  expect @result.stderr.lines().filter(line => line.contains("missing")).join("\n")
    == expected.missing_warnings.join("\n")
}

fn Run.check_exit_code(self, expected: Expected) {
  has_undated = expected.tree.any((path, _) => path.starts_with("undated/"))
  expect @result.exit_code
    == Int(expected.set_aside + expected.missing_warnings.size > 0 or has_undated)
}

// `must_read` is how many of the `originals` had to be read.
fn Run.check_counts(self, expected: Expected, must_read: Int, originals: Int) {
  summary = @result.stdout.lines().last() else ""

  // Before a track is set aside, its values are looked for in more originals.
  var read = must_read
  if @result.stderr.contains("/tracks/") {
    while read < originals and not summary.starts_with("read {read} ") { read += 1 }
  }

  made = expected.tree.count((path, held) => @before.get(path) != held)
  expect summary
    == "read {read} of {originals} originals: "
      + "{made} made, {expected.removed} removed, {expected.tree.size - made} unchanged"
}

// Remembers what this run has learned of the originals, and returns how many it had to read.
fn World.note_originals(edit self) -> Int {
  remembered = Map.of_pairs(
    @files.map(((collar, file), sample) => ((collar, file), @folders_over(collar, sample)))
  )
  var read = Set.of(remembered.keys().filter(key => @remembered.get(key) != remembered[key]))
  if @has_tracks { @note_tracks(edit read) }
  @remembered = remembered
  read.size
}

// Remembers this run's tracks, and adds the originals that had to be read for them.
fn World.note_tracks(edit self, edit read: Set<(Collar, FileName)>) {
  @made_from.clear()
  recoveries = Map.of_pairs(
    @files.map(((collar, file), sample) => ((collar, file), @recoveries_over(collar, sample)))
  )
  for animal in Animal.all {
    shares = @shares(animal)
    read.extend(shares.keys().filter(key => @remembered_recoveries.get(key) != recoveries[key]))
    if @remembered_shares.get(animal) != shares { read.extend(shares.keys()) }
    if not shares.is_empty() { @made_from[track_path(animal)] = @track_fixes(animal) }
    @remembered_shares[animal] = shares
  }

  @remembered_recoveries = recoveries
}

test "after any history, the trees match a simple model" (first_rows: (Row?, Row?), rounds: Rounds)
    with scenarios {
  set_time_limit(120s)
  check_history(first_rows, rounds, tracks_from: none)
}

// The first row makes sure that there's a track to begin with.
test "after any history, the tracks match it too" (row: Row?, rounds: Rounds, start: Length)
    with scenarios {
  set_time_limit(120s)
  worn = Row { collar: :c1, animal: :luna, fitted: 2, ticks: 3, zone: :utc }
  check_history((worn, row), rounds, tracks_from: start - 1)
}

type Corrections = List<(u8, Hours, Tick?)> where it.size <= 8

// Few of the steps above touch a recovery that has readings, so here they all do.
test "after any history of hours and fittings, the tracks match it too" (
  corrections: Corrections,
  lines: Lines,
) with scenarios {
  set_time_limit(120s)
  var rounds: List<(Step, Step?)> = [(:receive(:c2, :a, :plain, lines, false), none)]
  for (position, hours, tick) in corrections {
    rounds.push((:correct_hours(position, hours), tick.map(to => Step.shift_fitting(position, to))))
  }

  first = Row { collar: :c1, animal: :luna, fitted: 2, ticks: 3, zone: :utc, hours: :half_day }
  second = Row { collar: :c2, animal: :luna, fitted: 1, ticks: none, zone: :utc, hours: :day }
  check_history((first, second), rounds, tracks_from: 0)
}

// Tracks are kept from the run with the number `tracks_from` on.
fn check_history(first_rows: (Row?, Row?), rounds: Rounds, tracks_from: Int?) {
  scenarios.run(main.main, autostart: false, () => {
    var world = World { rows: [first_rows.0, first_rows.1].filter_map(row => row) }
    world.write(:c1, :a, Sample {
      lines: List.filled_by(7, at => :reading(Reading { tick: at + 1 })),
    })

    world.has_tracks = tracks_from == 0
    world.check_run()
    for done, (first, second) in rounds {
      if tracks_from == done + 1 { world.has_tracks = true }
      world.apply(first)
      if second is some(step) { world.apply(step) }
      world.check_run()
    }
  })
}

test "any originals make the model's track" (files: (Sample, Sample, Sample), hours: [Hours; 4])
    with scenarios {
  set_time_limit(120s)
  scenarios.run(main.main, autostart: false, () => {
    var world = World {
      has_tracks: true,
      rows: [
        Row { collar: :c1, animal: :luna, fitted: 2, ticks: 2, zone: :utc },
        Row { collar: :c1, animal: :rex, fitted: 4, ticks: 1, zone: :utc },
        Row { collar: :c1, animal: :luna, fitted: 5, ticks: 2, zone: :utc },
        Row { collar: :c2, animal: :luna, fitted: 1, ticks: none, zone: :utc },
      ],
    }

    for at, edit row in world.rows { row.hours = hours[at] }

    // Repeats of the first file's lines make sure that there's something to join.
    world.write(:c1, :a, files.0)
    world.write(:c1, :b, Sample {
      ..files.1,
      lines: files.1.lines.first_items(4) + files.0.lines.first_items(4),
    })

    world.write(:c2, :a, files.2)
    world.check_run()
  })
}

// A history only has room for a few files, so this tries many more orders of lines.
test "any one original is divided as in the model" (format: Format, lines: Lines)
    with Fs, Disk, FileInfo, FileControl = system.FakeDisk.new() {
  world = World {
    rows: [
      Row { collar: :c1, animal: :luna, fitted: 2, ticks: 2, zone: :utc },
      Row { collar: :c1, animal: :rex, fitted: 4, ticks: 3, zone: :utc },
    ],
  }

  schedules = fittings.parse(world.table_text())
  sample = Sample { format, lines }
  text = sample.text()
  io.save("a", text)
  division = survey.of_file(io.open("a"), "timestamp", schedules["c1"]).division

  pieces = Map.of(division.places(), place => {
    path = layout.path_of(Original { collar: "c1", name: "a" }, place)
    runs = division.runs_for(place).map(run => copy text[run.start..run.end])
    (layout.parent_of(path), text[..division.header_size] + runs.join(""))
  })

  expect pieces == world.pieces(:c1, sample)
}
