// Compares the whole program with a slow model of the spec, through a history of changes.
import server/scenarios { write_file }
import ./helpers { files_in, link }
import ./main
import ./samples { Format, Lines, Reading, Sample, Tick, Zone, table_time }

type Length = Int where 1 <= it <= 3
type Collar = c1 | c2
type Animal = luna | rex
type FileName = a | b

data Row { collar: Collar, animal: Animal, fitted: Tick, ticks: Length?, zone: Zone }

type Step =
  | add_row(Row)
  | correct_row(position: u8, Row)
  | delete_row(position: u8)
  | receive(Collar, FileName, Format, Lines, lacks_last_newline: Bool)
  | delete_from_trees(position: u8)

type Steps = List<Step> where it.size <= 12

data World { rows: List<Row> = [], files: Map<(Collar, FileName), Sample> = Map() }

fn Row.is_worn_at(self, instant: Int) -> Bool {
  3 * @fitted <= instant < 3 * (@fitted + (@ticks else 99))
}

fn World.wearers(self, collar: Collar, instant: Int) -> List<Row> {
  @rows.filter(row => row.collar == collar and row.is_worn_at(instant))
}

fn World.has_clash(self) -> Bool {
  @rows.any(row => @wearers(row.collar, 3 * row.fitted).size > 1)
}

fn World.folder_at(self, collar: Collar, instant: Int) -> Text {
  [row] = @wearers(collar, instant) else return "unworn/{collar.name}"
  number = @rows.count(other => {
    other.collar == collar and other.animal == row.animal and other.fitted <= row.fitted
  })

  "animals/{row.animal.name}/{collar.name}/period-{number}"
}

// Returns the text that each folder gets of one original.
fn World.pieces(self, collar: Collar, sample: Sample) -> Map<Text, Text> {
  undated = "undated/{collar.name}"
  if sample.format is :no_times { return Map.of_pairs([(undated, sample.text())]) }

  var pieces = Map<Text, Text>(), header = sample.header_text(), folder: Text? = none
  for at, line in sample.lines {
    match line {
      :reading(reading) => folder = @folder_at(collar, reading.instant())
      :date_only | :cut_off => folder = undated
      :blank | :header_again => {}
    }

    text = sample.line_text(at)
    if folder is some(name) {
      pieces.get_or_insert(name, header).add(text)
    } else {
      header.add(text)
    }
  }

  pieces
}

fn World.tree(self) -> Map<Text, Text> {
  var tree = Map<Text, Text>()
  for (collar, file), sample in @files {
    pieces = @pieces(collar, sample)
    for folder, text in pieces {
      tree["{folder}/{file.name}"] = if pieces.size == 1 {
        link("{collar.name}/{file.name}")
      } else {
        text
      }
    }
  }

  tree
}

fn World.apply(edit self, step: Step, tree: Map<Text, Text>) {
  match step {
    :add_row(row) => @rows.push(row)
    :correct_row(position, row) => if @rows.size > 0 { @rows[position % @rows.size] = row }
    :delete_row(position) => if @rows.size > 0 { _ = @rows.remove(position % @rows.size) }
    :receive(collar, file, format, lines, lacks_last_newline) => {
      edit sample = @files.get_or_insert((collar, file), Sample { format })
      if lines.size > 0 {
        sample = Sample { ..sample, lines: sample.lines + lines, lacks_last_newline }
      }

      write_file("collars/{collar.name}/{file.name}", sample.text())
    }
    :delete_from_trees(position) => if tree.size > 0 {
      out: Path = "out"
      names = tree.keys()[position % tree.size]
      helpers.remove(out.inside(names) else panic("it's a relative path"))
    }
  }
}

fn Row.line(self) -> Text {
  removed = if @ticks is some(ticks) { table_time(@fitted + ticks, @zone) } else { "" }
  "{@collar.name},{@animal.name},{table_time(@fitted, @zone)},{removed}"
}

test "after any history, the trees match a simple model" (steps: Steps) with scenarios {
  set_time_limit(120s)
  scenarios.run(main.main, autostart: false, () => {
    var world = World {}
    every_tick: Lines = List.filled_by(7, at => :reading(Reading { tick: at + 1 }))
    world.apply(:receive(:c1, :a, :plain, every_tick, false), Map())
    for step in steps {
      world.apply(step, files_in("out"))
      write_file(
        "fittings.csv",
        "collar,animal,fitted,removed\n" + world.rows.map(Row.line).join("\n"),
      )
      scenarios.wait(3s)

      before = files_in("out")
      result = helpers.refile()
      if world.has_clash() {
        expect result.exit_code == 2 and files_in("out") == before
        while world.has_clash() { _ = world.rows.pop() }  // So that later steps have an effect.
        continue
      }

      expected = world.tree()
      expect result.exit_code == Int(expected.any((path, _) => path.starts_with("undated/")))
      expect files_in("out") == expected

      // Only the files that had to change were made or removed.
      made = expected.count((path, contents) => before.get(path) != contents)
      removed = before.count((path, _) => not expected.has(path))
      expect result.stdout.contains(": {made} made, {removed} removed")
    }
  })
}
