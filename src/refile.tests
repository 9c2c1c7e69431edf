// Compares the whole program with a slow model of the spec, through a history of changes.
import server/scenarios { write_file }
import ./helpers { files_in, link, readings }
import ./main

// With so few values, handovers, clashes and readings on a boundary are all common.
type Day = Int where 1 <= it <= 7
type Length = Int where 1 <= it <= 3
type Collar = c1 | c2
type Animal = luna | rex
type FileName = a | b

data Row { collar: Collar, animal: Animal, fitted: Day, days: Length? }

type Step =
  | add_row(Row)
  | correct_row(position: u8, Row)
  | delete_row(position: u8)
  | receive(Collar, FileName, List<Day>)
  | delete_from_trees(position: u8)

type Steps = List<Step> where it.size <= 12

data World { rows: List<Row> = [], files: Map<(Collar, FileName), List<Int>> = Map() }

fn Row.is_worn_on(self, day: Int) -> Bool { @fitted <= day < @fitted + (@days else 99) }

fn World.wearers(self, collar: Collar, day: Int) -> List<Row> {
  @rows.filter(row => row.collar == collar and row.is_worn_on(day))
}

fn World.has_clash(self) -> Bool { @rows.any(row => @wearers(row.collar, row.fitted).size > 1) }

fn World.folder_for(self, collar: Collar, day: Int) -> Text {
  [row] = @wearers(collar, day) else return "unworn/{collar.name}"
  number = @rows.count(other => {
    other.collar == collar and other.animal == row.animal and other.fitted <= row.fitted
  })

  "animals/{row.animal.name}/{collar.name}/period-{number}"
}

fn World.tree(self) -> Map<Text, Text> {
  var tree = Map<Text, Text>()
  for (collar, file), days in @files {
    for day in days {
      folder = @folder_for(collar, day)
      own = days.filter(other => @folder_for(collar, other) == folder)
      tree["{folder}/{file.name}"] = if own == days {
        link("{collar.name}/{file.name}")
      } else {
        readings(own)
      }
    }
  }

  tree
}

fn World.apply(edit self, step: Step, tree: Map<Text, Text>) {
  match step {
    :add_row(row) => @rows.push(row)
    :correct_row(position, row) => if @rows.size > 0 { @rows[position % @rows.size] = row }
    :delete_row(position) => if @rows.size > 0 { _ = @rows.remove(position % @rows.size) }
    :receive(collar, file, days) => {
      edit all = @files.get_or_insert((collar, file), [])
      for day in days { all.push(day) }
      write_file("collars/{collar.name}/{file.name}", readings(all))
    }
    :delete_from_trees(position) => if tree.size > 0 {
      out: Path = "out"
      names = tree.keys()[position % tree.size]
      helpers.remove(out.inside(names) else panic("it's a relative path"))
    }
  }
}

fn date(day: Int) -> Text { "2026-03-{day.zero_pad(2)}" }

fn Row.line(self) -> Text {
  removed = if @days is some(days) { date(@fitted + days) } else { "" }
  "{@collar.name},{@animal.name},{date(@fitted)},{removed}"
}

test "after any history, the trees match a simple model" (steps: Steps) with scenarios {
  set_time_limit(120s)
  scenarios.run(main.main, autostart: false, () => {
    var world = World {}
    world.apply(:receive(:c1, :a, [1, 2, 3, 4, 5, 6, 7]), Map())
    for step in steps {
      world.apply(step, files_in("out"))
      write_file(
        "fittings.csv",
        "collar,animal,fitted,removed\n" + world.rows.map(Row.line).join("\n"),
      )
      scenarios.wait(3s)

      before = files_in("out")
      result = helpers.refile()
      if world.has_clash() {
        expect result.exit_code == 2 and files_in("out") == before
        while world.has_clash() { _ = world.rows.pop() }  // So that later steps have an effect.
        continue
      }

      expected = world.tree()
      expect result.exit_code == 0
      expect files_in("out") == expected

      // Only the files that had to change were made or removed.
      made = expected.count((path, contents) => before.get(path) != contents)
      removed = before.count((path, _) => not expected.has(path))
      expect result.stdout.contains(": {made} made, {removed} removed")
    }
  })
}
