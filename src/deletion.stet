// Decides which outdated files may be deleted, and which have to be set aside. The claims at the
// top of main.stet say that nothing is deleted in any other way.
import file_details
import system
import ./archive { Archive }
import ./excerpt { is_excerpt }
import ./index { Index }
import ./layout { Original, is_track }
import ./output { Outdated, Output }
import ./tracker { Tracker }
import ./warnings { warn }

// Decides what to do with each file that isn't being kept. `originals` are those in COLLARS.
pub fn sort_outdated(
  output: Output,
  edit archive: Archive,
  originals: Set<Original>,
  tracker: Tracker,
  index: Index,
) -> Outdated {
  // No outdated file stays behind with a second copy of a reading, and no file that's kept goes.
  claim if succeeds {
    every path: Text {
      (result.to_remove.has(path) or result.to_set_aside.has(path))
        == (output.files.has(path) and not output.kept.has(path))
    }
  }

  claim if succeeds {
    every path in result.to_remove { is_expendable(path) returned true }
  }

  var outdated = Outdated {}
  for path in output.files.keys() {
    if output.kept.has(path) { continue }

    if is_expendable(path, output, edit archive, originals, tracker, index) {
      outdated.to_remove.push(path)
    } else {
      outdated.to_set_aside.push(path)
    }
  }

  outdated
}

// A file in the trees may be someone's own work, or the last copy of an original that's been lost.
fn is_expendable(
  path: Str,
  output: Output,
  edit archive: Archive,
  originals: Set<Original>,
  tracker: Tracker,
  index: Index,
) -> Bool {
  // A track has to be the one of the animal that it's named for, with its values in the originals.
  claim if succeeds and result and layout.animal_of_track(path) is some(animal) {
    any Tracker.is_held(_, file, named, _, _) returned true {
      named == animal
        and any Output.open_file(_, given) returned opened {
          given == path and opened.name == file.name
        }
    }
  }

  // Any other file has a path that we'd give it, and is either our link to that original or an
  // excerpt of it.
  claim if succeeds and result and not is_track(path) {
    layout.parse(path) is some((original, _))
      and if output.kind_at(path) == :link {
        any file_details.link_target_in(_, link) returned target {
          link == path and any root in index.linked_roots {
            target == system.raw_name_bytes(original.link_target(root))
          }
        }
      } else {
        any is_excerpt(file, source) returned true {
          (any Output.open_file(_, given) returned opened {
            given == path and opened.name == file.name
          })
            and any Archive.open_file(_, given) returned opened {
              given == original and opened.name == source.name
            }
        }
      }
  }

  if layout.animal_of_track(path) is some(animal) {
    file = output.open_track(path) else return false
    return tracker.is_held(file, animal, edit archive, index.earlier_time_names)
  }

  (original, _) = layout.parse(path) else return false
  match output.kind_at(path) {
    some(:link) => index.linked_roots.any(root => output.has_link(path, original.link_target(root)))
      and (originals.has(original) or archive.lacks(original))
    some(:file) =>
      originals.has(original) and is_excerpt(output.open_file(path), archive.open_file(original))
    none => false
  }
}

// Returns the originals of `paths` that aren't among those `listed`, each once. A track has no one
// original, and is only deleted if those that were listed hold its values.
pub fn missing_originals(paths: [Text], listed: [Original]) -> List<Original> {
  claim every path in paths {
    is_track(path)
      or (layout.parse(path) is some((original, _))
        and (listed.has(original) or result.has(original)))
  }

  present = Set.of(listed)
  var missing = Set<Original>()
  for done, path in paths {
    invariant every earlier in paths[..done] {
      is_track(earlier)
        or (layout.parse(earlier) is some((original, _))
          and (present.has(original) or missing.has(original)))
    }

    if is_track(path) { continue }

    (original, _) = layout.parse(path) else panic("only a file with one of our paths is expendable")
    if not present.has(original) { _ = missing.add(original) }
  }

  missing.keys()
}

pub fn warn_of_missing(originals: [Original]) {
  claim every original in originals {
    any warn(message) returned _ { message == "missing original {original.path()}" }
  }

  for original in originals { warn("missing original {original.path()}") }
}
