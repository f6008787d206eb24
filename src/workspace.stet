// The folder that holds the analyst's work and her report.
import io
import ./report
import ./responses { Response }
import ./saved_work
import ./study { Study }

pub data Failure { message: LogLine }

fn work_path(folder: Path) -> Path { "{folder}/analysis.json" }
fn report_path(folder: Path) -> Path { "{folder}/report.txt" }

// Makes the folder if it's new. Two programs would overwrite each other's work, so keep the lock
// for as long as this one runs.
pub fn reserve(folder: Path, comments: Path) -> io.Lock {
  {
    io.make_folders(folder)
    for output in [work_path(folder), report_path(folder)] {
      if io.is_same_file(output, comments) {
        fail Failure {
          message: "the comments would be overwritten, so give that file another name",
        }
      }
    }

    io.lock("{folder}/", 0s)
  } catch io.Error(e) {
    if e.reason is :busy {
      fail Failure { message: "that folder is already open in another window" }
    }

    fail Failure { message: "can't use the folder: {e}" }
  }
}

// Refuses work that no longer matches the comments, unless `drops_changed` is set.
pub fn load(folder: Path, take received: List<Response>, drops_changed: Bool) -> Study {
  // Loading writes nothing unless it's asked to drop, and then it keeps what it read first.
  claim if not drops_changed { save_work never called and back_up never called }
  claim before save_work(_, _) {
    any back_up(_, kept) returned _ {
      any io.read(_, _) returned source { kept == source }
    }
  }

  claim never uses files except [io.read, back_up, save_work]

  source = io.read(work_path(folder)) catch e {
    if e.reason is :missing { return Study.new(received) }
    fail Failure { message: "can't read the saved work: {e}" }
  }

  restored = saved_work.decode(source, received) catch e {
    fail Failure { message: "analysis.json is damaged: {e}" }
  }

  if restored.changed.is_empty() { return restored.study }
  if not drops_changed {
    ids = restored.changed.keys().join(", ")
    fail Failure {
      message: "these responses are gone or have changed since they were filed: {ids}. Restore them, or use --drop-changed",
    }
  }

  {
    back_up(folder, source)
    save_work(folder, restored.study)
  } catch e {
    fail Failure { message: "can't save the work: {e}" }
  }

  restored.study
}

// An earlier backup may be the only copy of what was dropped then, so each gets a name of its own.
fn back_up(folder: Path, source: [u8]) {
  claim if succeeds {
    any io.save_new(_, kept, _) returned _ { kept == source }
  }

  claim never uses files except [io.exists, io.save_new]

  var path: Path = "{folder}/analysis-before-drop.json", number = 1
  while io.exists(path) {
    number += 1
    path = "{folder}/analysis-before-drop-{number}.json"
  }

  io.save_new(path, source)
}

pub fn save_work(folder: Path, study: Study) {
  claim if succeeds {
    any io.save(_, written, _) returned _ { written == saved_work.encode(study).bytes }
  }

  io.save(work_path(folder), saved_work.encode(study))
}

// Returns the name of the file.
pub fn save_report(folder: Path, study: Study) -> Text {
  io.save(report_path(folder), report.write(study))
  "{report_path(folder).display()}"
}
