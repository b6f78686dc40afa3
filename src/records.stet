// What the program saves, in the folder JOB/records.
import io
import json { Json }
import ./history { History, SectionStart }

// Keeps a second screen off the job, since it wouldn't know when this one began a layer.
pub fn lock(job_folder: Path) -> io.Lock {
  claim never uses files except [io.make_folders, io.lock]

  io.make_folders("{job_folder}/records")
  io.lock("{job_folder}/records/", 0s)
}

// When each layer after the first began. All else about a layer is worked out from the logs.
data Layers {
  starts: List<Moment>,
  // This is left out while there are none, since a version without sections refuses a file that has
  // it.
  section_starts: List<SectionStart>? = none,
}

Layers is Json { is_saved = true }

pub fn load_layer_starts(job_folder: Path) -> History {
  saved = io.read("{job_folder}/records/layers.json") catch io.Error { reason: :missing, .. } {
    return History {}
  }

  layers = json.decode_saved<Layers>(saved)
  History { starts: layers.starts, section_starts: layers.section_starts else [] }
}

// What's `unsynced` would be found by a restart, but may not outlast a power cut.
pub type Saved = synced | unsynced

pub fn save_layer_starts(job_folder: Path, history: History) -> Saved {
  claim if succeeds and result is :synced { io.save returned _ }
  claim never uses files except [files.read, io.save]

  var layers = Layers { starts: history.starts }
  if not history.section_starts.is_empty() { layers.section_starts = history.section_starts }
  io.save("{job_folder}/records/layers.json", json.encode(layers)) catch e {
    // A save that fails at its last sync has still replaced the file.
    found = load_layer_starts(job_folder) catch _ { fail e }
    if found != history { fail e }
    return :unsynced
  }

  :synced
}

// Saves a report under the first name that's free, and returns that name.
pub fn save_report(job_folder: Path, layer_name: Str, text: Str) -> Text {
  claim if succeeds { io.save_new(_, text.bytes) returned _ }
  claim never uses files except [io.make_folders, io.save_new]

  io.make_folders("{job_folder}/records")
  var number = 0
  loop {
    number += 1
    name = "{layer_name}-report-{number}.txt"
    io.save_new("{job_folder}/records/{name}", text) catch io.Error { reason: :exists, .. } {
      continue
    }

    return name
  }
}
