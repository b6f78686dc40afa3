// What the program saves, in the folder JOB/records.
import io
import json { Json }

// Keeps a second screen off the job, since it wouldn't know when this one began a layer.
pub fn lock(job_folder: Path) -> io.Lock {
  claim never uses files except [io.make_folders, io.lock]

  io.make_folders("{job_folder}/records")
  io.lock("{job_folder}/records/", 0s)
}

// When each layer after the first began. All else about a layer is worked out from the logs.
data Layers { starts: List<Moment> }
Layers is Json { is_saved = true }

pub fn load_layer_starts(job_folder: Path) -> List<Moment> {
  saved = io.read("{job_folder}/records/layers.json") catch io.Error { reason: :missing, .. } {
    return []
  }

  json.decode_saved<Layers>(saved).starts
}

// What's `unsynced` would be found by a restart, but may not outlast a power cut.
pub type Saved = synced | unsynced

pub fn save_layer_starts(job_folder: Path, starts: [Moment]) -> Saved {
  claim if succeeds and result is :synced { io.save returned _ }
  claim never uses files except [files.read, io.save]

  io.save("{job_folder}/records/layers.json", json.encode(Layers { starts })) catch e {
    // A save that fails at its last sync has still replaced the file.
    found = load_layer_starts(job_folder) catch _ { fail e }
    if found != starts { fail e }
    return :unsynced
  }

  :synced
}

// Saves a report under the first name that's free, and returns that name.
pub fn save_report(job_folder: Path, layer_number: Int, text: Str) -> Text {
  claim if succeeds { io.save_new(_, text.bytes) returned _ }
  claim never uses files except [io.make_folders, io.save_new]

  io.make_folders("{job_folder}/records")
  var number = 0
  loop {
    number += 1
    name = "layer-{layer_number}-report-{number}.txt"
    io.save_new("{job_folder}/records/{name}", text) catch io.Error { reason: :exists, .. } {
      continue
    }

    return name
  }
}
