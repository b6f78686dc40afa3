// What the program saves, in the folder JOB/records.
import io
import json { Json }
import ./history { History, LayerStart, SectionStart }
import ./job_folder { JobFolder, check_in_place }

// Everything is written through the open folder, so no move can send it to another job.
pub type Records {
  folder: io.Folder,
  // Keeps a second screen off the job, since it wouldn't know when this one began a layer.
  lock: io.Lock,
  // Every start that this screen has tried to save, since a save that failed may have landed.
  known: Set<LayerStart> = Set(),
}

pub fn Records.open(job_folder: JobFolder) -> Records {
  claim never uses files except [io.Folder.open_or_create, io.Folder.lock]

  folder = io.Folder.open_or_create("{job_folder.path}/records")
  Records { lock: folder.lock(0s), folder }
}

fn Records.check(self, job_folder: JobFolder) {
  job_folder.check()
  check_in_place(@folder, "{job_folder.path}/records")
}

// When each layer after the first began. All else about a layer is worked out from the logs.
data Layers {
  starts: List<Moment>,
  // This is left out while there are none, since a version without sections refuses a file that has
  // it.
  section_starts: List<SectionStart>? = none,
}

Layers is Json { is_saved = true }

fn Layers.new(history: History) -> Layers {
  var layers = Layers { starts: history.starts }
  if not history.section_starts.is_empty() { layers.section_starts = history.section_starts }
  layers
}

fn Layers.history(self) -> History {
  History { starts: @starts, section_starts: @section_starts else [] }
}

pub fn load_layer_starts(job_folder: Path) -> History {
  saved = io.read("{job_folder}/records/layers.json") catch io.Error { reason: :missing, .. } {
    return History {}
  }

  json.decode_saved<Layers>(saved).history()
}

// What's `unsynced` would be found by a restart, but may not outlast a power cut.
pub type Saved = synced | unsynced

pub data LayersChanged {}

pub LayersChanged is Shown {
  fn text(self) -> LogLine {
    "records/layers.json has other layers now, so reopen the job"
  }
}

pub fn Records.save_layer_starts(edit self, job_folder: JobFolder, history: History) -> Saved {
  claim if succeeds and result is :synced { io.Folder.save returned _ }
  claim before io.Folder.save(_, _, _) { Records.check returned _ }
  claim never uses files except [files.read, io.Folder.save]

  @check(job_folder)
  @known.extend(history.all_starts())
  @refuse_unknown_starts(job_folder)
  saved = @write_layers(job_folder, history)

  // A copy that took the folder's place during the save may not have the layer. A disk that merely
  // can't say so hasn't undone the save.
  @check(job_folder) catch io.Error(_) {}
  saved
}

// Fails if layers.json has a start that this screen doesn't know of, since saving would lose it.
fn Records.refuse_unknown_starts(self, job_folder: JobFolder) {
  found = load_layer_starts(job_folder.path).all_starts()
  if not found.all(start => @known.has(start)) { fail LayersChanged {} }
}

fn Records.write_layers(self, job_folder: JobFolder, history: History) -> Saved {
  claim if succeeds and result is :synced { io.Folder.save returned _ }

  @folder.save("layers.json", json.encode(Layers(history))) catch e {
    // A save that fails at its last sync has still replaced the file.
    found = load_layer_starts(job_folder.path) catch _ { fail e }
    if found != history { fail e }
    return :unsynced
  }

  :synced
}

// Saves a report under the first name that's free, and returns that name.
pub fn Records.save_report(self, job_folder: JobFolder, layer_name: Str, text: Str) -> Text {
  claim if succeeds { io.Folder.save_new(_, _, text.bytes) returned _ }
  claim before io.Folder.save_new(_, _, _) { Records.check returned _ }
  claim never uses files except [files.read, io.Folder.save_new]

  @check(job_folder)
  var number = 0
  loop {
    number += 1
    name = "{layer_name}-report-{number}.txt"
    @folder.save_new(name, text) catch io.Error { reason: :exists, .. } { continue }
    return name
  }
}
