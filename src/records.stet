// What the program saves, in the folder JOB/records.
import io

// Saves a report under the first name that's free, and returns that name.
pub fn save_report(job_folder: Path, text: Str) -> Text {
  claim if succeeds { io.save_new returned _ }

  io.make_folders("{job_folder}/records")
  var number = 0
  loop {
    number += 1
    name = "report-{number}.txt"
    io.save_new("{job_folder}/records/{name}", text) catch io.Error { reason: :exists, .. } {
      continue
    }

    return name
  }
}
