// Notices that a job's folder has been moved or replaced while the job is open.
import io

pub data Moved {}

pub Moved is Shown {
  fn text(self) -> LogLine { "the folder has moved, so reopen the job" }
}

// Fails unless a path still leads to a folder that was opened.
pub fn check_in_place(folder: io.Folder, path: Path) {
  // The limits deny a path that has become a link to somewhere else.
  found = io.stat(path) catch io.Error { reason: :denied, .. } { none }
  (some(there), some(opened)) = (found, folder.stat()) else fail Moved {}
  if not there.is_same_file(opened) { fail Moved {} }
}

// The folder is held open, so that if it's removed, no new one can be given its identity.
pub type JobFolder { pub readonly path: Path, opened: io.Folder }

pub fn JobFolder.open(take path: Path) -> JobFolder {
  JobFolder { opened: io.Folder.open_to_read(path), path }
}

pub fn JobFolder.check(self) { check_in_place(@opened, @path) }

// Fails if a path leads into a folder that has taken the job's place.
pub fn JobFolder.check_log(self, log: Path) {
  @check() catch Moved(moved) {
    // The second test is for a link there that leads out again, to the other job's log.
    if io.is_within(log, @path)
        or log.display().starts_with(@path.display().trim_suffix("/") + "/") {
      fail moved
    }
  }
}
