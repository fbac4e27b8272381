// Keeps the records in a file, which other games may be using too.
import file_details
import io
import json
import system { FsError }
import unix { FileInfo }
import ./records { Record, Records }

// Five records take a few hundred bytes, so a file that's larger than this holds something else.
const max_bytes = 65_536

// How long a save waits for another game's. The screen stands still meanwhile.
const time_to_wait = 2s

pub type Problem = no_home | no_folder | not_records | size_limit | disk(FsError)

// What was found in the file. `new` is a record that has just been put among them.
pub data Listing { records: Records = Records.new(), new: Record? = none, problem: Problem? = none }

// There's no path if the player gave none and has no home folder.
pub data RecordsFile { path: Path? }

pub fn RecordsFile.read(self) -> Listing {
  claim never uses files except [files.read]

  path = @path else return Listing { problem: :no_home }
  Listing { records: load(path) catch problem { return Listing { problem } } }
}

// Saves the record if it's good enough. After a problem, this lists what the file still holds.
pub fn RecordsFile.add(self, record: Record) -> Listing {
  path = @path else return Listing { problem: :no_home }

  // The shift has been earned, so a signal that's ending the game waits for the save.
  as_cleanup(() => save(path, record)) catch problem { Listing { ..@read(), problem } }
}

fn load(path: Path) -> Records fails Problem {
  // To read a pipe or a terminal could take forever.
  contents = file_details.open_regular_file(path).read_all(max_bytes) catch io.Error(e) {
    if e.reason is :missing | :not_folder and is_folder_missing(path) { fail Problem.no_folder }
    if e.reason is :missing { return Records.new() }
    fail if e.reason is :too_large { Problem.not_records } else { Problem.disk(e.reason) }
  }

  decode(contents)
}

// The limits in package.stet list the file and not its folder, which can only be reached this way.
fn is_folder_missing(path: Path) -> Bool {
  FileInfo.open_parent(path, :read) is :failed(:missing | :not_folder)
}

fn save(path: Path, record: Record) -> Listing fails Problem {
  // Only what's read from the file can get it called damaged. A failure to write never does.
  claim if fails :not_records { load failed :not_records or decode failed :not_records }

  // If this isn't a records file, not even a lock is put beside it.
  _ = load(path)

  // It's read again under the lock, since another game may have just saved.
  var listing = Listing {}
  io.update(path, max_bytes, time_to_wait, found => {
    contents = found else []
    var held = decode(contents)
    is_new = held.add(record)
    listing = Listing { records: held, new: if is_new { record } else { none } }
    if is_new { concat([json.pretty(json.encode(held)), "\n"]) } else { copy contents }
  }) catch io.Error(e) {
    if e.reason is not :too_large { fail Problem.disk(e.reason) }

    // Either the file has grown too large to be records, or the system won't let it be written.
    _ = load(path)
    fail Problem.size_limit
  }

  listing
}

fn decode(contents: [u8]) -> Records fails Problem {
  if contents.is_empty() { return Records.new() }
  json.decode_saved<Records>(contents) catch _ { fail Problem.not_records }
}

pub fn Problem.why(self) -> Text {
  match self {
    :no_home => "there's no home folder, so name a file with --records"
    :no_folder => "the records file's folder is missing"
    :not_records => "the records file is damaged, or holds something else"
    :size_limit => "the records file can't be written under the file size limit"
    :disk(:busy) => "another game or program is holding the records file"
    :disk(reason) => "the records file can't be used: {reason}"
  }
}
