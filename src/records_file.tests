import file_details
import system { FakeDisk }
import tasks

with Fs, Disk, FileInfo, FileControl = FakeDisk.new()

pub fn file() -> RecordsFile { RecordsFile { path: "records" } }

pub fn record(total: Size, shift: u32) -> Record { Record { total, shift, on_time: 2 } }

pub const one_record = `{"make_way_records":[{"total":68,"shift":7,"on_time":0}]}`

// Stands in for another program, which is stuck for this long as it adds a record.
pub fn add_slowly(path: Path, record: Record, delay: Duration) {
  io.update(path, found => {
    _ = tasks.sleep(delay)
    var held = decode(found else [])
    _ = held.add(record)
    concat([json.encode(held)])
  })
}

test "a missing or empty file has no records, and takes the first" {
  if each(false, true) { Fs.files["records"] = [] }
  expect file().read() == Listing {}
  saved = file().add(record(0, 4294967295))
  expect saved.new == record(0, 4294967295) and saved.problem is none
  expect file().read() == Listing { records: saved.records }
  expect saved.records.best == [record(0, 4294967295)] and Fs.files.size == 1
}

test "a total that isn't a record leaves the file as it is" {
  Fs.files["records"] = copy one_record.bytes
  listing = file().add(record(68, 7))
  expect listing.records.best == [Record { total: 68, shift: 7, on_time: 0 }]
  expect listing.new is none and listing.problem is none and Fs.files["records"] == one_record.bytes
}

fn list_of(pairs: [(Int, Int)]) -> Text {
  rows = pairs.map(
    ((total, shift)) => `{"total":` + "{total}" + `,"shift":` + "{shift}" + `,"on_time":0}`
  )
  `{"make_way_records":[` + rows.join(",") + "]}"
}

expect list_of([(68, 7)]) == one_record

test "a file that's damaged or holds something else is left untouched" {
  contents: Text = each(
    "hello",
    "\n",
    `{}`,
    "[]",
    `{"make_way_records":null}`,
    `{"make_way_records":[],"notes":"mine"}`,
    `{"make_way_records":[],"make_way_records":[]}`,
    one_record + one_record,
    one_record[..each(1, 30, one_record.size - 1)],
    one_record.replace(`"on_time":0`, `"on_time":5`),
    list_of([(-1, 7)]),
    list_of([(68, 4294967296)]),
    list_of([(1, 1), (2, 2)]),
    list_of([(2, 1), (1, 1)]),
    list_of([(6, 1), (5, 2), (4, 3), (3, 4), (2, 5), (1, 6)]),
    "x".repeat(100_000),
  )

  Fs.files["records"] = copy contents.bytes
  expect file().read() == Listing { problem: :not_records }
  expect file().add(record(9999, 1)) == Listing { problem: :not_records }
  expect Fs.files["records"] == contents.bytes and Fs.changes_tried == 0
}

test "a file that can't be read, or isn't a file, is left untouched" {
  Fs.files["records"] = copy one_record.bytes
  Fs.files["folder/other"] = []
  Fs.denied = ["records"]
  expect file().add(record(99, 1)) == Listing { problem: :disk(:denied) }
  expect RecordsFile { path: "folder" }.add(record(99, 1)) == Listing { problem: :disk(:is_folder) }
  expect RecordsFile { path: "gone/records" }.add(record(99, 1)).problem == :no_folder
  expect RecordsFile { path: none }.add(record(99, 1)) == Listing { problem: :no_home }
  expect Fs.files["records"] == one_record.bytes and Fs.files.size == 2
}

test "if the file or its folder can't be written, the old records are listed and nothing changes" {
  Fs.files["kept/records"] = copy one_record.bytes
  reason: FsError = match each("file", "folder", "disk") {
    "file" => {
      file_details.chmod("kept/records", 0o444)
      :denied
    }
    "folder" => {
      file_details.chmod("kept", 0o555)
      :denied
    }
    else => {
      Fs.free_bytes = 0
      :full
    }
  }

  kept = RecordsFile { path: "kept/records" }
  expect kept.add(record(99, 1)) == Listing { records: decode(one_record), problem: :disk(reason) }
  expect Fs.files["kept/records"] == one_record.bytes and Fs.files.size == 1
}

test "whatever fails as games finish together, each record that's said to be saved is kept" {
  simulate(() => {
    shifts: [u32; 3] = [7, 20, 33]
    listings = tasks.map(shifts, shift => file().add(record(Size(shift), shift)))
    held = decode(Fs.files.get("records") else []).best
    for listing in listings {
      expect listing.problem is not none or (listing.new is some(new) and held.has(new))
    }
  })
}

test "a save waits for the lock, so games that finish together all keep their records" {
  shifts: [u32; 3] = [7, 20, 33]
  listings = tasks.map(shifts, shift => file().add(record(Size(shift), shift)))
  expect listings.all(listing => listing.new is not none)
  expect file().read().records.best == [record(33, 33), record(20, 20), record(7, 7)]
}

test "a shift is saved even if the game is being stopped, as by a signal" {
  tasks.cancel_when(
    () => {
      expect tasks.sleep(1s) is not :woke and tasks.is_canceled()
      _ = file().add(record(68, 7))
    },
    () => {},
  )
  expect file().read().records.best == [record(68, 7)]
}

test "a power cut at any point of a save leaves the old records or the new" {
  _ = file().add(record(68, 7))
  Disk.power_loss_after = each(0..12)
  listing = file().add(record(99, 1))
  Disk.restart(each(0..10))
  held = file().read().records.best
  expect held == [record(99, 1), record(68, 7)] or (held == [record(68, 7)] and listing.new is none)

  // Whatever was left behind doesn't stop the next save.
  expect file().add(record(1, 2)).records.best == held + [record(1, 2)]
}

test "wherever the file is to go, a missing folder is reported by a read just as by a save" {
  io.make_folders("here/inner")
  Fs.files["file"] = []
  file_details.make_symlink("here", at: "link")
  file_details.make_symlink("gone", at: "broken")
  top: Path = each(".", "here", "link", "gone", "broken", "file", "/here/here", "/gone")
  folder: Path = each(top, "{top}/inner")
  is_there = io.stat(folder)?.kind == :folder
  kept = RecordsFile { path: "{folder}/records" }
  changes = Fs.changes_tried
  warning = kept.read().problem
  expect Fs.changes_tried == changes
  expect warning?.why() == if is_there { none } else { "the records file's folder is missing" }
  expect kept.add(record(68, 7)).problem == warning
  expect (io.stat(folder)?.kind == :folder) == is_there
}

test "however a write fails, a sound file isn't called damaged" {
  if each(false, true) { Fs.files["records"] = copy one_record.bytes }
  before = file().read().records
  Disk.write_at.answer_next(:failed(each(FsError.all)))
  listing = file().add(record(99, 1))
  expect listing.problem is some(problem) and not problem.why().contains("damaged")
  expect listing.records == before and file().read().records == before
}

test "a file that's spoiled while a save waits is called damaged, however large it is" {
  junk = List.filled(each(1, 100_000), u8('x'))
  (listing, _) = tasks.all(
    () => file().add(record(99, 1)),
    () => io.update("records", _ => {
      _ = tasks.sleep(1s)
      copy junk
    }),
  )

  expect listing == Listing { problem: :not_records } and Fs.files["records"] == junk
}
