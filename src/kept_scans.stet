// Finds a race's kept scan on the disk and decodes it, for pictures and rulings.
import codec
import error
import io
import sha256
import server/attachments
import server/http { Request }
import ./scans { RaceNumber, Scan }
import ./state { database }
import ./uploads

// The limits for a route that calls `examine`. It needs no more than the scan's upload did.
pub const examining = http.Options { memory: uploads.max_upload_memory, cpu: 10s, time_limit: 120s }

// Decodes a stored race's scan, and returns what `look` makes of it. It fails with 503 if the file
// is lost, damaged or can't be read.
pub fn examine<T: Copy + Owned>(
  request: Request,
  number: RaceNumber,
  look: pure fn(Scan) -> T fails error.Error,
) -> T {
  file = read_scan(request, number)
  request.compute(() => look(scans.decode(file) catch _ {
    panic("a kept scan was decoded before")
  }))
}

// Returns the copy of its scan that a stored race has now. Each repeat of the upload replaces it.
pub fn current_copy(number: RaceNumber) -> attachments.File { database.state().race(number).scan }

// A 503's own message is usually only logged, but an official has to know that waiting won't help.
pub fn lost(number: RaceNumber) -> error.Error {
  error.with_public_reason(
    error.new(
      503,
      "the scan of race {number} is missing or damaged, so the station has to repeat the upload",
      code: "scan_lost",
    )
  )
}

fn read_scan(request: Request, number: RaceNumber) -> List<u8> {
  loop {
    kept = current_copy(number)
    match take search(request, number, kept) {
      :found(file) => return file
      _ if current_copy(number) != kept => continue  // A repeat has replaced it meanwhile.
      :absent => fail lost(number)
      :unsure => fail error.new(503, "a file that may be the scan of race {number} can't be read")
    }
  }
}

// A search is `unsure` if it didn't find the scan, but couldn't read every file.
type Search = found(List<u8>) | absent | unsure

// server/attachments can send a file, but has no call that returns its bytes or its name. So this
// looks in its folder for a file that starts with bytes that have the scan's SHA-256.
fn search(request: Request, number: RaceNumber, kept: attachments.File) -> Search {
  var has_read_all = true
  for path in stored_files(number) {
    candidate = read_if_race(path, number, kept.blob.size) catch e {
      // The store has a folder here too, and frees files. Any other may be this race's scan.
      if e.reason is not :is_folder | :missing { has_read_all = false }
      none
    }

    file = candidate else continue
    if request.compute(() => codec.hex(sha256.sha256(file))) == kept.sha256 { return :found(file) }
  }

  if has_read_all { :absent } else { :unsure }
}

// Lists what server/attachments has on the disk. If its folder has gone, this race's scan has too.
fn stored_files(number: RaceNumber) -> List<Path> {
  folder: Path = "{database.upload_folder().path}/blobs"
  names = io.list_names(folder) catch e {
    if e.reason is :missing { fail lost(number) }
    fail error.new(503, "the scans can't be listed")
  }

  names.map(name => "{folder}/{name}")
}

// Returns a file's first `size` bytes, if it has that many and its header names this race.
fn read_if_race(path: Path, number: RaceNumber, size: Int) -> List<u8>? {
  file = io.open(path)
  if file.read_exact(scans.race_number_at, 2)?.be16(0) != number { return none }
  file.read_exact(0, size)
}
