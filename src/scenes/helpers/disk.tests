// Finds and damages the scans on a scene's disk.
import server/scenarios { main_host, read_file_bytes, remove_file, write_file }

// Returns where the disk has a scan of this race, whose number follows the signature and version.
pub fn copies_of(race: u16) -> List<Text> {
  header = concat(["FINS", [1], race.be_bytes()])
  main_host()
    .edit_disk(disk => disk.files.filter_map((path, contents) => if contents.starts_with(header) {
      copy path
    } else {
      none
    }))
}

pub fn only_copy_of(race: u16) -> Text {
  [path] = copies_of(race) else panic("there should be one copy")
  path
}

pub type Damage = deleted | flipped(at: u16) | cut_short(by: u8)

// It spares the start of the file, so that `copies_of` still finds it.
pub fn damage_scan(race: u16, damage: Damage) {
  for path in copies_of(race) {
    var contents = read_file_bytes(path) else panic("the file has gone")
    match damage {
      :deleted => remove_file(path)
      :flipped(at) => {
        contents[7 + at % (contents.size - 7)] ^= 1
        write_file(path, contents)
      }
      :cut_short(by) => write_file(path, contents[..max(contents.size - 1 - by, 7)])
    }
  }
}
