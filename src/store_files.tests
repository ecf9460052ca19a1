// Helpers for the tests that copy, measure and damage the files of the store db.
import server/scenarios { read_file_bytes, remove_file, write_file }

pub fn contents_of(path: Str) -> List<u8> {
  read_file_bytes(path) else panic("the store has that file")
}

// A file's size without the zeros at its end, which a log keeps as room to grow.
pub fn written_size(contents: [u8]) -> Size {
  if contents.find_last_where(byte => byte != 0) is some(last) { last + 1 } else { 0 }
}

// The log takes turns between two files.
pub fn copy_log() -> List<List<u8>> { [0, 1].map(file => contents_of("db/log.{file}")) }

pub fn put_back(log: [List<u8>]) {
  for file, contents in log { write_file("db/log.{file}", contents) }
}

pub type Damage = removed | emptied | wrong_byte(percent: Int)

pub fn damage_file(path: Str, damage: Damage) {
  match damage {
    :removed => remove_file(path)
    :emptied => write_file(path, "")
    :wrong_byte(percent) => {
      var contents = contents_of(path)
      contents[(written_size(contents) - 1) * percent / 100] ^= 1
      write_file(path, contents)
    }
  }
}

// How a file loses its end, as by an incomplete copy or a bad sector.
pub type LostEnd = cut | overwritten(by: u8)

pub fn without_end(take contents: List<u8>, start: Size, how: LostEnd) -> List<u8> {
  match how {
    :cut => contents.truncate(start)
    :overwritten(filler) => for edit byte in contents[start..] { byte = filler }
  }

  contents
}
