// Where a scene's record is kept, and how it's read and written.
import bytes
import codec
import crc
import file_details
import io
import sha256
import unicode
import ./record { Record }

// How long a save waits for another sitting's, while the screen stands still.
const patience = 2s

// How many bytes of a scene's name go in the name of its file.
const hint_size = 40

const checksum_size = 4

const owner_only = 0o700

pub type RecordFile { folder: Path, pub readonly path: Path }

pub data Damaged { path: Text }

// The name begins with a hint for someone who wants to start afresh, and a hash tells scenes apart.
pub fn RecordFile.new(take folder: Path, scene_name: Str) -> RecordFile {
  key = unicode.name_key(scene_name)
  var name = ""
  for symbol in key.first_bytes(hint_size).chars {
    name.push_char(if unicode.is_letter(symbol) or symbol.is_digit() { symbol } else { '_' })
  }

  name.add("-{codec.hex(sha256.sha256(key)[..8])}")
  path: Path = "{folder}/{name}"
  RecordFile { folder, path }
}

// Without the checksum, a changed byte could pass for another standing.
fn encode(record: Record) -> List<u8> {
  body = bytes.encode(record)
  concat([crc.crc32(0, body).be_bytes(), body])
}

fn decode(contents: [u8]) -> Record? {
  checksum = try contents.be32(0)
  body = contents[checksum_size..]
  if crc.crc32(0, body) == checksum { bytes.try_decode<Record>(body) } else { none }
}

// What's saved reads back as it was.
claim every record: Record { decode(encode(record)) == record }

fn RecordFile.record_in(self, contents: [u8]) -> Record {
  decode(contents) else fail Damaged { path: @path.display() }
}

// Returns none if the scene has no record.
pub fn RecordFile.read(self) -> Record? {
  contents = io.read(@path) catch io.Error { reason: :missing | :not_folder, .. } { return none }
  @record_in(contents)
}

// This fails if she has no home folder, where `io.make_folders` would create one.
pub fn RecordFile.make_folder(self) {
  file_details.make_folder(@folder, owner_only) catch io.Error { reason: :exists, .. } {}
  io.make_folders(@folder)  // This checks that it's a folder, and syncs its name.
}

// Changes the record as it is on the disk now, or else `last_seen`, and returns what was saved.
pub fn RecordFile.update(
  self,
  last_seen: Record,
  change: pure fn(edit Record) uses nothing,
) -> Record {
  @make_folder()
  var record = Record()
  io.update(@path, wait: patience, contents => {
    record = if contents is some(saved) { @record_in(saved) } else { last_seen }
    change(edit record)
    encode(record)
  })

  record
}
