import system { FakeDisk }
import ./piece { pieces }
import ./progress { Change }
import ./record { Journal }
import ./samples { tea }
import ./scene_file
import ./wording

with Fs, Disk, FileInfo, FileControl = FakeDisk.new()

fn sample() -> Record {
  part = pieces(scene_file.read(tea), 0)
  walks = List.filled_by(part.size, passage => Change { passage, outcome: :clean_with_help })
  var record = Record(), journal = Journal("Monday")
  journal.log(walks, part, record)
  record.add_journal(journal, part, :saving)
  record
}

test "a record that's cut short, added to or changed in any bit is damaged" {
  whole = encode(sample())
  expect decode(whole) == sample()
  expect decode(whole + [0]) is none
  for at in 0..whole.size {
    expect decode(whole[..at]) is none
    for bit in 0..8 {
      var changed = copy whole
      changed[at] ^= u8(1 << bit)
      expect decode(changed) is none
    }
  }
}

test "a scene has a file of its own in the folder, whatever it's called" {
  run_as_written()
  long = "Très ".repeat(200)
  names: List<Text> = ["Tea", "a/b", "a_b", "..", "../up", "茶", "🎭", " ", long + "1", long + "2"]
  for name in names {
    file = RecordFile("records", name)
    expect file.read() is none
    _ = file.update(sample(), _ => {})
    expect RecordFile("records", unicode.upper(name)).read() == sample()
  }

  expect io.list_names("records").size == names.size and Fs.files.size == names.size
}

test "a damaged record isn't saved over" {
  run_as_written()
  file = RecordFile("records", "Tea")
  file.make_folder()
  io.save(file.path, "oops")
  expect file.update(sample(), _ => {}) fails Damaged { .. }
  expect io.read_text(file.path) == "oops"
}

test "a home folder that's missing isn't created" {
  run_as_written()
  file = RecordFile("home/records", "Tea")
  expect file.read() is none
  expect file.update(sample(), _ => {}) fails io.Error { reason: :missing, .. }
  expect not io.exists("home")
}

test "a record that was saved with no histories has the same standings" {
  hex = [
    "2c32932b824e80abed62582435323763353262302d306565302d343932642d393765382d3835623534376439",
    "616461320264836c2de63dc287436f6e6543616e6e008234074e8582f46189e782df2775590000a103da2301",
    "9d0bce82df27755902000243626f62824f35d15ec0d1c801836c2de63dc2874374776f43616e6e008234074e",
    "8582f46189e782df2775590200a103da23019d0bce82df27755902010143626f62824f35d15ec0ede201",
  ].join("")
  record = decode(codec.from_hex(hex) else panic("it's hex")) else panic("it's a whole record")
  standings = pieces(scene_file.read(tea), 0).map(each => wording.standing(record.progress(each)))
  expect standings == ["learned in 1 walk", "needs more practice, after 1 walk"]
}
