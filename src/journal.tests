import system { FakeDisk }
import ./samples { store_folder }

with Fs, Disk, FileInfo, FileControl = FakeDisk.new()

fn open(path: Path) -> (Journal, List<u8>) { Journal.open(store_folder(path)) }

fn append(text: Str) {
  var journal = open("db").0
  journal.append(text)
}

fn replace_with(text: Str) {
  var journal = open("db").0
  journal.replace(text)
}

fn contents() -> Text { open("db").1.utf8_lossy() }

test "what's written is read back, with the same secret" {
  secret = copy open("db").0.secret()
  expect contents() == ""
  append("one ")
  append("two")
  expect contents() == "one two"

  replace_with("three ")
  append("four")
  expect contents() == "three four" and open("db").0.secret() == secret
  expect io.list_names("db") == ["head", "log.b"]
}

test "what a crash left past the end is ignored, and then written over" {
  append("one ")
  Fs.files["db/log.a"] = copy "one torn bytes".bytes
  expect contents() == "one "
  append("two")
  expect io.read_text("db/log.a") == "one two"
}

test "a write leaves head private, whatever a restore or a crash left" {
  append("one ")
  io.save("db/.draft", "torn")
  for name in ["head", ".draft"] { file_details.chmod("db/{name}", each(0o644, 0o444)) }

  append("two")
  expect file_details.metadata("db/head", follow: false)?.mode == 0o600
  expect contents() == "one two" and io.list_names("db") == ["head", "log.a"]
}

test "a write that was killed before it was durable can't be read and then lost" {
  append("one ")
  earlier = io.read("db/head")
  append("two")
  io.rename("db/head", "db/later")
  io.save("db/head", earlier)
  io.rename("db/later", "db/head", durable: false)  // This is where the run was killed.

  expect contents() == "one two"
  Disk.restart(each(0..9))
  expect contents() == "one two"
}

test "a changed byte or a lost end is reported, in either file" {
  append("one two")
  name = each("db/head", "db/log.a")
  var saved = io.read("./db/{name[3..]}")
  at = each(0..saved.size)
  if each(true, false) { saved[at] ^= 1 } else { saved.truncate(at) }
  Fs.files[name] = saved

  damaged = copy Fs.files
  expect contents() fails Damaged { .. }
  expect append("three") fails Damaged { .. }
  expect Fs.files == damaged
}

test "a missing file is reported, and isn't taken for an empty store" {
  append("one")
  io.remove("db/{each("head", "log.a")}")
  expect contents() fails Damaged { .. }
}

fn Journal.write_either_way(edit self, text: Str) {
  if each(true, false) { @replace(text) } else { @append(text) }
}

type Mishap = removed | cut_short | restored | swapped

test "a write is refused if the files have changed since they were opened, and leaves them" {
  append("one ")
  earlier = copy Fs.files
  var journal = open("db").0
  journal.write_either_way("two")

  name = each("db/head", "db/log.{journal.head.side.name}")
  var saved = io.read("./db/{name[3..]}")
  mishap = each(Mishap.all)
  match mishap {
    :removed => _ = Fs.files.swap_remove(name)
    :cut_short => {
      saved.truncate(each(0..saved.size))
      Fs.files[name] = saved
    }
    :restored => Fs.files = earlier
    :swapped => {
      // This one differs only in its key.
      var other = open("other").0
      other.append("one two")
      for file in ["head", "log.a"] { Fs.files["db/{file}"] = io.read("other/{file}") }
    }
  }

  changed = copy Fs.files
  if mishap is :cut_short and name == "db/head" {
    expect journal.write_either_way("three") fails Damaged { .. }
  } else {
    expect journal.write_either_way("three") fails Changed { .. }
  }

  expect Fs.files == changed
}

type Use = append | replace | copy_as_links | crash

fn files_in(folder: Path) -> List<(Text, List<u8>)> {
  io.list_names(folder).map(name => (name, io.read("{folder}/{name}")))
}

test "no use of a journal changes a byte of any copy, or of its original" (uses: List<(u8, Use)>) {
  // Each journal stays open throughout. They're in the folders 0, 1 and so on.
  var journals: List<Journal> = [open("0").0], expected: List<Text> = [""]
  for turn, (choice, use) in uses {
    at = Int(choice) % journals.size
    before = List.filled_by(journals.size, index => files_in("./{index}"))
    match use {
      :append => {
        journals[at].append("{turn} ")
        expected[at].add("{turn} ")
      }
      :replace => {
        journals[at].replace("{turn} ")
        expected[at] = "{turn} "
      }
      :copy_as_links => if journals.size < 4 {
        made: Path = "./{journals.size}"
        io.make_folders(made)
        for name in io.list_names("./{at}") {
          file_details.make_hard_link("./{at}/{name}", "{made}/{name}")
        }

        journals.push(open(made).0)
        expected.push(expected[at])
      }
      :crash => for name in [draft_name, journals[at].head.side.other().log_name()] {
        io.save("./{at}/{name}", "left by a crash")
      }
    }

    for index, files in before {
      if index != at { expect files_in("./{index}") == files }
    }
  }

  _ = take journals
  for index, text in expected { expect open("./{index}").1.utf8_lossy() == text }
}
