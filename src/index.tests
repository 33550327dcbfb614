import system { FakeDisk }
import ./helpers { file_of, id_of, ours }

with Fs, Disk, FileInfo, FileControl = FakeDisk.new()

// An index with message 'a' labeled `first`, and message 'b' labeled `second`.
fn labeled(first: [Label], second: [Label]) -> Index {
  var example = Index { counter: Counter { generation: 1, next: 3 } }
  span = Span { offset: 0, size: 0 }
  example.entries[id_of('a')] = Entry { number: 1, span, marks: Marks { labels: Set.of(first) } }
  example.entries[id_of('b')] = Entry { number: 2, span, marks: Marks { labels: Set.of(second) } }
  example
}

test "an index reads back" (written: Index) {
  expect load(file_of(:index, [written.payload()]), ours) == written
}

test "a thousand labels read back" {
  many = List.filled_by(1000, i => Label("label {i}"))
  written = labeled(many[..600], many[400..])
  expect parse(written.payload()) == written
}

test "an index's own table names its bits, in whatever order that is" {
  var payload = labeled(["home"], ["work"]).payload()
  home = payload.find_bytes("home") else panic("it's in the table")
  work = payload.find_bytes("work") else panic("it's in the table")
  payload[home..home + 4].copy_from("work")
  payload[work..work + 4].copy_from("home")
  expect parse(payload) == labeled(["work"], ["home"])
}

test "a damaged index is no index" {
  var bytes = file_of(:index, [labeled(["home"], []).payload()]).read_all()
  at = each(0..bytes.size)
  if each(true, false) { bytes[at] ^= 1 } else { bytes.truncate(at) }
  io.save("file", bytes)
  expect load(io.open("file"), ours) is none
}

test "an intact index that makes no sense is refused" {
  whole = labeled(["home"], []).payload()
  listed_twice = whole.replace(id_of('b'), id_of('a'))
  payloads = each<List<List<u8>>>([listed_twice], [whole[..whole.size - 1]], [whole, whole])
  expect load(file_of(:index, payloads), ours) fails UnknownRecord { file: :index, .. }
}

test "a payload that's cut short is refused" {
  whole = labeled(["home"], ["work"]).payload()
  expect parse(whole[..each(0..whole.size)]) fails _
}
