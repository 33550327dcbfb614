import codec
import system { FakeDisk }
import ./helpers { ours, records_of }

with Fs, Disk, FileInfo, FileControl = FakeDisk.new()

fn scan_bytes(bytes: [u8]) -> (List<List<u8>>, Condition) {
  Fs.files["file"] = copy bytes
  var payloads = List<List<u8>>()
  condition = scan(io.open("file"), :store, ours, record => payloads.push(copy record.payload))
  (payloads, condition)
}

test "the layout is the one in FORMAT.md" {
  // The checksums were worked out with Python's hashlib and zlib.
  expect codec.hex(encode(:journal, ours, 5, "abc"))
    == "4d424a31"
      + "07070707070707070707070707070707"
      + "0300000000000000"
      + "ba7816bf8f01cfea414140de5dae2223b00361a396177a9cb410ff61f20015ad"
      + "f1be573b"
      + "616263"
}

test "records read back" (payloads: List<List<u8>>) {
  bytes = records_of(:store, payloads)
  expect scan_bytes(bytes) == (payloads, Condition { size: bytes.size, intact_end: bytes.size })
}

test "a changed byte costs just the record that it's in" {
  var bytes = records_of(:store, ["one", "two", "six"])
  bytes[67 + each(0..67)] ^= each(u8(1), 0x80)
  (payloads, condition) = scan_bytes(bytes)
  expect payloads == ["one", "six"]
  expect condition.damage == [Span { offset: 67, size: 67 }] and condition.intact_end == 201
}

test "a torn record is completable exactly when the next one would make it intact" {
  payload = concat(["one", marker(:store, ours)[..each(0, 1, 4, 19)]])
  whole = records_of(:store, ["two", payload])
  torn = whole[..each(67..whole.size)]
  (later, _) = scan_bytes(concat([torn, encode(:store, ours, torn.size, "six")]))
  (_, condition) = scan_bytes(torn)
  var found = List<List<u8>>()
  find_completable(
    io.open("file"),
    :store,
    ours,
    condition,
    record => found.push(copy record.payload),
  )
  expect later == [copy "two".bytes] + found + [copy "six".bytes]
}

test "a file that's cut short keeps its whole records" {
  left = each(1..67)
  (payloads, condition) = scan_bytes(records_of(:store, ["one", "two"])[..67 + left])
  expect payloads == ["one"]
  expect condition.damage == [Span { offset: 67, size: left }] and condition.intact_end == 67
}

test "a record that was added after a torn one is found" {
  var bytes = records_of(:store, [List.filled(100, u8('x'))])
  bytes.truncate(each(1..164))
  bytes.append(encode(:store, ours, bytes.size, "later"))
  expect scan_bytes(bytes).0 == ["later"]
}

test "a record is found wherever the reads happen to end" {
  var bytes = List.filled(each(1 << 13, 1 << 16, 1 << 17, 1 << 18) - each(0..=header_size), u8(0))
  bytes.append(encode(:store, ours, bytes.size, "later"))
  expect scan_bytes(bytes).0 == ["later"]
}

test "a record inside a damaged message isn't taken for a real one" {
  planted = each(
    encode(:store, [8; 16], header_size, "from a stranger"),
    encode(:store, ours, 0, "from a backup"),
    encode(:journal, ours, header_size, "from another file"),
  )
  var bytes = records_of(:store, [planted, "real"])
  bytes[0] ^= 1
  expect scan_bytes(bytes).0 == ["real"]
}

test "a size that's beyond the file is damage" {
  var bytes = records_of(:store, ["one"])
  bytes.store_le64(marker_size, each(u64(4), 1 << 55, ~u64(0)))
  bytes.store_le32(checked_size, header_checksum(0, bytes[..checked_size]))
  expect scan_bytes(bytes).1 == Condition { size: 67, damage: [Span { offset: 0, size: 67 }] }
}

test "a record is found even if its first bytes happen to complete a torn one" {
  lost = each(1..=4)
  torn = concat(["TEA", "MBS1".bytes[..lost]])
  var bytes = records_of(:store, [torn])
  bytes.truncate(bytes.size - lost)
  bytes.append(encode(:store, ours, bytes.size, "later"))
  expect scan_bytes(bytes) == ([torn, "later"], Condition { size: 136, intact_end: 136 })
}

fn remnants_of(bytes: [u8]) -> List<Remnant> {
  Fs.files["file"] = copy bytes
  remnants(io.open("file"), :store, ours, Span { offset: 0, size: bytes.size }, 3)
}

test "a remnant is found wherever the reads happen to end, despite one wrong byte" {
  offset = each(1 << 13, 1 << 16) - each(0..=marker_size)
  var bytes = List.filled(offset, u8(0)) + encode(:store, ours, offset, "later")
  bytes[offset + each(0, 19)] ^= 1
  expect remnants_of(bytes) == [Remnant { offset, payload_size: 5, head: copy "lat".bytes }]

  bytes[offset + 10] ^= 1
  expect remnants_of(bytes) == []
}

test "a torn record doesn't take its head from the next one" {
  left = each(1..=68)
  bytes = records_of(:store, ["first"])[..left] + encode(:store, ours, left, "later")[..67]
  heads = remnants_of(bytes).map(remnant => remnant.head.utf8_lossy())
  expect heads.join(" ") == if left < 67 { "lat" } else { "fir lat" }
}
