import sha256
import system { FakeDisk }
import ./helpers { file_of, id_of, ours }

with Fs, Disk, FileInfo, FileControl = FakeDisk.new()

test "a store gives its messages, and every number that they've had" {
  message = message_payload(5, 3, "hello")
  id = sha256.sha256(message)
  renumbering = numbering_payload(Counter { generation: 9, next: 2 }, [(1, id)])
  store = load(file_of(:store, [message, renumbering]), ours)

  expect store.messages == Map.of_pairs([(id, Span { offset: 0, size: min_message_size + 5 })])
  expect store.bindings
    == [Binding { generation: 5, number: 3, id }, Binding { generation: 9, number: 1, id }]
  expect store.counter == Counter { generation: 9, next: 2 }
  expect store.raised_from == Counter { generation: 5, next: 4 }
  expect not store.has_damaged_end()
}

test "the same text delivered twice is two messages" {
  twice = [message_payload(5, 1, "hello"), message_payload(5, 2, "hello")]
  expect load(file_of(:store, twice), ours).messages.size == 2
}

test "the counter is the highest, whatever order the records are in" {
  payloads = [message_payload(5, 8, "a"), message_payload(5, 2, "b"), message_payload(4, 20, "c")]
  expect load(file_of(:store, payloads), ours).counter == Counter { generation: 5, next: 9 }
}

test "an intact record that makes no sense is refused" {
  whole = numbering_payload(Counter { generation: 9, next: 2 }, [(1, id_of('a'))])
  payload = each(
    List<u8>(),
    concat([[u8(3)], whole[1..]]),
    copy whole[..whole.size - 1],
    concat([whole[..1], [u8(0); 16]]),
    concat([whole[..1], [u8(0xff); 16]]),
    message_payload(1, 1 << 62, "no number could come after this one"),
  )
  expect load(file_of(:store, [payload]), ours) fails UnknownRecord { file: :store, offset: 0 }
}

test "a damaged numbering is known by its type, or else by its size" {
  (kind, extra, is_numbering) =
    each((2, 40, true), (2, 3, true), (9, 40, true), (9, 3, false), (1, 40, false))
  var payload =
    numbering_payload(Counter { generation: 9, next: 2 }, []) + List.filled(extra, u8(1))
  payload[0] = u8(kind)
  var bytes = records.encode(:store, ours, 0, payload)
  bytes[30] ^= 1
  io.save("file", bytes)
  found = load(io.open("file"), ours).damaged_numberings
  expect if is_numbering {
    found == [DamagedNumbering { offset: 0, generation: 9, next: 2 }]
  } else {
    found == []
  }
}
