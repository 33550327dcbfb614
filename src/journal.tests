import system { FakeDisk }
import ./helpers { file_of, id_of, ours }

with Fs, Disk, FileInfo, FileControl = FakeDisk.new()

test "changes read back" (changes: List<(Binding, Action)>) {
  file = file_of(:journal, changes.map(((message, action)) => payload(message, action)))
  expect load(file, ours).changes.map(change => (change.message, change.action)) == changes
}

test "an intact record that makes no sense is refused, since it may be a deletion" {
  deletion = payload(Binding { generation: 1, number: 1, id: id_of('a') }, :delete)
  message = deletion[..deletion.size - 1]
  action = each<List<u8>>([], [0], [6], [1], [1, 1, 1], [3], [4, 0xff], [5, 0])
  expect load(file_of(:journal, [deletion, concat([message, action])]), ours) fails UnknownRecord {
    file: :journal,
    offset: 113,
  }
}
