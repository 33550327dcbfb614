import system { FakeDisk }
import ./sample

with Fs, Disk, FileInfo, FileControl = FakeDisk.new()

test "nothing is written if the store has grown since a numbering was planned" {
  sample.create("box")
  folder = io.Folder.open_to_edit("box")
  (id, files) = load(folder)
  plan = repair.plan(files, Clock.now(), false)
  io.save("box/store", concat([folder.read("store"), "from a server that took no lock"]))
  before = (folder.read("store"), folder.read("index"))
  expect commit(folder, id, files, plan) fails io.Error { reason: :changed, .. }
  expect (folder.read("store"), folder.read("index")) == before
}

test "changes aren't restored to a journal that has grown since they were planned" {
  sample.create("box")
  io.save("box/journal", "")
  folder = io.Folder.open_to_edit("box")
  (id, files) = load(folder)
  plan = repair.plan(files, Clock.now(), false)
  io.save("box/journal", "from a server that took no lock")
  before = (folder.read("journal"), folder.read("index"))
  expect commit(folder, id, files, plan) fails io.Error { reason: :changed, .. }
  expect (folder.read("journal"), folder.read("index")) == before
}
