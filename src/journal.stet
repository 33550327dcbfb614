// The journal of flag changes and deletions.
import cursor
import io
import ./identity { Binding, Counter, Generation, InvalidField, UnknownRecord, int_bytes }
import ./marks { Edit }
import ./records { Condition, MailboxId, Record }

pub type Action = mark(Edit) | delete

pub data Change { offset: Size, message: Binding, action: Action }

// The changes in a journal's intact records, in the order that they were made. `completable` is a
// torn change after them, which adding any record would make intact. Its edit is lost, but its
// number counts as given out, or completing it would spring that number on the next repair.
pub data Journal {
  changes: List<Change> = [],
  condition: Condition = Condition {},
  completable: Change? = none,
}

// Whether a change, intact or completable, says that this number means this message.
pub spec fn Journal.states(self, known: Binding) -> Bool {
  @changes.any(change => change.message == known) or @completable?.message == known
}

pub fn Journal.bindings(self) -> List<Binding> {
  claim every known: Binding { result.has(known) == @states(known) }

  var stated = @changes.map(change => change.message)
  if @completable is some(torn) { stated.push(torn.message) }
  stated
}

// Returns the latest generation that has a change, or 1 if none has.
pub fn Journal.used_generation(self, counts_completable: Bool) -> Generation {
  var used: Generation = 1
  if counts_completable and @completable is some(torn) { used = torn.message.generation }
  for change in @changes { used = max(used, change.message.generation) }
  used
}

// Whether an intact change has a number that hadn't been given out as of this counter. Counting the
// completable one would raise a generation that's kept today, when the store's damaged end retires
// its number anyway. If it doesn't, that number still forces a raise, as one of the `bindings`.
pub fn Journal.is_ahead_of(self, counter: Counter) -> Bool {
  @changes.any(change => {
    (change.message.generation, change.message.number) >= (counter.generation, counter.next)
  })
}

pub fn load(file: io.File, mailbox: MailboxId) -> Journal {
  var changes = List<Change>()
  condition = records.scan(file, :journal, mailbox, record => {
    change = parse(record) catch _ {
      fail UnknownRecord { file: :journal, offset: record.span.offset }
    }

    changes.push(change)
  })

  var completable: Change? = none
  records.find_completable(file, :journal, mailbox, condition, record => {
    completable = parse(record) catch _ { return }
  })

  Journal { changes, condition, completable }
}

spec fn change_bytes(message: Binding, action: Action) -> List<u8> {
  int_bytes(message.generation) + int_bytes(message.number) + message.id[..] + action_bytes(action)
}

spec fn action_bytes(action: Action) -> List<u8> {
  match action {
    :mark(:set_flags(bits)) => [1, bits]
    :mark(:clear_flags(bits)) => [2, bits]
    :mark(:add_label(label)) => [u8(3)] + label.bytes
    :mark(:remove_label(label)) => [u8(4)] + label.bytes
    :delete => [5]
  }
}

fn parse(record: Record) -> Change {
  // A change reads back as it was written, so a deletion is never taken for anything else.
  claim every message: Binding {
    every action: Action {
      if record.payload == change_bytes(message, action) {
        succeeds and result == Change { offset: record.span.offset, message, action }
      }
    }
  }

  var input = cursor.new(record.payload)
  generation = identity.read_generation(edit input)
  number = identity.read_number(edit input)
  id = identity.read_id(edit input)
  action: Action = match input.rest {
    [1, bits] => :mark(:set_flags(bits))
    [2, bits] => :mark(:clear_flags(bits))
    [3, ..] => :mark(:add_label(marks.parse_label(input.rest[1..])))
    [4, ..] => :mark(:remove_label(marks.parse_label(input.rest[1..])))
    [5] => :delete
    else => fail InvalidField {}
  }

  Change { offset: record.span.offset, message: Binding { generation, number, id }, action }
}

pub spec fn records_size(changes: [(Binding, Action)]) -> Int {
  changes.sum(((message, action)) => 64 + change_bytes(message, action).size)
}

// Returns a record for each change, to be written from this offset on.
pub fn encode(mailbox: MailboxId, offset: Size, changes: [(Binding, Action)]) -> List<u8> {
  claim result.size == records_size(changes)

  var out = List<u8>()
  for (message, action) in changes {
    out.append(records.encode(:journal, mailbox, offset + out.size, payload(message, action)))
  }

  out
}

pub fn encoded_size(changes: [(Binding, Action)]) -> Size {
  claim result == records_size(changes)

  var size: Size = 0
  for (message, action) in changes { size += records.header_size + payload(message, action).size }
  size
}

pub fn payload(message: Binding, action: Action) -> List<u8> {
  claim result == change_bytes(message, action)

  var out = List<u8>()
  identity.put_int(edit out, message.generation)
  identity.put_int(edit out, message.number)
  out.extend(message.id)
  match action {
    :mark(:set_flags(bits)) => out.extend([1, bits])
    :mark(:clear_flags(bits)) => out.extend([2, bits])
    :mark(:add_label(label)) => out.append(concat([[u8(3)], label]))
    :mark(:remove_label(label)) => out.append(concat([[u8(4)], label]))
    :delete => out.push(5)
  }

  out
}
