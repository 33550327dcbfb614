// The journal of flag changes and deletions.
import cursor
import io
import ./identity { Binding, InvalidField, UnknownRecord }
import ./marks { Edit }
import ./records { Condition, MailboxId, Record }

pub type Action = mark(Edit) | delete

pub data Change { offset: Size, message: Binding, action: Action }

// The changes in a journal's intact records, in the order that they were made.
pub data Journal { changes: List<Change> = [], condition: Condition = Condition {} }

pub fn load(file: io.File, mailbox: MailboxId) -> Journal {
  var changes = List<Change>()
  condition = records.scan(file, :journal, mailbox, record => {
    change = parse(record) catch _ {
      fail UnknownRecord { file: :journal, offset: record.span.offset }
    }

    changes.push(change)
  })

  Journal { changes, condition }
}

fn parse(record: Record) -> Change {
  var input = cursor.new(record.payload)
  generation = identity.read_generation(edit input)
  number = identity.read_number(edit input)
  id = identity.read_id(edit input)
  action: Action = match input.rest {
    [1, bits] => :mark(:set_flags(bits))
    [2, bits] => :mark(:clear_flags(bits))
    [3, ..] => :mark(:add_label(marks.parse_label(input.rest[1..])))
    [4, ..] => :mark(:remove_label(marks.parse_label(input.rest[1..])))
    [5] => :delete
    else => fail InvalidField {}
  }

  Change { offset: record.span.offset, message: Binding { generation, number, id }, action }
}

pub fn payload(message: Binding, action: Action) -> List<u8> {
  var out = List<u8>()
  out.put_le64(u64(message.generation))
  out.put_le64(u64(message.number))
  out.extend(message.id)
  match action {
    :mark(:set_flags(bits)) => out.extend([1, bits])
    :mark(:clear_flags(bits)) => out.extend([2, bits])
    :mark(:add_label(label)) => out.append(concat([[u8(3)], label]))
    :mark(:remove_label(label)) => out.append(concat([[u8(4)], label]))
    :delete => out.push(5)
  }

  out
}
