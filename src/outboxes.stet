// Each caller's outbox, and who has to wait for it. An outbox drops no line. It stays small because
// the input that would add to it is left unread, which makes TCP slow the sender.
part of exchange

// A caller with this many bytes unsent is behind. Its partner waits, and nobody can ring it.
const backlog_size = 16 << 10

// At this many its outbox is full, and it waits too. Its partner's text alone can't get so far.
const full_size = 2 * backlog_size

const outbox_changed = tasks.Notify.new()

// `text` is the lines that have yet to be sent. They're followed by `errors_owed` lines of
// `error not_connected` that have no room yet.
type Outbox { text: Text = "", errors_owed: Size = 0 }
  // An outbox stays full while it owes errors, so later replies wait and can't overtake them.
  claim if @errors_owed > 0 { @text.size >= full_size }

fn Outbox.is_behind(self) -> Bool { @text.size >= backlog_size }

fn Outbox.is_full(self) -> Bool { @text.size >= full_size }

// What a caller's connection is about to do.
pub type Action = read_line | answer | close

pub fn Exchange.must_wait(self, name: Str, action: Action) -> Bool {
  match action {
    // The line may be text for the partner.
    :read_line => @partner(name) is some(partner) and @callers.at(partner).outbox.is_behind()

    // Text gets no answer unless it's rejected, so it doesn't wait for text going the other way.
    :answer => @callers.at(name).outbox.is_full()

    // The last line comes after every error.
    :close => @callers.at(name).outbox.errors_owed > 0
  }
}

pub fn Exchange.has_output(self, name: Str) -> Bool { not @callers.at(name).outbox.text.is_empty() }

// Wakes this caller's tasks when it has output, or may no longer have to wait.
pub fn signal_for(name: Str) -> tasks.Notify { outbox_changed.derive_from_text(name) }

// Adds whole lines to a caller's outbox.
fn tell(edit callers: Callers, edit tx: Tx, name: Str, lines: Str) {
  claim changes_only(name, callers, old callers)
  claim callers.get(name) is some(now)
    and (old callers).get(name) is some(was)
    and now.city == was.city
    and now.call == was.call
    and now.outbox.text == was.outbox.text + lines

  callers.at_to_edit(name).outbox.text.add(lines)
  tx.wake_all(signal_for(name))
}

// A caller's reply joins its outbox, so that it learns of things in the order they happened.
pub fn Exchange.reply(edit self, edit tx: Tx, name: Str, lines: Str) {
  claim @outbox_of(name) == (old self).outbox_of(name) + lines
  claim changes_only(name, @callers, old @callers)

  tell(edit @callers, edit tx, name, lines)
}

// Counts an `error not_connected` that has no room, to be sent later. Returns false if the caller
// should be answered in the usual way.
//
// This avoids a deadlock. Say that ann hangs up while bob has much of her text still to read, and
// that he answers each line before he reads the next. Each answer earns an error. If those made his
// input wait, he'd be stuck writing, and would never read on to make room for them.
pub fn Exchange.owe_error(edit self, name: Str) -> Bool {
  claim changes_only(name, @callers, old @callers)
    and @outbox_of(name) == (old self).outbox_of(name)

  // A caller that is in a call could be sent a notice, which would overtake the errors.
  caller = @callers.at(name)
  if caller.call is not none or not caller.outbox.is_full() { return false }
  @callers.at_to_edit(name).outbox.errors_owed += 1
  true
}

// Takes the caller's lines to be sent, and wakes whoever was waiting for room.
pub fn Exchange.take_output(edit self, edit tx: Tx, name: Str) -> Text {
  claim result == (old self).outbox_of(name)
  claim @callers.get(name) is some(now)
    and (old @callers).get(name) is some(was)
    and now.city == was.city
    and now.outbox.has_only_errors_of(was.outbox)
  claim changes_only(name, @callers, old @callers)

  outbox = @callers.at(name).outbox
  if outbox.is_full() { tx.wake_all(signal_for(name)) }
  if outbox.is_behind() and @partner(name) is some(partner) { tx.wake_all(signal_for(partner)) }
  @callers.at_to_edit(name).outbox.take_text()
}

// As many owed errors as fit take the text's place.
fn Outbox.take_text(edit self) -> Text {
  claim result == old @text and @has_only_errors_of(old self)

  taken = replace(edit @text, "")
  while @errors_owed > 0 and @text.size < full_size {
    @text.add(Rejection.not_connected.line())
    @errors_owed -= 1
  }

  taken
}

// Whether all that's left is the errors that were owed earlier, each either written or still owed.
spec fn Outbox.has_only_errors_of(self, earlier: Outbox) -> Bool {
  @errors_owed <= earlier.errors_owed and @text == error_lines(earlier.errors_owed - @errors_owed)
}

spec fn error_lines(count: Int) -> [u8] {
  if count <= 0 { [] } else { error_lines(count - 1) + "error not_connected\n" }
}
