// Who is on a connection, and what each of its commands does. Only this module can give it a
// caller's name or make it an operator.
import shared_state
import server/listener
import ./commands { Command }
import ./exchange { Exchange, Shared }
import ./names { Name }
import ./operators { Key, Operator }
import ./rejections { Rejection }
import ./report

// What a connection has to do about a line.
pub type Response =
  | nothing  // Any answer is already in the caller's outbox, or owed to it.
  | reply(Text)
  | close(Ending)

// A connection ends with a last line from the relay, or with a failure for the listener to handle.
pub type Ending = farewell(Text) | failure(listener.EndReason)

// However the connection ends, even in a panic, this is dropped. That detaches the caller, and
// frees the circuits of its session.
pub unique type Attachment { pub readonly name: Name } cleanup detach(name)

fn detach(name: Name) {
  shared_state.change(Shared, (state, tx) => state.detach(edit tx, name))
}

pub type Client {
  pub readonly attachment: Attachment? = none,
  pub readonly operator: Operator? = none,
}

pub fn Client.new() -> Client {
  claim result.attachment is none and result.operator is none

  Client {}
}

pub fn Client.detach(edit self) { @attachment = none }

fn Client.name(self) -> Name fails Rejection { @attachment?.name else fail Rejection.not_attached }

// Only a caller has an outbox.
pub fn Client.reply(self, edit connection: listener.Connection, text: Str) {
  claim before Exchange.reply(_, _, name, _) { @attachment?.name == name }

  name = @attachment?.name else return connection.send(text)
  shared_state.change(Shared, (state, tx) => state.reply(edit tx, name, text))
}

pub fn Client.owe_error(self) -> Bool {
  claim before Exchange.owe_error(_, name) { @attachment?.name == name }

  name = @attachment?.name else return false
  shared_state.change(Shared, (state, _) => state.owe_error(name))
}

pub fn Client.run(edit self, command: Command, key: Key?) -> Response fails Rejection {
  // A connection acts only in its own name, and passes on just what its client sent.
  claim before Exchange.say(_, _, name, bytes) {
    old @attachment?.name == name and command is :say(text) and text == bytes
  }

  claim before Exchange.call(_, _, name, peer) {
    old @attachment?.name == name and command == :call(peer)
  }

  claim before Exchange.hang_up(_, _, name) {
    old @attachment?.name == name and command is :hang_up
  }

  // And it passes on all of it, once it has attached.
  spec is_attached = old @attachment is not none
  claim if is_attached and command is :say(_) { Exchange.say called }
  claim if is_attached and command is :call(_) { Exchange.call called }
  claim if is_attached and command is :hang_up { Exchange.hang_up called }

  // The name that it holds is the one that it attached under.
  claim if succeeds and command is :attach(name, city) {
    @attachment?.name == name and Exchange.attach(_, name, city) returned _
  } else {
    @attachment?.name == old @attachment?.name
  }

  // It becomes an operator by giving the key, and in no other way.
  spec gives_key = command is :operator(given) and key is some(known) and known.is_exactly(given)
  claim (@operator is not none) == (old @operator is not none or gives_key)
  claim if command is :operator(_) { succeeds == gives_key }

  // Only an operator resizes a link, and just as it asked.
  claim before Exchange.resize(_, _, one, other, target) {
    old @operator is not none and command == :resize(one, other, target)
  }

  claim if old @operator is not none and command is :resize(_, _, _) { Exchange.resize called }

  // The same goes for moving sessions.
  claim before Exchange.reroute(_, _, one, other) {
    old @operator is not none and command == :reroute(one, other)
  }

  claim if old @operator is not none and command is :reroute(_, _) { Exchange.reroute called }

  match command {
    :cities => {
      cities = shared_state.read(Shared, state => state.backbone.topology.cities())
      :reply("cities {cities.join(" ")}\n")
    }
    :attach(name, city) => {
      if @attachment is not none { fail Rejection.already_attached }
      shared_state.change(Shared, (state, _) => state.attach(name, city))
      @attachment = Attachment { name }
      :reply("attached {name} {city}\n")
    }
    :call(peer) => {
      name = @name()
      shared_state.change(Shared, (state, tx) => state.call(edit tx, name, peer))
      :nothing
    }
    :say(text) => {
      name = @name()
      shared_state.change(Shared, (state, tx) => state.say(edit tx, name, text))
      :nothing
    }
    :hang_up => {
      name = @name()
      shared_state.change(Shared, (state, tx) => state.hang_up(edit tx, name))
      :nothing
    }
    :report =>
      :reply(shared_state.read(Shared, state => report.summary(state.backbone, Clock.monotonic())))
    :refusals(from) => {
      page =
        shared_state.read(Shared, state => report.page(state.backbone, from, Clock.monotonic()))
      :reply(page)
    }
    :operator(given) => {
      @operator = operators.admit(key, given) else fail Rejection.wrong_key
      :reply("operator ok\n")
    }
    :resize(one, other, target) => {
      operator = @operator else fail Rejection.not_operator
      :reply(shared_state.change(Shared, (state, _) => {
        id = state.resize(operator, one, other, target)
        report.resized(state.backbone, id)
      }))
    }
    :reroute(one, other) => {
      operator = @operator else fail Rejection.not_operator
      :reply(shared_state.change(Shared, (state, _) => {
        (id, moved) = state.reroute(operator, one, other)
        report.rerouted(state.backbone, id, moved)
      }))
    }
    :quit => :close(:farewell("bye\n"))
  }
}
