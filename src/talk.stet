// Handles one connection. A write gets its reply only once it's safely on disk.
import error
import net
import server/listener
import server/marks
import server/rules
import server/saved_state
import server/slots
import server/store
import ./access { Caller, Tokens }
import ./minutes { Minute }
import ./protocol { BatchHeader }
import ./queries
import ./readings { History, Reading }
import ./rejection { Rejection }
import ./state { database, State }
import ./trips { Signoff }

const max_line_size = 1_024

// So that one truck can't take every place. This allows four for each compartment, since one that
// was cut off by a loss of coverage counts until it times out.
const truck_connections = slots.Limit { name: "truck connections", max_per_key: 32 }

pub const options: listener.Options = listener.Options {
  files_per_connection: 0,
  memory_per_connection: 128 << 10,  // The largest batch, while it arrives.
  shutdown_timeout: 4s,
}

pub fn handle_connection(edit connection: listener.Connection, tokens: Tokens) {
  // Each request is made as the caller who signed in.
  claim before respond(_, who, _) { Tokens.sign_in(self: tokens) returned who }

  connection.mark_idle()
  greeting = connection.read_line(max_line_size)
  caller = tokens.sign_in(connection.socket, greeting) catch reason {
    return connection.send("{reason.reply()}\n")
  }

  :truck(trailer) = caller else return serve(edit connection, caller, tokens)
  if slots.try_run(truck_connections, trailer, () => serve(edit connection, caller, tokens))
      is none {
    connection.send("{Rejection.busy.reply()}\n")
  }
}

// Confirms the sign-in, and answers requests until the connection has to close.
fn serve(edit connection: listener.Connection, caller: Caller, tokens: Tokens) {
  connection.send("OK\n")
  loop {
    connection.mark_idle()  // A shutdown doesn't wait for a connection that is between requests.
    reply = respond(edit connection, caller, tokens) catch e {
      match e {
        listener.EndReason(reason) => fail reason
        Rejection(reason) if reason.closes_connection() =>
          return connection.send("{reason.reply()}\n")
        Rejection(reason) => reason.reply()
        error.Error(failure) => {
          Log.line("the store failed: {failure}")
          return connection.send("ERR down\n")
        }
      }
    }

    connection.send("{reply}\n")
  }
}

pub fn send_goodbye(socket: net.Conn, reason: listener.EndReason) {
  match reason {
    :full => _ = Net.write(socket, "ERR busy\n")
    :too_long => _ = Net.write(socket, "ERR bad line\n")
    :draining | :idle | :stopped(_) | :closed | :aborted => {}
  }
}

// Reads one request, and returns its reply.
fn respond(edit connection: listener.Connection, caller: Caller, tokens: Tokens) -> Text {
  // Nothing is read or saved for a caller who may not make the request.
  claim before change(_) { Caller.may_make(self: caller) returned true }
  claim before store.read_state(_, _) { Caller.may_make(self: caller) returned true }

  // **Access.** These are about what's really done, whatever was checked.
  claim before State.add_batch(_, compartment, _, _) {
    caller is :truck(own) and compartment.trailer == own
  }

  claim before State.begin_trip(_, _, _, _, _) { caller is :staff(_) }
  claim before State.end_trip(_, _, _, _, _) { caller is :staff(_) }
  claim before store.read_state(_, _) { caller is :staff(_) }
  claim before State.sign_off(_, _, _, signoff, _) {
    caller is :staff(member) and signoff.member == member
  }

  claim before State.amend_trip(_, _, _, _, sender, _) {
    caller is :staff(member) and sender == member
  }

  // A batch is stored under the compartment and the time that its header gave.
  claim before State.add_batch(_, compartment, batch, _) {
    any protocol.parse_request(_) returned request {
      request is :batch(header)
        and compartment == header.compartment
        and read_batch(header: header) returned batch
    }
  }

  // A trip is begun, ended, amended or signed off just as the request said.
  claim before State.begin_trip(_, trailer, name, trip, _) {
    any protocol.parse_request(_) returned request { request == :begin_trip(trailer, name, trip) }
  }

  claim before State.end_trip(_, trailer, name, end, _) {
    any protocol.parse_request(_) returned request { request == :end_trip(trailer, name, end) }
  }

  claim before State.amend_trip(_, trailer, name, end, _, _) {
    any protocol.parse_request(_) returned request { request == :amend_trip(trailer, name, end) }
  }

  claim before State.sign_off(_, trailer, name, signoff, end) {
    any protocol.parse_request(_) returned request {
      request == :sign_off(trailer, name, signoff.decision, signoff.breaches, end)
    }
  }

  // A sign-off's `OK` comes once the store has saved it.
  claim if succeeds {
    any protocol.parse_request(_) returned request {
      request is not :sign_off(_, _, _, _, _)
        or (change returned _ and any State.sign_off(_, _, _, _, _) returned _ { true })
    }
  }

  // So does an amendment's.
  claim if succeeds {
    any protocol.parse_request(_) returned request {
      request is not :amend_trip(_, _, _)
        or (change returned _ and any State.amend_trip(_, _, _, _, _, _) returned _ { true })
    }
  }

  // A truck's `OK` has the count of its new readings, and comes once the store has saved them.
  claim if succeeds and caller is :truck(_) {
    change returned _ and any State.add_batch(_, _, _, _) returned added { result == "OK {added}" }
  }

  request = protocol.parse_request(connection.read_line(max_line_size))
  if not caller.may_make(request) { fail Rejection.denied }

  match request {
    :batch(header) => {
      batch = read_batch(edit connection, header)
      added = change((state, now) => state.add_batch(header.compartment, batch, now))
      "OK {added}"
    }
    :begin_trip(trailer, name, trip) => {
      if not tokens.has_trailer(trailer) { fail Rejection.missing }
      change((state, now) => state.begin_trip(trailer, name, trip, now))
      "OK"
    }
    :end_trip(trailer, name, end) => {
      change((state, now) => state.end_trip(trailer, name, end, now))
      "OK"
    }
    :amend_trip(trailer, name, end) => {
      :staff(member) = caller else panic("only staff may amend a trip")
      change((state, now) => state.amend_trip(trailer, name, end, member, now))
      "OK"
    }
    :sign_off(trailer, name, decision, breaches, end) => {
      :staff(member) = caller else panic("only staff may sign off")
      change((state, now) => {
        state.sign_off(trailer, name, Signoff { decision, member, at: now, breaches }, end)
      })

      "OK"
    }
    :query(query) => {
      now = minutes.of(Clock.now())
      lines = store.read_state(database.state(), state => queries.run(state, query, now))
      (["OK {lines.size}"] + lines).join("\n")
    }
  }
}

fn read_batch(edit connection: listener.Connection, header: BatchHeader) -> History {
  claim if succeeds {
    result.start == header.start and result.readings.size == header.size
  }

  var lines = List<Reading?>()
  for _ in 0..header.size {
    lines.push(protocol.parse_reading(connection.read_line(max_line_size)))
  }

  History { start: header.start, readings: lines }
}

// Runs `apply` on a draft of the State, and waits until its edits are on disk. If it fails, they're
// discarded.
fn change<T: Copy + Owned>(
  apply: pure fn(edit State, Minute) -> T fails Rejection allowing marks.Rows,
) -> T {
  claim if succeeds { saved_state.Database.change returned _ }

  database.change(rules.no_caller(), (state, tx) => apply(edit state, minutes.of(tx.now)))
}
