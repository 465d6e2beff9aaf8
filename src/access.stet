// Who is calling, and what they may do.
import net
import server/auth_throttle
import server/config
import ./protocol { Request }
import ./readings { Name }
import ./rejection { Rejection }

// A truck's token is listed under its trailer's name.
pub type Tokens { trucks: config.Tokens, staff: config.Tokens }

pub type Caller = truck(trailer: Text) | staff(name: Text)

pub fn read_tokens() -> Tokens {
  trucks = config.tokens_from_env("TRUCK_TOKENS")
  staff = config.tokens_from_env("STAFF_TOKENS")
  if trucks.overlaps(staff) {
    fail config.exit_error(2, "a truck has a staff member's token")
  }

  if trucks.names().any(name => Name.of(name) is none) {
    fail config.exit_error(2, "a name in TRUCK_TOKENS isn't a valid trailer name")
  }

  Tokens { trucks, staff }
}

pub fn Tokens.has_trailer(self, trailer: Str) -> Bool { @trucks.has(trailer) }

// Checks the first line of a connection.
pub fn Tokens.sign_in(self, socket: net.Conn, line: [u8]) -> Caller {
  // A caller's name and role are those under which their token is listed.
  claim if succeeds {
    any auth_throttle.verify_token_text(_, _, listed) returned outcome {
      match result {
        :truck(trailer) =>
          identical(listed, @trucks) and outcome is :valid(name) and name == trailer
        :staff(member) => identical(listed, @staff) and outcome is :valid(name) and name == member
      }
    }
  }

  text = line.utf8() else fail Rejection.denied
  match text.words().list() {
    ["TRUCK", token] => :truck(owner_of(socket, token, @trucks))
    ["STAFF", token] => :staff(owner_of(socket, token, @staff))
    else => fail Rejection.denied
  }
}

fn owner_of(socket: net.Conn, token: Str, tokens: config.Tokens) -> Text {
  match auth_throttle.verify_token_text(socket, token, tokens) {
    :valid(name) => name
    :invalid => fail Rejection.denied
    :try_later => fail Rejection.busy
  }
}

pub fn Caller.may_make(self, request: Request) -> Bool {
  // A truck can add to its own trailer's readings, and do nothing else.
  claim if self is :truck(own) {
    result == (request is :batch(header) and header.compartment.trailer == own)
  }

  claim if self is :staff(_) { result == (request is not :batch(_)) }

  match request {
    :batch(header) => self is :truck(trailer) and trailer == header.compartment.trailer
    :begin_trip(_, _, _)
      | :end_trip(_, _, _)
      | :amend_trip(_, _, _)
      | :sign_off(_, _, _, _, _)
      | :query(_) => self is :staff(_)
  }
}
