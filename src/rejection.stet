import ./minutes { Minute }

// Why a request was rejected. A rejected request changes nothing.
pub type Rejection =
  | denied            // The token is wrong, or its owner may not do that.
  | busy              // The client should try again later.
  | unknown           // There's no such command.
  | bad(Text)         // This part of the request is malformed or out of range.
  | future            // A time is ahead of the server's clock.
  | conflict(Minute)  // That minute already has a different reading.
  | missing           // There's no such trailer or trip.
  | exists            // The trailer has a different trip by that name.
  | ended             // The trip has already ended, at another time.
  | open              // The trip hasn't ended, so it can't be amended or signed off.
  | changed           // The trip may not have the end or the breaches that the sender saw.

pub fn Rejection.reply(self) -> Text {
  match self {
    :denied => "ERR denied"
    :busy => "ERR busy"
    :unknown => "ERR unknown"
    :bad(part) => "ERR bad {part}"
    :future => "ERR future"
    :conflict(minute) => "ERR conflict {minutes.format(minute)}"
    :missing => "ERR missing"
    :exists => "ERR exists"
    :ended => "ERR ended"
    :open => "ERR open"
    :changed => "ERR changed"
  }
}

// These can leave part of a request unread, so there's no telling where the next one begins.
pub fn Rejection.closes_connection(self) -> Bool { self is :denied | :busy | :unknown | :bad(_) }
