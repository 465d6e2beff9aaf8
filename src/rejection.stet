import ./minutes { Minute }

// Why a request was rejected. A rejected request changes nothing.
pub type Rejection =
  | unknown           // There's no such command.
  | bad(Text)         // This part of the request is malformed or out of range.
  | future            // A time is ahead of the server's clock.
  | conflict(Minute)  // That minute already has a different reading.

pub fn Rejection.reply(self) -> Text {
  match self {
    :unknown => "ERR unknown"
    :bad(part) => "ERR bad {part}"
    :future => "ERR future"
    :conflict(minute) => "ERR conflict {minutes.format(minute)}"
  }
}
