// Why a request was rejected. The client gets "ERR", the code's name and the message.

pub type Code =
  | unknown  // There's no such command.
  | usage    // The command has the wrong words after it.
  | bad      // A value is malformed or out of range.
  | missing  // Something that the request names doesn't exist.
  | full     // A quota has been reached.

pub data Rejection { code: Code, message: Text }

pub fn Rejection.new(code: Code, take message: Text) -> Rejection { Rejection { code, message } }
