// Why a request was refused. A refused request changes nothing.

// The word that follows ERR in the reply.
pub type Code =
  | unknown  // There's no such command.
  | syntax   // The command's arguments are malformed.
  | missing  // Something that it names hasn't been described.
  | state    // It doesn't apply to things as they stand.
  | breaks   // It would break a version that's running, or the one that it starts.
  | limit    // It would go over one of the server's limits.

pub data Refusal { code: Code, message: Text, details: List<Text> = [] }

pub fn Refusal.new(code: Code, take message: Text) -> Refusal { Refusal { code, message } }
