// Why a request was refused. The phone gets "refused", the case's name and its explanation.
pub table Refusal | explanation: Str {
  unknown         | "there is no such command"
  arguments       | "the command takes other arguments"
  name            | "a name is one word of up to 64 bytes, with no colon"
  number          | "a number is malformed, out of range or has over three decimals"
  token           | "that isn't a member's token"
  busy            | "too many wrong tokens, so try again later"
  exists          | "a part already has that name"
  full            | "there is no room for more"
}
