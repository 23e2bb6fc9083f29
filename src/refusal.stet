// Why a request was refused. The phone gets "refused", the case's name and its explanation.
pub table Refusal | explanation: Str {
  unknown         | "there is no such command"
  arguments       | "the command takes other arguments"
  name            | "a name is one word of up to 64 bytes, with no colon"
  number          | "a number is malformed, out of range or has over three decimals"
  token           | "that isn't a member's token"
  busy            | "too many wrong tokens, so try again later"
  exists          | "a part already has that name"
  missing         | "no part has that name"
  kind            | "that can't be done to a part of that kind"
  size            | "the friction table doesn't have that size"
  beyond          | "something would be past the end of the pipe"
  loop            | "those parts are joined already, so this would make a loop"
  apart           | "that point isn't on that pipe"
  full            | "there is no room for more"
}
