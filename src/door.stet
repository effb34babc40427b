// Decides whose part a new connection gets.
import net
import server/auth_throttle
import server/config
import ./script { Script, Voice, name_key }
import ./typed

// Without tokens, anyone who can reach the relay may take any part.
pub data Door { poem: Frozen<Script>, tokens: config.Tokens? }

pub table Denial | message: Str {
  not_joining    | "join first"
  unknown_name   | "that name isn't in the script"
  wrong_token    | "that isn't the token for that name"
  try_later      | "too many wrong tokens; try later"
}

pub fn Door.how_to_join(self) -> Str {
  if @tokens is none { "/join NAME" } else { "/join NAME TOKEN" }
}

pub fn Door.admit(self, socket: net.Conn, first_line: Str) -> Voice fails Denial {
  arguments = typed.join_arguments(first_line) else fail Denial.not_joining
  name = arguments.first() else fail Denial.not_joining
  if @tokens is some(tokens) {
    [_, token] = arguments else fail Denial.wrong_token
    check_token(socket, name, token, tokens)
  } else if arguments.size > 1 {
    fail Denial.unknown_name
  }

  @poem.find_voice(name) else fail Denial.unknown_name
}

fn check_token(socket: net.Conn, name: Str, token: Str, tokens: config.Tokens) {
  match auth_throttle.verify_token_text(socket, token, tokens) {
    :valid(owner) if name_key(owner) == name_key(name) => {}
    :valid(_) | :invalid => fail Denial.wrong_token
    :try_later => fail Denial.try_later
  }
}
