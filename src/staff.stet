// Who may use the server. Each role has its own tokens, and a token stands for one name.
import net
import server/auth_throttle
import server/config

// The mailroom takes letters in and sends messages out. A drafter answers the letters.
pub type Role = mailroom | drafter

// Only `Staff.sign_in` makes one.
pub type Caller { pub readonly role: Role, pub readonly name: Text }

pub type Staff { mailroom: config.Tokens, drafters: config.Tokens }

pub fn from_env() -> Staff {
  Staff {
    mailroom: config.tokens_from_env("MAILROOM_TOKENS"),
    drafters: config.tokens_from_env("DRAFTER_TOKENS"),
  }
}

// Returns none if the token is wrong, or if the client's address has had too many wrong tries.
pub fn Staff.sign_in(self, socket: net.Conn, role: Role, token: Str) -> Caller? {
  tokens = match role {
    :mailroom => @mailroom
    :drafter => @drafters
  }

  match auth_throttle.verify_token_text(socket, token, tokens) {
    :valid(name) => Caller { role, name }
    :invalid | :try_later => none
  }
}
