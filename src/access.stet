// Who may do what.
import net
import server/auth_throttle
import server/config
import ./protocol { Request }

pub type Role = reporter | staff

// A client that has signed in, and the name on its token.
pub data Caller { role: Role, name: Text }

pub data Tokens { reporters: config.Tokens, staff: config.Tokens }

pub fn read_tokens() -> Tokens {
  reporters = config.tokens_from_env("REPORTER_TOKENS")
  staff = config.tokens_from_env("STAFF_TOKENS")
  if reporters.overlaps(staff) {
    fail config.exit_error(2, "REPORTER_TOKENS and STAFF_TOKENS can't share a token")
  }

  Tokens { reporters, staff }
}

// Returns none unless the line is "AUTH role token", with a token for that role.
pub fn sign_in(socket: net.Conn, line: [u8], tokens: Tokens) -> Caller? {
  // A role is only given for a token that was found among that role's own, and with its name.
  claim if result is some(given) {
    any auth_throttle.verify_token_text(_, _, listed) returned :valid(owner) {
      given.name == owner
        and identical(listed, if given.role is :staff { tokens.staff } else { tokens.reporters })
    }
  }

  ["AUTH", role_name, token] = (try line.utf8()).words().list() else return none
  role = try Role.from_name(role_name)
  accepted = match role {
    :reporter => tokens.reporters
    :staff => tokens.staff
  }

  :valid(name) = auth_throttle.verify_token_text(socket, token, accepted) else return none
  Caller { role, name }
}

pub table may(role: Role, request: Request) -> Bool {
  :reporter | :report(_) => true
  :staff    | :withdraw(_) or :retire(_) or :close(_) or :suspects(_) or :query(_) => true
  _         | _          => false
}
