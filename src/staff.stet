// Who may sign in, and what they may do. All staff may read everything.
import net
import server/auth_throttle
import server/config
import ./protocol { Request }

pub type Role = registrar | conservator

// Each token's name is the name of a role.
pub type Staff { tokens: config.Tokens }

pub fn from_env() -> Staff {
  tokens = config.tokens_from_env("STAFF")
  if tokens.names().any(name => Role.from_name(name) is none) {
    fail config.exit_error(2, "each entry in STAFF must be registrar:TOKEN or conservator:TOKEN")
  }

  Staff { tokens }
}

// Returns none unless the line is `LOGIN` and a valid token.
pub fn Staff.sign_in(self, socket: net.Conn, line: [u8]) -> Role? {
  // A role is granted only if the token was found to be one of that role's.
  claim if result is some(role) {
    any auth_throttle.verify_token_text(_, sent, _) returned outcome {
      line == "LOGIN {sent}".bytes and outcome is :valid(owner) and owner == role.name
    }
  }

  token = try (try line.utf8()).strip_prefix("LOGIN ")
  :valid(name) = auth_throttle.verify_token_text(socket, token, @tokens) else return none
  Role.from_name(name)
}

// Registrars say where things are, and conservators say how much light there is and may be.
// Returns none if all staff may make the request.
pub fn role_for(request: Request) -> Role? {
  match request {
    :query(_) => none
    :application(_) => :conservator
    :command(command) => match command {
      :add_room(..)
        | :set_maximum(..)
        | :retract_maximum(..)
        | :add_case(..)
        | :set_sensor(..)
        | :add_object(..)
        | :set_allowance(..)
        | :amend(..)
        | :cancel(..) => :conservator
      :move(..)
        | :retract_move(..)
        | :set_cover(..)
        | :retract_cover(..)
        | :add_group(..)
        | :remove_group(..) => :registrar
    }
  }
}
