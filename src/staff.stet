// Who may change the boundaries. Only this module can make a Staff, and only from a valid token.
import net
import server/auth_throttle
import server/config
import ./protocol { Rejection }

pub type Staff { name: Text }

pub fn Staff.owner(self) -> Str { @name }

pub fn sign_in(socket: net.Conn, token: Str, tokens: config.Tokens) -> Staff {
  claim succeeds == auth_throttle.verify_token_text(socket, token, tokens) returned :valid(_)

  match auth_throttle.verify_token_text(socket, token, tokens) {
    :valid(name) => Staff { name }
    :invalid | :try_later => fail Rejection.denied
  }
}
