// The evidence that a label's connection has shown a token. It has a module to itself so that
// `issue` is the only way to get one.
import net
import server/auth_throttle
import server/config
import ./words { Name }

pub type Badge { pub readonly label: Name, pub readonly socket: net.ConnId }

pub fn issue(socket: net.ConnId, label: Name, token: Str, tokens: config.Tokens) -> Badge? {
  claim (result is not none)
    == (auth_throttle.verify_token_text(socket, token, tokens) returned :valid(_))
  claim if result is some(badge) { badge.label == label and badge.socket == socket }

  :valid(_) = auth_throttle.verify_token_text(socket, token, tokens) else return none
  Badge { label, socket }
}
