// Who may connect, and which of them are leads.
import net
import server/auth_throttle
import server/config
import ./gear { Name }
import ./refusal { Refusal }

pub type Crew { tokens: config.Tokens, leads: List<Text> }

// Only `sign_in` can make one.
pub type Member { pub readonly name: Name, pub readonly is_lead: Bool }

pub fn from_env(leads: [Text]) -> Crew {
  tokens = config.tokens_from_env("TOKENS")
  if tokens.names().any(name => Name.of(name) is none) {
    fail config.exit_error(2, "a name in TOKENS has to be 1 to 64 ASCII characters, with no spaces")
  }

  if not leads.all(lead => tokens.has(lead)) {
    fail config.exit_error(2, "each --lead has to be a name in TOKENS")
  }

  Crew { tokens, leads }
}

pub fn Crew.sign_in(self, socket: net.Conn, token: Str) -> Member {
  match auth_throttle.verify_token_text(socket, token, @tokens) {
    :valid(name) => Member {
      name: Name.of(name) else panic("the names were checked at startup"),
      is_lead: @leads.has(name),
    }
    :invalid => fail Refusal.not_signed_in
    :try_later => fail Refusal.try_later
  }
}
