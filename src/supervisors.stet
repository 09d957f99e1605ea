// Who may record a difference.
import addr
import server/auth
import server/auth_throttle
import server/config
import ./rejection { Rejection }
import ./units { Name }

// Only `log_in` can make one. Tokens are fixed at startup, so it's good for a whole connection.
pub check Supervisor { pub name: Name }

// Without a supervisor, the first parcel that didn't reconcile could never leave.
pub fn read_tokens() -> config.Tokens {
  tokens = config.tokens_from_env("SUPERVISORS")
  names = tokens.names()
  if names.is_empty() or names.any(name => Name.of(name) is none) {
    fail config.exit_error(
      2,
      "SUPERVISORS needs name:token pairs, with names of 1 to 32 letters, digits and - _ . /",
    )
  }

  tokens
}

pub fn log_in(caller: addr.Addr, token: Str, tokens: config.Tokens) -> Supervisor {
  // Nobody logs in without a listed token, or under another name than that token's.
  claim if succeeds {
    any auth.verify_token_text(given, _) returned found {
      given == token and found?.subject == result.name
    }
  }

  // Neither refusal holds anything, so it can't tell of a token.
  claim succeeds or fails :token or fails :throttled

  // `auth_throttle.verify_token_text` only limits public addresses, and sorters call from private
  // ones.
  source = auth_throttle.from_forwarded(caller).unless_long_token_text(token)
  match auth_throttle.attempt(source, () => auth.verify_token_text(token, tokens)?.subject) {
    :valid(name) => Supervisor { name: Name.of(name) else panic("names are checked at startup") }
    :invalid => fail Rejection.token
    :try_later => fail Rejection.throttled
  }
}
