// Who may record a difference, relabel a parcel, grade by hand and close an account.
import addr
import json
import settings
import server/auth
import server/auth_throttle
import server/config
import ./rejection { Rejection }
import ./units { Name }

// Only `log_in` can make one. Tokens are fixed at startup, so it's good for a whole connection.
pub check Supervisor { pub name: Name }

// The supervisors' tokens. The library keeps just their hashes, which can't be searched for in a
// reason, so `texts` has them too. They're spaced as a reason is, with one space between words.
pub type Tokens { hashed: config.Tokens, texts: List<Text> }

// Whether any supervisor's whole token is in this reason, even inside a longer word.
pub fn Tokens.appear_in(self, reason: Str) -> Bool { @texts.any(token => reason.contains(token)) }

// A shorter token could be guessed, or is a name that was put in its token's place.
const min_token_size = 16

// Without a supervisor, the first parcel that didn't reconcile could never leave.
pub fn read_tokens() -> Tokens {
  // The library only warns of a short token, and keeps just the hashes, so this reads them first.
  listed = tokens_in(settings.secret("SUPERVISORS")?.expose() else "")
  for token in listed { check_token(token) }

  hashed = config.tokens_from_env("SUPERVISORS")
  names = hashed.names()
  if names.is_empty() or names.any(name => Name.of(name) is none) {
    fail config.exit_error(
      2,
      "SUPERVISORS needs name:token pairs, with names of 1 to 32 letters, digits and - _ . /",
    )
  }

  Tokens { hashed, texts: listed.map(token => token.words().list().join(" ")) }
}

// Leaves out what's neither JSON nor a pair, which `config.tokens_from_env` refuses.
fn tokens_in(setting: Str) -> List<Text> {
  if not setting.trim().starts_with("\{") {
    return setting.split(',').filter_map(pair => "{try pair.cut(':').1}")
  }

  doc = json.parse_with(setting, json.Options { allow_duplicates: true }) catch _ { return [] }
  members = doc.root().as_object() else panic("it began with a brace")
  members.map(member => "{member.name}")
}

// The message shows no token and no name, since either could be the secret.
fn check_token(token: Str) {
  if token.size < min_token_size {
    fail config.invalid(
      "SUPERVISORS",
      "tokens need at least {min_token_size} bytes, and pairs go name:token (in JSON, each token maps to its name)",
    )
  }

  // The listener would take this token's LOGIN for a browser's request, and close the connection.
  if token.cut(' ').1?.strip_prefix("HTTP/") is some(version)
      and version.bytes.all(c => c is '0'..='9' | '.') {
    fail config.invalid("SUPERVISORS", "a token can't be one word and then an HTTP version")
  }
}

pub fn log_in(caller: addr.Addr, token: Str, tokens: Tokens) -> Supervisor {
  // Nobody logs in without a listed token, or under another name than that token's.
  claim if succeeds {
    any auth.verify_token_text(given, _) returned found {
      given == token and found?.subject == result.name
    }
  }

  // Neither refusal holds anything, so it can't tell of a token.
  claim succeeds or fails :token or fails :throttled

  // `auth_throttle.verify_token_text` only limits public addresses, and sorters call from private
  // ones.
  source = auth_throttle.from_forwarded(caller).unless_long_token_text(token)
  match auth_throttle.attempt(source, () => auth.verify_token_text(token, tokens.hashed)?.subject) {
    :valid(name) => Supervisor { name: Name.of(name) else panic("names are checked at startup") }
    :invalid => fail Rejection.token
    :try_later => fail Rejection.throttled
  }
}
