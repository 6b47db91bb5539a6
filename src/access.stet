// Who may do what. Each role has its own list of tokens, and no role includes another: a monitor's
// token is on many machines, so it can't read the model, and people can't report for a machine.
import error
import settings
import server/auth
import server/config
import server/http { SignedIn }
import server/verbs { NoDatabase }

pub table Role | number: Int {
  monitor      | 1
  operator     | 2
  architect    | 3
}

pub type Tokens { monitors: config.Tokens, operators: config.Tokens, architects: config.Tokens }

pub fn tokens_from_settings() -> Tokens {
  monitors = config.tokens_from_env("MONITOR_TOKENS")
  operators = config.tokens_from_env("OPERATOR_TOKENS")
  architects = config.tokens_from_env("ARCHITECT_TOKENS")
  if is_shared(monitors, operators) or is_shared(monitors, architects) {
    fail settings.invalid("MONITOR_TOKENS", "has a name or a token that another role has too")
  }

  if is_shared(operators, architects) {
    fail settings.invalid("OPERATOR_TOKENS", "has a name or a token that another role has too")
  }

  Tokens { monitors, operators, architects }
}

// Callers with one name are one user to the library, and would get each other's stored responses.
fn is_shared(one: config.Tokens, other: config.Tokens) -> Bool {
  one.overlaps(other) or one.names().any(name => other.has(name))
}

pub fn Tokens.sign_in(self, request: http.SignInRequest) -> auth.SignIn<Text> {
  if auth.verify_token(request.bearer(), @monitors) is some(proof) {
    return auth.by_proof(proof, Role.monitor.number)
  }

  if auth.verify_token(request.bearer(), @operators) is some(proof) {
    return auth.by_proof(proof, Role.operator.number)
  }

  auth.by_proof(auth.verify_token(request.bearer(), @architects), Role.architect.number)
}

fn permit(caller: SignedIn<Text>, roles: [Role]) {
  if not roles.any(role => role.number == caller.role) { fail error.forbidden(code: "wrong_role") }
}

pub check Monitor { pub caller: SignedIn<Text> }

pub Monitor is verbs.Caller<Text> {
  checks = ["monitor"]
  fn admit(take by: SignedIn<Text>, _given: (), edit _tx: NoDatabase) -> Monitor {
    permit(by, [:monitor])
    Monitor { caller: by }
  }
}

pub check Operator { pub caller: SignedIn<Text> }

pub Operator is verbs.Caller<Text> {
  checks = ["operator"]
  fn admit(take by: SignedIn<Text>, _given: (), edit _tx: NoDatabase) -> Operator {
    permit(by, [:operator])
    Operator { caller: by }
  }
}

pub check Architect { pub caller: SignedIn<Text> }

pub Architect is verbs.Caller<Text> {
  checks = ["architect"]
  fn admit(take by: SignedIn<Text>, _given: (), edit _tx: NoDatabase) -> Architect {
    permit(by, [:architect])
    Architect { caller: by }
  }
}

// Someone who may see the model and its health.
pub check Viewer {}

pub Viewer is verbs.Caller<Text> {
  checks = ["operator or architect"]
  may_write = false
  fn admit(take by: SignedIn<Text>, _given: (), edit _tx: NoDatabase) -> Viewer {
    permit(by, [:operator, :architect])
    Viewer {}
  }
}
