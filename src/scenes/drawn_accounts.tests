// Has drawn callers add, change and close accounts, and compares the replies, the list and what
// each token can do with a plain model.
import json { Json }
import random
import server/scenarios { Reply, TestClient, as_user }

data Account is Json {
  id: Int,
  name: Text,
  role: Text,
  is_closed: Bool = false,
  has_token: Bool = false,
  added_by: Int? = none,
  token_by: Int? = none,
}

data Token { client: TestClient, id: Int, has_ended: Bool = false }

// The account with id n is at n - 1. `tokens` has every one that was ever issued.
data Team { accounts: List<Account>, tokens: List<Token> }

type Write = add(role: Text) | set_role(id: Int, role: Text) | close(Int) | issue_token(Int)

pub fn run(admin: TestClient, seed: u64) {
  var rng = random.new(seed)
  var team = Team {
    accounts: [Account { id: 1, name: "admin", role: "lead", has_token: true }],
    tokens: [Token { client: admin, id: 1 }],
  }

  for _ in 0..30 {
    caller = team.tokens[if rng.below(3) == 0 { 0 } else { rng.below(team.tokens.size) }]
    id = 1 + rng.below(team.accounts.size + 1)
    role = if rng.below(3) == 0 { "excavator" } else { "lead" }
    wanted: Write = match rng.below(8) {
      0..=1 => :add(role)
      2..=3 => :set_role(id, role)
      4 => :close(id)
      else => :issue_token(id)
    }

    reply = send(caller.client, wanted)
    answer = if reply.status() == 409 { reply.text_at("code") } else { "{reply.status()}" }
    expect answer == team.answer(caller, wanted)
    if reply.status() < 300 { team.apply(caller.id, wanted, reply) }

    expect json.decode_strict<List<Account>>(admin.get("/accounts").json_at("items"))
      == team.accounts
    for token in team.tokens {
      expect token.client.get("/accounts").status() == (team.refusal(token) else 200)
    }
  }
}

fn send(client: TestClient, wanted: Write) -> Reply {
  body = json.object()
  match wanted {
    :add(role) => client.post("/accounts", body.put("name", "Ana").put("role", role).finish())
    :set_role(id, role) => client.patch("/accounts/{id}", body.put("role", role).finish())
    :close(id) => client.delete("/accounts/{id}")
    :issue_token(id) => client.post("/accounts/{id}/token", "")
  }
}

// The status with which a route for leads turns this token away, if it does.
fn Team.refusal(self, token: Token) -> Int? {
  if token.has_ended { return 401 }
  if @accounts[token.id - 1].role == "lead" { none } else { 403 }
}

// Returns the reply's status, or its code if that's 409.
fn Team.answer(self, caller: Token, wanted: Write) -> Text {
  if @refusal(caller) is some(status) { return "{status}" }
  match wanted {
    :add(_) => "201"
    :set_role(1, _) | :close(1) => "first_lead"
    :issue_token(1) => "token_is_setting"
    :set_role(id, _) | :close(id) | :issue_token(id) if id > @accounts.size => "404"
    :set_role(id, _) | :issue_token(id) if @accounts[id - 1].is_closed => "account_closed"
    :set_role(_, _) | :close(_) => "204"
    :issue_token(_) => "201"
  }
}

fn Team.apply(edit self, by: Int, done: Write, reply: Reply) {
  match done {
    :add(role) =>
      @accounts.push(Account { id: @accounts.size + 1, name: "Ana", role, added_by: by })
    :set_role(id, role) => @accounts[id - 1].role = role
    :close(id) => {
      @end_tokens(id)
      @accounts[id - 1].is_closed = true
    }
    :issue_token(id) => {
      @end_tokens(id)
      @accounts[id - 1] = Account { ..@accounts[id - 1], has_token: true, token_by: by }
      bearer = "Bearer {reply.text_at("token")}"
      @tokens.push(Token {
        client: as_user("account {id}").with_header("authorization", bearer),
        id,
      })
    }
  }
}

fn Team.end_tokens(edit self, id: Int) {
  @accounts[id - 1] = Account { ..@accounts[id - 1], has_token: false, token_by: none }
  for edit token in @tokens {
    if token.id == id { token.has_ended = true }
  }
}
