// A plain model of accounts and their tokens, written from NOTES.md. It uses none of the server's
// code, and scenes/accounts.tests sends the same requests to both.
import json { Json }
import random

pub data Seat { town: Int, duty: Text }

// As it's listed.
pub data Account {
  id: Int,
  name: Text,
  role: Text,
  is_closed: Bool = false,
  has_token: Bool = false,
  token_issued_by: Int? = none,
  duties: List<Seat> = [],
}

pub Account is Json { writes_null = true }

pub type Request =
  | add(name: Text, role: Text)
  | issue(account: Int)
  | appoint(account: Int, seat: Seat)
  | dismiss(account: Int, town: Int)
  | close(account: Int)

pub data Token { account: Int, works: Bool = true }

// `tokens` has ADMIN_TOKEN, and then every token that was ever issued.
pub data Registry {
  accounts: List<Account> = [Account { id: 1, name: "admin", role: "staff" }],
  tokens: List<Token> = [Token { account: 1 }],
}

// There are towns 1 and 2. The request may name an account that hasn't been added.
pub fn Registry.draw(self, edit rng: random.Rng) -> Request {
  (account, town) = (1 + rng.below(@accounts.size + 1), 1 + rng.below(2))
  match rng.below(10) {
    0..=1 => :add("Person {@accounts.size + 1}", ["member", "staff", "staff"][rng.below(3)])
    2..=4 => :issue(account)
    5..=7 => :appoint(account, Seat { town, duty: ["engineer", "reviewer"][rng.below(2)] })
    8 => :dismiss(account, town)
    else => :close(account)
  }
}

// Returns the reply's status, and its code if it's a 409.
pub fn Registry.apply(edit self, token: Int, request: Request) -> Text {
  Token { account: caller, works } = @tokens[token]
  if not works { return "401" }
  if @accounts[caller - 1].role != "staff" { return "403" }

  match request {
    :add(name, role) => {
      @accounts.push(Account { id: @accounts.size + 1, name, role })
      "201"
    }
    :issue(id) => {
      edit account = @accounts.get(id - 1) else return "404"
      if id == 1 { return "409 admin_account" }
      if account.is_closed { return "409 account_closed" }
      account.has_token = true
      account.token_issued_by = caller
      @end_tokens(id)
      @tokens.push(Token { account: id })
      "201"
    }
    :appoint(id, seat) => {
      edit account = @accounts.get(id - 1) else return "404"
      if account.is_closed { return "409 account_closed" }
      account.duties.retain(held => held.town != seat.town)
      account.duties.push(seat)
      account.duties.sort_by(held => held.town)
      "204"
    }
    :dismiss(id, town) => {
      edit account = @accounts.get(id - 1) else return "404"
      if not account.duties.any(held => held.town == town) { return "404" }
      account.duties.retain(held => held.town != town)
      "204"
    }
    :close(id) => {
      edit account = @accounts.get(id - 1) else return "404"
      if id == 1 { return "409 admin_account" }
      account = Account { id, name: account.name, role: account.role, is_closed: true }
      @end_tokens(id)
      "204"
    }
  }
}

fn Registry.end_tokens(edit self, account: Int) {
  for edit token in @tokens {
    if token.account == account { token.works = false }
  }
}
