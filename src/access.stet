// Who may do what. A handler names one of these callers, and doesn't test roles itself.
import error
import json { Json }
import server/http { SignedIn }
import server/verbs

// Accounts are saved with their rank, so a role's rank must never change.
pub table Role | rank: Int | may_price: Bool | may_accept: Bool {
  estimator    | 0         | true            | false
  director     | 1         | true            | true
  admin        | 2         | false           | false
}

pub Role is Json

pub fn role_of(rank: Int) -> Role {
  Role.all.first_where(role => role.rank == rank) else panic("every account has a Role's rank")
}

// An estimator or a director, who may work on tenders and see their costs.
pub check Pricer { pub readonly caller: SignedIn<Text> }

pub Pricer is verbs.Caller<Text> {
  checks = Role.all.filter(role => not role.may_price).map(role => role.name)

  fn admit(take by: SignedIn<Text>, _given: (), edit _tx: verbs.NoDatabase) -> Pricer {
    if not role_of(by.role).may_price {
      fail error.forbidden("only an estimator or a director may do this", code: "wrong_role")
    }

    Pricer { caller: by }
  }
}

// A director, who may commit the firm to a price.
pub check Director { pub readonly caller: SignedIn<Text> }

pub Director is verbs.Caller<Text> {
  checks = Role.all.filter(role => not role.may_accept).map(role => role.name)

  fn admit(take by: SignedIn<Text>, _given: (), edit _tx: verbs.NoDatabase) -> Director {
    if not role_of(by.role).may_accept {
      fail error.forbidden("only a director may do this", code: "wrong_role")
    }

    Director { caller: by }
  }
}
