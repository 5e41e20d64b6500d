// The people and the terms that the scenes share.
import server/scenarios { TestClient }
import ../share/amount { Amount }
import ../share/terms { Limit, Terms }
import ./people { invited }

pub fn manager(name: Str = "mia") -> TestClient { invited(name, :manager).0 }

pub fn counsel(name: Str = "carl") -> TestClient { invited(name, :counsel).0 }

pub fn terms_of(name: Str, millions: Int, limit: Limit? = none) -> Terms {
  Terms { name, amount: Amount { euros: millions * 1_000_000 }, limit }
}
