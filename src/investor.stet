// An investor, as they're saved.
import ../share/terms { Terms }

pub data Investor { id: Text, terms: Terms, manager_id: Text }
