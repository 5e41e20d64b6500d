// Keeping each investor to a name of their own.
part of state

pub data InvestorIndexes { name: store.Index<Text> }

// An investor who was listed twice would get their percentage twice.
pub InvestorIndexes is store.Indexes<Text, Investor> {
  fn add_keys(edit self, _id: Text, investor: Investor) {
    @name.add_unique(name_key(investor.terms.name))
  }
}

// InvestorName can't say this, since the history may have such a name, and has to stay readable.
fn check_has_name(investor: Investor) {
  if name_key(investor.terms.name).is_empty() { fail calls.invalid("Enter a name.", field: "name") }
}

// The index would refuse a second one too, but not in words.
fn State.check_name_is_free(self, investor: Investor) {
  same_name = @investors.find(it => it.name, name_key(investor.terms.name))
  if same_name is some((id, other)) and id != investor.id {
    fail calls.invalid("{other.terms.name} is already on the list.", field: "name")
  }
}
