// Who may see and do what. State's tables are private, so queries and mutations get their rows from
// these functions, and don't test the caller themselves.
part of state

// A caller who has been given a role. Only this module can make one, so nothing can read about the
// fund without that test.
pub check Teammate { pub readonly id: Text, pub readonly role: Role }

// For a query.
pub fn viewer(user: User) -> Teammate { teammate(user.id, user.role) }

// For a mutation, where this is the same caller that `State.rules` judges.
pub fn actor(tx: Tx) -> Teammate { teammate(tx.user_id, tx.role) }

pub const no_access_yet = "An admin has yet to give you access to the fund."

fn teammate(id: Str, rank: Int) -> Teammate {
  role = roles.with_rank(rank)
  if role is :waiting { fail calls.forbidden(no_access_yet) }

  Teammate { id, role }
}

pub type Action = add_investor | set_fund | hold_closing | annul_closing

// Returns why the action isn't allowed, or none if it is. The first row that matches wins.
table refusal(action: Action, role: Role) -> Str? {
  :add_investor  | :manager or :admin => none
  :add_investor  | _                  => "Only a relationship manager or an admin can add an investor."
  :set_fund      | :admin             => none
  :set_fund      | _                  => "Only an admin can set the fund's name and target."
  :hold_closing  | :admin             => none
  :hold_closing  | _                  => "Only an admin can hold a closing."
  :annul_closing | :admin             => none
  :annul_closing | _                  => "Only an admin can annul a closing."
}

// The page is sent these answers, so it offers only what the server would allow.
pub fn Teammate.may(self, action: Action) -> Bool { refusal(action, @role) is none }

pub fn Teammate.permit(self, action: Action) {
  if refusal(action, @role) is some(reason) { fail calls.forbidden(reason) }
}

pub fn State.fund_details(self, _teammate: Teammate) -> Fund { @fund }

// Every investor who is saved, for claims to speak of.
pub spec fn State.saved_investors(self) -> [Investor] { @investors.entries().map(entry => entry.1) }

pub spec fn State.saved_investor(self, id: Str) -> Investor? { @investors.row(id) }

// The whole team sees every investor, since each one's limit depends on all the others.
pub fn State.all_investors(self, _teammate: Teammate) -> List<Investor> {
  claim identical(result, @saved_investors())

  @investors.all().values()
}

pub type InvestorAction = read | note | change | confirm | send_back

table investor_refusal(action: InvestorAction, role: Role, is_theirs: Bool) -> Str? {
  :read                  | _        | _    => none
  :note                  | :viewer  | _    => "A viewer can't write notes."
  :note                  | _        | _    => none
  :change                | :admin   | _    => none
  :change                | :manager | true => none
  :change                | _        | _    => "Only this investor's manager, or an admin, can change that."
  :confirm or :send_back | :counsel | _    => none
  :confirm or :send_back | _        | _    => "Only legal counsel can confirm terms or send them back."
}

fn Teammate.refusal_on(self, saved: Investor, action: InvestorAction) -> Str? {
  if investor_refusal(action, @role, saved.manager_id == @id) is some(reason) { return reason }
  match action {
    :confirm | :send_back if saved.stage is :withdrawn => "This investor has withdrawn."
    :confirm if saved.author_id == @id =>
      "You wrote these terms, so someone else has to confirm them."
    :confirm if saved.review is :confirmed(_) => "These terms have already been confirmed."
    else => none
  }
}

pub fn Teammate.may_on(self, saved: Investor, action: InvestorAction) -> Bool {
  @refusal_on(saved, action) is none
}

// Returns the investor, if the teammate may do `action` to them.
pub fn State.investor_to(self, teammate: Teammate, action: InvestorAction, id: Str) -> Investor {
  saved = @investors.get(id) else fail calls.not_found("There's no such investor.")
  if teammate.refusal_on(saved, action) is some(reason) { fail calls.forbidden(reason) }
  if saved.id != id { panic("an investor is saved under their own id") }
  saved
}

// Whether an account can be given investors to look after.
pub fn can_manage(member: members.Member) -> Bool {
  roles.with_rank(member.role) is :manager | :admin and not member.disabled and not member.invited
}

// A closing, for claims to speak of.
pub spec fn State.saved_closing(self, number: Int) -> Held? { @closings.row(number) }

// The closings that were held, with their numbers, newest first.
pub fn State.all_closings(self, _teammate: Teammate) -> List<(Int, Held)> {
  @closings.all().reversed().to_list()
}

pub fn State.held_closing(self, _teammate: Teammate, number: Int) -> Held? { @closings.get(number) }

pub fn State.latest_standing_closing(self, _teammate: Teammate) -> Held? {
  @closings.get(latest_standing_number(@closings))
}

// This is 0 if no closing stands.
pub fn State.latest_standing_number(self, _teammate: Teammate) -> Int {
  latest_standing_number(@closings)
}

// An annulled closing stays on record, so its number isn't used again.
pub fn State.next_closing_number(self, _teammate: Teammate) -> Int { @closings.size() + 1 }

pub fn State.annulment_of(self, _teammate: Teammate, number: Int) -> Annulment? {
  try @closings.read(number, held => copy held.annulment)
}

pub fn State.admitted_total(self, _teammate: Teammate) -> Int { admitted_total(@closings) }

// A line of the history, for claims to speak of.
pub spec fn State.saved_line(self, key: (Text, Text)) -> Entry? { @history.row(key) }

// An investor's history, newest first.
pub fn State.history_of(self, _teammate: Teammate, id: Str) -> List<((Text, Text), Entry)> {
  @history.all().under(id).reversed().to_list()
}

// What someone decides on: the terms with their review, the terms with the stage, or the manager.
pub type Subject = review | progress | assignment

fn is_change_to(event: Event, subject: Subject) -> Bool {
  match event {
    :edited(_, _) | :edited_and_unsigned(_, _) => subject is :review | :progress
    :confirmed(_) | :sent_back(_) => subject is :review
    :moved(_) => subject is :progress
    :handed_over(_) => subject is :assignment
    :added(_) | :planned(_) | :noted(_) | :admitted(_, _, _) | :annulled(_, _, _) => false
  }
}

// Every change has a line of history, and none is removed, so this never returns to an old value.
fn State.count_changes(self, id: Str, subject: Subject) -> Int {
  @history.all().under(id).values().count(entry => is_change_to(entry.event, subject))
}

// How many times the subject has changed. A decision carries this beside the values that were seen,
// or a late one would be accepted once they'd been changed and changed back.
pub fn State.revision(self, _teammate: Teammate, id: Str, subject: Subject) -> Int {
  @count_changes(id, subject)
}

// The same, for claims to speak of.
pub spec fn State.saved_revision(self, id: Str, subject: Subject) -> Int {
  @count_changes(id, subject)
}

const history_page_size = 40

// A page of everyone's history, newest first. The first cursor is "".
pub fn State.history_page(
  self,
  _teammate: Teammate,
  cursor: Str,
) -> store.Page<((Text, Text), Entry)> {
  newest_first = @history.all_by(it => it.order).reversed()
  newest_first.page(cursor, history_page_size, (key, entry) => some((copy key, copy entry)))
}
