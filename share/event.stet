// What can happen to an investor, as their history tells it.
import ./follow_up { FollowUp }
import ./stage { Stage }
import ./terms { Terms }

pub type Event =
  | added(Terms)
  | edited(was: Terms, now: Terms)
  | edited_and_unsigned(was: Terms, now: Terms)  // The edit also took back their signature.
  | confirmed(Terms)
  | sent_back(reason: Text)
  | moved(Stage)
  | planned(FollowUp)
  | handed_over(manager: Text)
  | noted(Text)
  | admitted(closing: Int, added: Int, now: Int)       // A closing gave them more.
  | annulled(closing: Int, taken_back: Int, now: Int)  // The reason is saved with the closing.
