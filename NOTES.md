# Notes

## Open questions
There are none.

## Rules that must always hold
### The money
- No investor's usable amount is more than they promised.
- No investor's usable amount is more than their percentage of the final total, even if that leaves the total at zero.
- The final total is the sum of the usable amounts, and nothing is trimmed without need: no larger total keeps every limit.
- Only an investor who is marked as signed, and whose present terms counsel has confirmed, counts.
- A signature never outlives a change to the name, amount or limit that it was recorded on, whoever makes the change and in whatever order requests arrive. Changing them back doesn't restore it. One that an earlier release left standing stays until the next such change.
- One more signature never lowers anyone's usable amount, and its preview is what then happens.
- Every total that's shown as today's is that of the investors who count, in whatever order they were added, and each usable amount is shown against its own investor.
- No investor is listed twice, since two entries would each get the whole percentage.

### Closings
- Every investor's admitted amount is within their present promise and their present percentage of the admitted total, whoever acts and in whatever order requests arrive.
- The admitted amounts add up to the admitted total, which is that of the latest closing that stands. A closing stands until it's annulled.
- A closing admits exactly what the admin saw, all of it or none, and only on signed, confirmed terms. It never lowers anyone's admitted amount.
- Holding a closing changes no terms, stage, confirmation or usable amount.
- Nothing that happens later alters a held closing, except to mark it as annulled. It then stays on record with its rows as they were, can't be brought back, and its number is never used again.
- Only an admin annuls a closing, and just the one that they chose, all of it or none. Nothing else lowers an admitted amount.
- No annulment leaves an investor over their present limit, or over the one that they had when they last counted, signed and confirmed, in whatever order requests arrive. A limit outranks an annulment, even if the closing then has to stand. One that an earlier release let through stays.
- Annulling a closing changes no terms, stage, confirmation or usable amount.
- Nobody withdraws an admitted investor, or moves them by hand to any stage but Signed, not even an admin.

### Confirmation
- Only counsel confirms terms or sends them back, and in their own name.
- Counsel confirms the terms that were on their screen, and never ones that have changed since, even if they were then changed back.
- Any change to the terms removes the confirmation: to the legal name, the amount, the limit or the wording. Changing them back doesn't restore it.
- An objection stays in front of counsel until it's followed by a confirmation or a newer objection.
- Nobody confirms terms that they were the last to write, even after a change of role.

### The record
- Only an investor's own manager, or an admin, changes their terms, stage, follow-up or manager.
- Every change to an investor goes in the history, under the name of whoever made it. Nobody can alter the history, or delete an investor.
- A line of history tells its own change and all of it, with the fund's usable total just before and just after.

### Who may do what
| | Sees the fund | Writes notes | Adds investors | Changes an investor | Confirms terms | Holds and annuls closings, sets the target, gives roles |
|-|-|-|-|-|-|-|
| A visitor, or someone waiting for a role | no | no | no | no | no | no |
| Viewer | yes | no | no | no | no | no |
| Relationship manager | yes | yes | yes | their own | no | no |
| Legal counsel | yes | yes | no | no | yes | no |
| Admin | yes | yes | yes | any | no | yes |

Nobody gets a role by accepting an invitation whose known sender has since been disabled or demoted.

## Other rules
- Amounts are whole euros, from €1 to €100 billion. A trimmed amount is rounded down, so that it's never over its limit.
- A limit is from 0.01% to 100%, with at most two decimals. A blank one means no limit.
- Each investor has a limit of their own. Two entities that share one should be entered as one investor.
- Two names are the same investor if they have the same letters and digits in the same order, ignoring case, accents on Latin letters, and full-width forms. A name needs at least one letter or digit, and is saved and shown as typed. Someone who has withdrawn keeps their name.
- In comparing names, a stroke or a hook is an accent, so ø is o. Other forms of letters and digits are the plain ones, so ß is ss, œ is oe, Ⅱ is II and ² is 2. Signs such as & and ™ are left out.
- An investor may be marked as signed before counsel has confirmed their terms. They count once both are done.
- An edit that changes a signed investor's name, amount or limit, however slightly, moves them to Documents out, whatever counsel has said. The form warns of that, and the edit's one line of history says that it took back the signature. An edit of the wording alone, or at another stage, moves nobody.
- What the confirmed promises would come to if they were all signed is shown beside the total, as a forecast.
- Moving an investor, planning a follow-up, writing a note or handing the investor to a colleague keeps counsel's confirmation.
- Counsel may take back a confirmation, by sending the terms back with a reason. Terms that were sent back return to counsel when they're edited, and counsel may also confirm them as they are.
- The card shows the latest objection, with who made it and when, in Review and on the investor's own screen. After an edit it's marked as made before that edit, and blocks nothing.
- Sending terms back, moving an investor and handing one over are refused, as a confirmation is, if what they rest on has changed since it was shown, even if it was then changed back. A note or a follow-up stops none of them.
- An investor who drops out, or was entered by mistake, is marked as withdrawn unless they've been admitted, and can be brought back. Their terms can't be reviewed meanwhile.
- A follow-up is overdue from the day after its date, in Luxembourg. A date that has passed is accepted, and shows as overdue.
- An amount may be typed as 25,000,000, 25 000 000, 25m, 250k or 1.2bn. One that could be misread, such as 25.000, 2,5m or 1.500m, is refused.
- The overview previews only investors whose terms are confirmed. An investor's own screen, the review queue and What if also show what unconfirmed terms would do, and say that they're unconfirmed.
- The fund's target is compared with the usable total, and has no bearing on the trimming.
- On every screen, from 320 pixels wide, each total of up to €999,999,999,999 is whole, on one line and clear of its neighbours, and the page doesn't scroll sideways. Totals that don't fit side by side go under each other. A table that's too wide scrolls in its own box.
- The number beside Review counts the terms that wait for that person: for counsel, those to confirm, and for a manager or an admin, those that were sent back and that they may edit.
- An investor can be handed to a relationship manager or an admin who has accepted their invitation and isn't disabled. Someone who leaves keeps their investors until an admin hands them over.
- An admin may withdraw an invitation until it's accepted. That ends its link, and whoever then joins with that address has no role.
- An invitation belongs to whoever last sent it. Changing its role doesn't send it, and nor does the invitee's asking for a new link.
- When an admin is disabled or given another role, each invitation of theirs that isn't yet accepted is withdrawn with it, whatever role it offers. Enabling or promoting them again brings none back. Accounts that were accepted stay, and so do invitations with no known sender.
- Admins are trusted to stay out of counsel's work. Nothing stops one from making a second account of their own counsel, and Activity doesn't show who gave whom a role.

### Holding a closing
- The draft of the next closing has a row for each investor whose usable amount today is above €0, and admits them for that amount. Rows go by what's added, largest first, and then by name as a reader would sort them, whatever the case or accents.
- A row is a newcomer's if they had nothing before, a top-up if they had something and get more, and otherwise unchanged.
- There's no draft while any admitted investor doesn't count. Each of them is named, with what they need: counsel's confirmation, a signature or both.
- The admin is warned that a closing is final unless it's annulled. Its date is today in Luxembourg unless they change it, and can't be in the future, before 1 January 2000, or before that of the latest closing that stands. Closings are numbered from 1.
- A closing is refused in words if there's no draft, if it adds nothing, or if the draft's number or rows are no longer those on the admin's screen. So a late request can't bring back a closing that was annulled. A change that leaves both alone doesn't stop it. If they change on the screen while it's open, the admin's next press is stopped once, even if they've changed back.
- A held closing keeps its number, its date, who held it, and its rows as they were then. Anyone with a role can download the rows.
- Each investor whose admitted amount grows gets one line of history, in the admin's name, with the closing's number, what was added and what they now have. It bears the time when the closing was held, whatever date that was given.

### Annulling a closing
- An admin may annul the latest closing that stands, with a reason that isn't blank and has at most 1,000 characters. A longer one that an earlier release saved is shown whole. Each admitted amount goes back to that closing's "admitted before". The closing that stands before it is then the latest, and can be annulled in turn.
- It's refused in words if the chosen closing is already annulled, or a later one stands. It's also refused if it would leave anyone over their present limit, confirmed or not, or over the one that they last counted with. That refusal names each of them, with the lowest limit that would allow it, and says that a higher limit has to be confirmed and signed. An investor who is within both doesn't stop it, whether or not they count today.
- An annulled closing is marked with who annulled it, when and why. Its download has the same rows, and "annulled" in its name.
- Each investor whose amount falls gets one line of history, in the admin's name, with the closing's number, the reason, what was taken back and what they now have.

### Once admitted
- An investor is admitted while the closings that stand give them more than €0.
- An edit is refused if their admitted amount would be over the new promise, or over the new limit's percentage of the admitted total. Exactly at either is allowed. The refusal gives the lowest amount or limit that's allowed, or both if both are too low.
- Any other edit, or sending their terms back, stops them counting towards the usable total, but they stay admitted. Both forms warn that this holds up the next closing.
- While a closing stands, the overview has the admitted total, with what the next closing would add or who holds it up.
- The list of investors and its spreadsheet have a column of admitted amounts, even before the first closing. An admitted investor's screen has theirs, and each standing closing that added to it.
