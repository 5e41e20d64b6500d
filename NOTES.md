# Notes

## Rules that must always hold
They hold whoever acts, and in whatever order requests arrive.

### The money
- No investor's usable amount is more than they promised, or more than their percentage of the final total, even if that leaves the total at zero.
- The final total is the sum of the usable amounts, and nothing is trimmed without need: no larger total keeps every limit.
- Only an investor who is marked as signed, and whose present terms counsel has confirmed, counts.
- An edit that changes a signed investor's name, amount or limit, however slightly, takes back their signature and moves them to Documents out. Changing the terms back doesn't restore it, and no other edit moves anyone.
- One more signature never lowers anyone's usable amount, and its preview is what then happens.
- Every total that's shown as today's is that of the investors who count, in whatever order they were added, and each usable amount is shown against its own investor.
- No investor is listed twice, since two entries would each get the whole percentage.

### Closings
- A closing stands until it's annulled. The admitted amounts add up to the admitted total, which is that of the latest closing that stands.
- Every investor's admitted amount is within their present promise and their present percentage of the admitted total, whether or not those terms are confirmed or signed.
- A closing admits exactly what the admin saw, all of it or none, and only on signed, confirmed terms. It never lowers anyone's admitted amount.
- Only an admin annuls a closing, and just the one that they chose, all of it or none. It has to be the latest that stands. Each admitted amount goes back to that closing's "admitted before", and nothing else lowers one.
- An annulment is refused if it would leave anyone over their present limit or their agreed limit, even if the closing then has to stand. The agreed limit is the one that they had when they were last both signed and confirmed. The refusal names each of them, with the lowest limit that would allow it, and says that a higher limit has to be confirmed and signed. Someone who is within both doesn't stop it, whether or not they count today.
- Neither holding nor annulling a closing changes any terms, stage, confirmation or usable amount.
- Nothing alters a held closing, except to mark it as annulled. It then stays on record with its rows, can't be brought back, and its number is never used again.
- Nobody withdraws an admitted investor, or moves them by hand to any stage but Signed, not even an admin.

### Confirmation
- Only counsel confirms terms or sends them back, and in their own name.
- Counsel confirms the terms that were on their screen, and never ones that have changed since, even if they were then changed back.
- Any change to the legal name, the amount, the limit or the wording removes the confirmation, and changing them back doesn't restore it. A move, a follow-up, a note or a handover keeps it.
- An objection stays in front of counsel until it's followed by a confirmation or a newer objection.
- Nobody confirms terms that they were the last to write, even after a change of role.

### The record
- Only an investor's own manager, or an admin, changes their terms, stage, follow-up or manager.
- Every change to an investor goes in the history, under the name of whoever made it. Nobody can alter the history, or delete an investor.
- A line of history tells its own change and all of it, such as that an edit took back a signature, with the fund's usable total just before and just after.

### Who may do what
| | Sees the fund | Writes notes | Adds investors | Changes an investor | Confirms terms | Holds and annuls closings, sets the target, gives roles |
|-|-|-|-|-|-|-|
| A visitor, or someone waiting for a role | no | no | no | no | no | no |
| Viewer | yes | no | no | no | no | no |
| Relationship manager | yes | yes | yes | their own | no | no |
| Legal counsel | yes | yes | no | no | yes | no |
| Admin | yes | yes | yes | any | no | yes |

When an admin is disabled or given another role, each open invitation that they're known to have sent is withdrawn in the same change, whatever role it offers. Enabling or promoting them again brings none back.

## Other rules
### Investors and their terms
- Amounts are whole euros, from €1 to €100 billion. A trimmed amount is rounded down, so that it's never over its limit.
- An amount may be typed as 25,000,000, 25 000 000, 25m, 250k or 1.2bn. One that could be misread, such as 25.000, 2,5m or 1.500m, is refused.
- A limit is from 0.01% to 100%, with at most two decimals. A blank one means no limit.
- A name has up to 120 characters, a wording or a note up to 2,000, and the reason for an objection or an annulment up to 1,000. A note or a reason can't be blank.
- A name needs at least one letter or digit, and is saved and shown as typed. Someone who has withdrawn keeps their name.
- Comparing names ignores case, accents on Latin letters, and full-width forms. A stroke or a hook is an accent, so ø is o. Other forms of letters and digits are the plain ones, so ß is ss, œ is oe, Ⅱ is II and ² is 2. Signs such as & and ™ are left out.
- An investor may be marked as signed before counsel has confirmed their terms.
- An investor who drops out, or was entered by mistake, is marked as withdrawn, and can be brought back. Their terms can't be reviewed meanwhile.
- Counsel may take back a confirmation, by sending the terms back with a reason. Terms that were sent back return to counsel when they're edited, and counsel may also confirm them as they are.
- Sending terms back, moving an investor and handing one over are refused, as a confirmation is, if what they rest on has changed since it was shown, even if it was then changed back. A note or a follow-up stops none of them.
- A follow-up is overdue from the day after its date, in Luxembourg. A date that has passed is accepted, and shows as overdue.

### The team
- An investor can be handed to a relationship manager or an admin who has accepted their invitation and isn't disabled. Someone who leaves keeps their investors until an admin hands them over.
- Admins can demote or disable each other.
- An admin may withdraw an invitation until it's accepted. That ends its link, and whoever then joins with that address has no role.
- An invitation belongs to whoever last sent it. Changing its role doesn't send it, and nor does the invitee's asking for a new link.

### Holding a closing
- The draft of the next closing has a row for each investor whose usable amount today is above €0. Rows go by what's added, largest first, and then by name as a reader would sort them, whatever the case or accents.
- A row is a newcomer's if they had nothing before, a top-up if they had something and get more, and otherwise unchanged.
- While there's no draft, each admitted investor who holds it up is shown with what they need: counsel's confirmation, a signature or both.
- The admin is warned that a closing is final unless it's annulled. Its date is today in Luxembourg unless they change it. Closings are numbered from 1.
- A closing is refused in words if there's no draft, if it adds nothing, or if the draft's number or rows are no longer those on the admin's screen. A change that leaves both alone doesn't stop it. If they change on the screen while it's open, the admin's next press is stopped once, even if they've changed back.
- A held closing keeps its number, its date, who held it, and its rows as they were then. Anyone with a role can download the rows.
- Each investor whose admitted amount grows gets one line of history, in the admin's name, with the closing's number, what was added and what they now have. It bears the time when the closing was held, whatever date that was given.

### Annulling a closing
- An annulment is refused in words if the chosen closing is already annulled, or a later one stands. After one, the closing that stands before it can be annulled in turn.
- An annulled closing is marked with who annulled it, when and why. Its download has the same rows, and "annulled" in its name.
- Each investor whose amount falls gets one line of history, in the admin's name, with the closing's number, the reason, what was taken back and what they now have.

### Once admitted
- An investor is admitted while the closings that stand give them more than €0.
- Their terms can be cut to exactly what they're admitted for. The refusal of a deeper cut gives the lowest amount or limit that's allowed, or both if both are too low.
- An edit that's allowed, or sending their terms back, stops them counting towards the usable total, but they stay admitted. Both forms warn that this holds up the next closing.

### What the screens show
- While a closing stands, the overview has the admitted total, with what the next closing would add or who holds it up.
- What the confirmed promises would come to if they were all signed is shown beside the usable total, as a forecast.
- The fund's target is compared with the usable total, and has no bearing on the trimming.
- The overview previews only investors whose terms are confirmed. An investor's own screen, the review queue and What if also show what unconfirmed terms would do, and say that they're unconfirmed.
- The form for editing terms warns if that could take back a signature.
- The card of an investor's terms shows the latest objection, with who made it and when, in Review and on the investor's own screen. After an edit it's marked as made before that edit, and blocks nothing.
- The number beside Review counts the terms that wait for that person: for counsel, those to confirm, and for a manager or an admin, those that were sent back and that they may edit.
- The list of investors and its spreadsheet have a column of admitted amounts, even before the first closing. An admitted investor's screen has theirs, and each standing closing that added to it.
- On every screen, from 320 pixels wide, each total of up to €999,999,999,999 is whole, on one line and clear of its neighbours, and the page doesn't scroll sideways. Totals that don't fit side by side go under each other. A table that's too wide scrolls in its own box.
