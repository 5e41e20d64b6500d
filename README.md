# How Much Can Really Close

Investors in a new fund often promise an amount on condition that they hold no more than a certain percentage of it. Trimming one promise shrinks the fund, which can put others over their limits. This web app keeps the list of investors, and works out how much of their money is usable once every limit holds.

Relationship managers record the promises and follow them to signature, and legal counsel confirms the terms. An investor counts once they are both signed and confirmed. An admin then holds a closing, which admits each investor for what is usable that day. Later closings top up those who were trimmed, and one that was held by mistake can be annulled. [NOTES.md](NOTES.md) has the rules, and says who may do what.

## An example
You need Stet, and Node 22.15 or later. Start the server in this folder, where it saves its data in data/.

    ADMIN_NAME=Ada ADMIN_EMAIL=ada@example.com ADMIN_PASSWORD=only-for-a-trial stet run

1. Open http://127.0.0.1:8080, and sign in with that address and password.
2. Under **People**, invite Carl, at carl@example.com, as legal counsel. The server prints his invitation instead of mailing it. Open its link in a private window, choose a password, and sign in there as Carl.
3. As Ada, go to **Investors** and record these four promises.

   | Name | Amount | Limit |
   |-|-|-|
   | Alder | 55m | |
   | Birch | 90m | 25 |
   | Cedar | 30m | 20 |
   | Damson | 11m | |

4. As Carl, go to **Review** and confirm the terms of all four.
5. As Ada, open Alder, Birch and Cedar in turn, press **They've signed**, and record the signature.
6. **Overview** now shows that €100,000,000 is usable, of the €175,000,000 that is signed. Alder has all of their €55,000,000, while Birch is trimmed to €25,000,000 and Cedar to €20,000,000.
7. The same screen previews Damson's signature. It would bring €11,000,000 and release €9,000,000 of trimmed money, for a new total of €120,000,000.
8. Under **Closings**, press **Hold this closing** and then **Hold it**. Closing 1 admits the three who signed, for €100,000,000 in all.

From there, **What if** tries several signatures at once, and **Activity** says who did what. Anyone can create an account, but sees nothing about the fund until an admin gives them a role.

## What's proved
Run `stet prove --thorough` to check the proofs. They are about the server, and take Stet's store and sign-in on trust. They go by each account's role, and say nothing of a call that panics, as one would if the promises came to some €900 trillion.

**The calculation** is proved for any list of investors (src/allocation.stet, src/trimming.stet and src/signing.stet).
- Only those who are signed and confirmed count. No usable amount is over its investor's promise, or their percentage of the final total, which is the sum of those amounts.
- No other amounts in whole euros keep everyone's terms and come to more. The trimming always ends, and the order of the list makes no difference.
- If the next change records a signature that the overview previewed, it gives just those figures, and lowers nobody's amount.

**The main figures that the server sends** are proved to be those of the saved data (src/figures.stet).
- That covers the overview's totals and usable amounts, and the usable and admitted amounts in the list and in its spreadsheet's cells. It covers the previews on the overview, on an investor's screen, in Review and in What if.
- The draft of a closing has the right row for each investor with usable money. It is withheld exactly when an admitted investor doesn't count, and each such investor is named.
- Each held closing that is sent has its saved date and rows, and the time and reason of any annulment. Each line of history that is sent has its saved event and totals.

**Every change to the saved data,** whatever code makes it, is proved to keep these rules (src/state/rules/).
- New or changed terms are unconfirmed, and no change of name, amount or limit leaves an investor signed.
- Only counsel confirms terms or sends them back, in their own name, and nobody confirms terms that they were the last to write.
- Only an investor's manager or an admin changes anything else about them, and nobody deletes one. Only an admin sets the fund's name and target.
- Each change to an investor adds one true line to their history, with its author and the usable totals before and after. No line is altered or removed.
- Only an admin holds a closing, which takes the next number and admits just the draft of that moment. It isn't dated before 2000, before the latest closing that stands, or after today.
- Only an admin annuls a closing, and only the latest that stands, with a reason of at most 1,000 characters. That puts everyone in it back at their row's "admitted before". A held closing is never otherwise altered or removed.
- Nothing else changes an admitted amount. Each stays within its investor's present promise, and their present percentage of the admitted total. An admitted investor can only be moved to Signed, or by an edit to Documents out.
- An annulment leaves nobody over their agreed limit, which is the one that they had when they were last both signed and confirmed. That limit is read from their history. Each line is proved to be read rightly, but that the reading gets all of the lines, in order, is only tested.

**Requests** are proved to do what was asked.
- Counsel's decision is accepted exactly when they may make it and their page is up to date, and it changes only that investor's review. Any code that records a confirmation by `State.record` has to confirm just the terms that the page had.
- Terms and stages are saved as they were sent, and a stage only if the page had the saved terms. A closing has the rows that the page had and the date that was given. An annulment is of the closing that was chosen, with the reason that was given.
- The checks on an admitted investor's new terms, and on an annulment's limits, refuse only what would break those terms or limits. That they are given the right amounts is only tested.
- Anyone with a role gets the overview, the list and the closings. Someone with no role always gets the same refusal, whatever they ask about the fund. For the downloads and the list of managers, that is only tested.

## What's checked as it runs
Most of the rules on saved data above are also checked as the server runs. The following ones are checked on every change that could break them, but aren't proved. If a check fails, nothing is saved.
- An annulment raises nobody's amount, and leaves amounts that add up to the total of the latest closing that then stands.
- No two investors have the same name, and each is saved under their own id.
- Only an admin sets someone else's name. An open invitation's saved sender is whoever last sent it, and is still an admin.

## What's only tested
Run the tests with `stet test --thorough --scripts`, which needs Chromium and Python 3.9 or later. One more runs only with `stet test --browser src/dossier.tests`.
- All that the page does is only tested, including the example above, and that large totals fit on narrow screens.
- So are the words and figures in each refusal, the explanation of the trimming, the team's names that are shown, and what each closing added on an investor's screen.
- So are the order of each list, who is in Review and among What if's choices, and that no closing or line of history is left out.
- So are the downloaded files, reading amounts such as "25m", which spellings are one name, and which day it is in Luxembourg.
- So are accounts, invitations, giving roles, and that a visitor learns nothing about the fund.
- Tests show that what should be accepted is, that follow-ups, handovers and notes are saved as they were sent, and that an objection stays in front of counsel. They also show that a late decision is refused after a change that was undone.
- The whole server is compared with a plain model on generated steps, and is tried with races, lost replies, crashes and restarts.
- The scripts in test/ run a fund of 1,000 investors, and open data that three earlier releases saved.

## Known limits
- Transfers and defaults aren't handled. Nothing passes admitted money to another investor, or takes it back from one who doesn't pay.
- A limit that's only in the wording trims nothing, so counsel has to catch it.
- Each investor has a limit of their own, so enter two entities that share one as a single investor.
- Names are compared by their letters and digits. So "Fund I-A" and "Fund IA" are one investor, while "Alder" and "Alder S.A." are two, and so are names that differ by a Latin A and a Cyrillic one.
- A signature that an early release kept through an edit gets into a closing with no warning. Only the investor's history shows it.
- A wrong year from 2000 on isn't caught, such as 2017 for 2027 on a first closing, and only an annulment can mend it.
- After an annulment, a mistaken signature is in the next draft until it's taken back.
- A closing that was held by mistake has to stand for as long as annulling it would put someone over their limit.
- An admitted investor who won't sign their edited terms holds up the next closing. The way out is to edit the terms back, have counsel confirm them, and record the signature again.
- Of two changes of role, the one that arrives last wins.
- Two of the team can have the same name, and the history shows only names.
- Admins are trusted to stay out of counsel's work. Nothing stops one from making a second account of their own counsel, and Activity doesn't show who gave whom a role.
- A role that an admin raised on someone else's invitation outlasts that admin. So do the accounts of those who accepted their invitations, so look through People after removing an admin.
- A closing's rows have to fit in a request of 2 MB, which is over 10,000 investors with names of a usual length. For more, raise `max_body` in src/routes.stet.

## Putting it online
Stet's pages are experimental.

For a hosting service, run `stet release --verify --target x86_64-linux-gnu` and then `stet deploy docker`, which adds a Dockerfile and out/backup. Ship everything in out/, and give it these settings. `stet doc DEPLOY BACKUPS` has the rest.
- HOST=0.0.0.0 serves other machines, and PORT is 8080 by default. HOSTS lists the names that people call it by, separated by commas, such as notes.example.com or a router's nas.lan or nas.fritz.box. The server refuses any other, apart from an address or a local name such as localhost.
- STET_BEHIND_PROXY=https says that a proxy in front of it handles TLS. With no proxy, as on a local network, set it to `none`. Passwords and cookies then travel unencrypted.
- DATA is the folder that it saves in, which has to be on a disk that lasts. After the first start, set DATA_THERE=1, so that it won't start empty if that disk is missing. Back it up with `out/backup --from FOLDER --to NEW_FOLDER`, and never with cp.
- ADMIN_EMAIL and ADMIN_PASSWORD add an admin, whom the history calls ADMIN_NAME. Use an address that's yours, since its mail can reset the password. If no admin can sign in, a new address adds another.
- SMTP is the mail relay's HOST:PORT, or `log` to print the mail, and SMTP_LOGIN is user:password@HOST if it needs a login. MAIL_FROM is the sender's address, and SITE_URL is where a mail's links lead.

## Upgrading
- A release won't start on data in which two investors have the same name by today's rule, such as L'Aune and L’Aune, which earlier releases let through. That includes anyone who has withdrawn, and two names with no letter or digit. Its log has their ids. Rename one of them in the release that's serving, withdraw it if it's a duplicate, and deploy again. A single name with no letter or digit has to be changed at the next edit of those terms.
- What's already saved stays as it is, so no total changes. That goes even for a signature that predates an edit, an annulment that would now be refused, a reason of over 1,000 characters, or a date before 2000.
- **Admins should check the open invitations,** which People marks as Invited. Those from a release that didn't save their senders stay open, even when the sender is disabled or demoted. Withdraw any that you don't expect, and send the others again to make them yours.
- Going back to an earlier release takes a backup if the data has something that it didn't know: an edit that took back a signature, a closing or an annulment. A release from before senders were saved also refuses the data while an invitation with a known sender is open.

## Stet's parts
The page uses the starter's look, extra/data_table, extra/diff_view, icons, avatars, dialogs, menus and toasts. It leaves out extra/sortable's board for the stages, since a signature moves the total and shouldn't be recorded by a stray drag, and widgets/combobox for handing over, since there are only a few managers to choose from. The bars are drawn by hand, as there's no part for charts.
