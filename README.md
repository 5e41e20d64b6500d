# How Much Can Really Close

Investors in a new fund often promise an amount on condition that they hold no more than a certain percentage of it. Trimming one promise shrinks the fund, which can put others over their limits. This web app keeps the list of investors, and works out how much of their money is usable once every limit holds.

- **Overview** has the usable total, how the trimming went, and how much each next signature would release. While a closing stands, it has the admitted total too.
- **Investors** is where relationship managers record promises and follow them to signature.
- **Review** is where legal counsel confirms terms or sends them back, and sees what changed since last time, and any objection that still stands.
- **Closings** has a draft of the next closing, which an admin can hold, over those that were held. Each can be downloaded, and an admin can annul the latest that stands.
- **What if** tries several signatures at once, an investor dropping out, or a new one.
- **Activity** says who did what, and what it did to the total.

A closing admits each investor for what's usable that day, and later ones top up those who were trimmed. While it stands, an admitted investor can't be withdrawn, and their terms can't be cut below what they were admitted for. **Transfers and defaults aren't handled.** Nothing passes admitted money to another investor, or takes it back from one who doesn't pay.

A closing can't be dated in the future, before the latest one that stands, or before 1 January 2000. **A wrong year after that isn't caught,** such as 2017 for 2027 on a first closing, and only an annulment can mend it.

A closing is final, unless it was held by mistake and an admin annuls it, giving a reason. Everyone's admitted amount then goes back to what it was before. The closing stays on record, marked as annulled, and the one before it can be annulled in turn. Annulling changes no terms or stage, so take back a mistaken signature afterwards, or the next closing will count it again.

**A limit outranks an annulment, even if the closing then has to stand.** An annulment is refused if the smaller total would put someone over their present limit, or over the one that they had when they last counted, signed and confirmed. The refusal gives the lowest limit that would allow it. A higher limit than the one they signed only helps once counsel has confirmed it and they've signed it.

An admitted investor who won't sign their edited terms holds up the next closing. The way out is to edit the terms back to those they signed, have counsel confirm them, and record that signature again.

No investor is listed twice. Two names are the same if they have the same letters and digits in the same order, ignoring case, accents on Latin letters, and full-width forms. That rule has limits: "Fund I-A" and "Fund IA" are one, while "Alder" and "Alder S.A." are two. So are names with letters that only look alike, such as a Latin A and a Cyrillic one.

[NOTES.md](NOTES.md) has the rules, and who may do what.

## Starting it
It's written in Stet, and needs Node 22.15 or later. Four test scripts need Python 3.9 or later.

    ADMIN_NAME=Ada ADMIN_EMAIL=ada@example.com ADMIN_PASSWORD=… stet run --watch

Sign in at http://127.0.0.1:8081, and under People, invite someone as legal counsel. `stet run` prints the mail that it would send. An admin can record promises, but nothing counts until counsel has confirmed it.

Anyone can create an account, and sees nothing about the fund until an admin gives it a role. Admins can demote or disable each other, which withdraws the open invitations of the one who goes. Accounts that were already accepted stay, so look through People then. Admins could also give the role of counsel to a second account of their own, which the app can't tell from another person.

To check it, run `stet prove --thorough` and `stet test --thorough --scripts`. The tests in src/phones.tests need Chromium. So does one other, which only runs with `stet test --browser src/dossier.tests`.

## What's proved
The proofs are about the server, and no change skips them. They take Stet's store and sign-in on trust. They go by each account's role, and who can give a role is only tested. They say nothing of a call that panics, as one would if the promises came to some €900 trillion.

Of the calculation, in src/allocation.stet and src/trimming.stet, for any list of investors:
- It counts just those who are marked as signed and whose terms are confirmed, with the amounts and limits in those terms.
- No usable amount is over its investor's promise, or their percentage of the final total. That total is the sum of the usable amounts.
- No other amounts in whole euros keep everyone's terms and come to more.
- The order of the list makes no difference to the total, or to anyone's amount.
- The trimming always ends.
- A preview of one more investor has the total and the usable amount that adding them gives. Adding them lowers nobody else's amount.

Of the figures that the server sends, as src/figures.stet defines them:
- The overview has the total of the saved investors who count, and each one's own usable amount. It previews everyone who is ready to sign, once, with their own figures. Its forecast, its sum of promises and its list of those who are signed but unconfirmed are right too.
- If the next change records a signature that the overview previewed, the overview then has that total and that amount, the others have gained what it said, and none has lost (src/signing.stet).
- The list of investors and the spreadsheet's cells have a row for each investor, with their own name, amount, limit, admitted amount and usable amount, at that same total.
- The draft of the next closing has a row for each investor with usable money, and no others. Each row has that investor's own terms, admitted amount and usable amount.
- The draft is withheld only while an admitted investor doesn't count, and always then. Each such investor is named, with what they need.
- Each held closing that's sent has its saved date and rows. It's marked as annulled exactly when it was annulled, with the saved time and reason.
- While a closing stands, and only then, the overview has the admitted total, with what the next closing would add or who holds it up. An investor's screen has their own admitted amount.
- The previews on an investor's screen, in counsel's queue and in What if are right for the terms that they're about. So is each gain that an investor's screen lists for someone else.
- Each line of history that's sent is a saved one, with its event and its totals. An annulment's has that annulment's reason.

Of every change to the saved data, whatever code makes it, in src/state.stet and src/investor_rules.stet:
- New or changed terms are unconfirmed.
- No change to an investor's name, amount or limit leaves them signed. A signature that an earlier release saved may predate an edit.
- Only counsel confirms terms or sends them back, in their own name. Nobody confirms terms that they were the last to write.
- Only an investor's manager or an admin changes anything else about them, and nobody deletes one.
- Each change to an investor adds one line to their history, in the name of whoever made it. That line tells the whole change truly, including whether an edit took back a signature. No line is altered or removed.
- A new line's totals are those of the investors who counted just before and just after. Lines that are already saved aren't checked again.
- Only an admin sets the fund's name and target.
- Every admitted amount stays within its investor's promise, and their percentage of the admitted total. That goes by their terms as last edited, even if those aren't yet confirmed or signed.
- The admitted amounts add up to the total of the latest closing that stands. Only a closing raises one, and only an annulment lowers one. That an annulment raises nobody's amount, and leaves the right sum, is checked on every call, and not proved.
- An admitted investor can only be moved to Signed, or by an edit to Documents out.
- A closing's rows are the draft of that moment. It leaves every investor admitted for just their usable amount, so only on signed and confirmed terms, and changes nothing else about them.
- Only an admin holds a closing, in their own name. It takes the next number. Its date is no later than today, and no earlier than 1 January 2000 or the latest closing that stands. Which day it is in Luxembourg is only tested.
- Only an admin annuls a closing, in their own name, and only the latest that stands, with a reason of at most 1,000 characters. That puts everyone who has a row in it back at their "admitted before", and changes nothing else about any investor.
- An annulment leaves nobody over the limit that they had when they last counted. That limit is read from their history, and each true line is proved to be read rightly (src/agreed.stet). That the reading is given all of their lines, in order, is only tested. An earlier release's annulments aren't checked.
- No held closing is removed, or altered except to mark it as annulled. That mark is never changed or removed.

Of what people ask for, in src/review.stet, src/pipeline.stet, src/register.stet, src/admitted.stet and src/privacy.stet:
- Counsel's decision is accepted exactly when they may make it and their page is up to date: it has the saved terms, the last decision on them, and the count of changes to both. No edit can come between that check and the save, and nothing changes but that investor's review.
- Any other code that recorded a confirmation in the same way, by `State.record`, would also have to confirm just the terms that the page had (src/main.stet).
- New and edited terms are saved as they were sent. So is a stage, such as Signed, and only if the page had the saved terms and the count of changes. For this and for counsel's decisions, that the count catches a change that was undone is only tested.
- An edit of a signed investor's name, amount or limit moves them to Documents out. Any other edit keeps their stage.
- The check on an admitted investor's new terms refuses only those that their admitted amount would be over. The check on an annulment's limits refuses only one that would leave someone over their present limit, or the one that they last counted with. That these checks are given the right amounts, and so refuse nothing more, is only tested.
- A closing that's held has the number and rows that the page had, and the date that was given, and adds something.
- An annulment is of the closing that was asked for, and no other, and has the reason that was given.
- Anyone with a role gets the overview, the list and the closings. Someone with none always gets the same refusal, whatever they ask about the fund and whatever is saved. For the list of managers and the downloads, that's only tested.

## What's checked as it runs
- The rules about every change are also checked on each change, but for a history line's totals, that a closing is its draft, and that an annulment follows its rows, which are only proved. A new release checks the admitted amounts on the data that it starts with.
- On each annulment, that it raises nobody's amount, and that the amounts then add up to the total of the closing that stands before it, or to €0. Otherwise it panics, and saves nothing.
- On each change, that no two investors have the same name, as NOTES.md compares names.
- On each change, that each investor is saved under their own id, which the proof about a signature rests on. A new release checks this and the names on the data that it starts with.
- On each change, that only an admin sets someone else's name.
- On each change, that every open invitation with a known sender is from an admin who isn't disabled, and that a sender is only saved in their own name, and kept while the invitation is open.

## What's only tested
- All that the page does. That includes showing what the server sent, such as each part of a line of history, and sending, with a decision, the terms that were on the screen.
- That totals of twelve digits are whole and apart on each screen, at 15 widths from 320 pixels, in Chromium with the fonts that it has (src/phones.tests).
- Turning the spreadsheet's cells into a file, and the headings over them. All of a closing's download.
- That a closing or an annulment is accepted whenever it should be, the words of each refusal, and the lowest amount or limit that one gives.
- What each closing that stands added, on an investor's screen. That the Closings screen leaves out no closing, and who is offered Annul.
- The rounds, the money that would release everything, the order of each list, and the names of the team that are shown. Also who is in counsel's queue and among What if's choices, and that the history's pages leave out no line.
- That managers and admins can do what their roles allow, and that a follow-up, a handover or a note is saved as it was sent.
- That a late decision is refused after a change that was undone, and that other changes don't stop it (src/decisions.tests).
- That an objection stays on the card until a confirmation or a newer objection follows it (src/objections.tests).
- The server as a whole, against a plain list, on generated steps by each role (src/model.tests).
- That a visitor learns nothing about the investors, and that the list of managers and the downloads refuse someone with no role. Those tables are private to one module, and reading them takes a `Teammate`, which only src/access.stet can make.
- Which spellings are one name, and that a clash is refused in words, also in a rename or a race.
- Reading amounts such as "25m", lost replies, crashes, restarts, invitations, accounts and giving roles.
- That each new invitation gets a sender, and that removing an admin ends just their open ones, links and all (src/invitations.tests). That one from an earlier release stays open (test/before_agreed_limits.py).
- A list of 1,000 investors, two closings of it and their annulments, against a plain version of the trimming (test/large_fund.py).
- That data from before there were closings opens with none, and with nobody admitted (test/before_closings.py). That closings from before there were annulments stand, and can be annulled (test/before_annulments.py). That a limit which was signed under an earlier release stops an annulment, and that data still opens with one that went through, a longer reason or an earlier date (test/before_agreed_limits.py).

## Stet's parts
The page uses the starter's look, extra/data_table, extra/diff_view, icons, avatars, dialogs, menus and toasts. It leaves out extra/sortable's board for the stages, since a signature moves the total and shouldn't be recorded by a stray drag, and widgets/combobox for handing over, since there are only a few managers to choose from. The bars are drawn by hand, as there's no part for charts.

## Putting it online
Stet's pages are experimental.

For a hosting service, run `stet release --verify --target x86_64-linux-gnu` and then `stet deploy docker`, which adds a Dockerfile and out/backup. Ship everything in out/, and give it these settings. `stet doc DEPLOY BACKUPS` has the rest.
- HOST=0.0.0.0 serves other machines, and PORT is 8080 by default. HOSTS lists the names that people call it by, separated by commas, such as notes.example.com or a router's nas.lan or nas.fritz.box. The server refuses any other, apart from an address or a local name such as localhost.
- STET_BEHIND_PROXY=https says that a proxy in front of it handles TLS. With no proxy, as on a local network, set it to `none`. Passwords and cookies then travel unencrypted.
- DATA is the folder that it saves in, which has to be on a disk that lasts. After the first start, set DATA_THERE=1, so that it won't start empty if that disk is missing. Back it up with `out/backup --from FOLDER --to NEW_FOLDER`, and never with cp.
- ADMIN_EMAIL and ADMIN_PASSWORD add an admin, whom the history calls ADMIN_NAME. Use an address that's yours, since its mail can reset the password. If no admin can sign in, a new address adds another.
- SMTP is the mail relay's HOST:PORT, or `log` to print the mail, and SMTP_LOGIN is user:password@HOST if it needs a login. MAIL_FROM is the sender's address, and SITE_URL is where a mail's links lead.

Holding a closing sends its rows back to the server, which takes requests of up to 2 MB. That's over 10,000 investors with names of a usual length. For more, raise `max_body` in src/routes.stet.

When you upgrade:
- A release won't start on data in which two investors have the same name by today's rule, such as L'Aune and L’Aune, which earlier releases could let through. That includes anyone who has withdrawn, and two names with no letter or digit. Its log has their ids, and nothing is changed. Rename one of them in the release that's serving, withdraw it if it's a duplicate, and deploy again.
- A single saved name with no letter or digit stays, but has to be changed at the next edit of those terms.
- Investors who are already saved keep their stage, so no total changes. Their signature may predate an edit of their name, amount or limit, which their history shows.
- Once an edit has taken back a signature, going back to a release from before that rule takes a backup.
- Saved data starts with no closings. Once one has been held, going back to a release without closings takes a backup.
- Closings that are already saved all stand. Once one has been annulled, going back to a release without annulments takes a backup.
- What's already saved stays as it is, even an annulment that would now be refused, a reason of over 1,000 characters, or a date before 2000.
- **Admins should check the open invitations,** which People marks as Invited. Those from a release that didn't save their senders stay open, even when whoever sent them is disabled or demoted. Withdraw any that you don't expect, and send the others again to make them yours.
- While an invitation with a known sender is open, a release from before that rule refuses the data.
