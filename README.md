# How Much Can Really Close

Investors in a new fund often promise an amount on condition that they hold no more than a certain percentage of it. Trimming one promise shrinks the fund, which can put others over their limits. This web app keeps the list of investors, and works out how much of their money is usable once every limit holds.

- **Overview** has the usable total, how the trimming went, and how much each next signature would release.
- **Investors** is where relationship managers record promises and follow them to signature.
- **Review** is where legal counsel confirms terms or sends them back, and sees what changed since last time.
- **What if** tries several signatures at once, an investor dropping out, or a new one.
- **Activity** says who did what, and what it did to the total.

[NOTES.md](NOTES.md) has the rules, who may do what, and the open questions.

## Starting it
It's written in Stet, and needs Node 22.15 or later. One test script needs Python 3.9 or later.

    ADMIN_NAME=Ada ADMIN_EMAIL=ada@example.com ADMIN_PASSWORD=… stet run --watch

Sign in at http://127.0.0.1:8081, and under People, invite someone as legal counsel. `stet run` prints the mail that it would send. An admin can record promises, but nothing counts until counsel has confirmed it.

Anyone can create an account, and sees nothing about the fund until an admin gives it a role. Admins can demote or disable each other. They could also give the role of counsel to a second account of their own, which the app can't tell from another person.

To check it, run `stet prove --thorough` and `stet test --thorough --scripts`.

## What's proved
Of the calculation, in src/closing.stet and src/trimming.stet, for any list of investors whose sums don't overflow:
- It counts just those who have signed on confirmed terms, with the amounts and limits in those terms.
- No usable amount is over its investor's promise, or their percentage of the final total. That total is the sum of the usable amounts.
- No other amounts in whole euros keep everyone's terms and come to more.
- The trimming always ends.
- A preview gives the total and the newcomer's usable amount that closing with them does, and nobody else's amount goes down.

Of every change to the saved data, in src/state.stet and src/investor_rules.stet:
- New or changed terms are unconfirmed.
- Only counsel confirms terms or sends them back, in their own name. Nobody confirms terms that they were the last to write.
- Only an investor's manager or an admin changes anything else about them, and nobody deletes one.
- Each change to an investor adds a line to their history, in the name of whoever made it. No line is altered or removed.
- Only an admin sets the fund's name and target.

## What's only tested
- That each screen and the spreadsheet give the calculation the right investors, and show what it returns. The same goes for the rounds, the forecast, the money that would release everything, and who gains from a signature.
- That people can do what their roles allow, and that a line of history describes its change correctly.
- That counsel confirms just the terms that were on their screen, even during a race with an edit.
- That someone with no role learns nothing about the investors. Those tables are private to one module, and reading them takes a `Teammate`, which only src/access.stet can make.
- That no name is listed twice. The store checks that on every change, but can't tell that two spellings are the same investor.
- Reading amounts such as "25m", lost replies, restarts and accounts.
- A list of 1,000 investors, against a plain version of the trimming (test/large_fund.py).

## Stet's parts
The page uses the starter's look, extra/data_table, extra/diff_view, icons, avatars, dialogs, menus and toasts. It leaves out extra/sortable's board for the stages, since a signature moves the total and shouldn't be recorded by a stray drag, and widgets/combobox for handing over, since there are only a few managers to choose from. The bars are drawn by hand, as there's no part for charts.

## Putting it online
Stet's pages are experimental.

For a hosting service, run `stet release --verify --target x86_64-linux-gnu` and then `stet deploy docker`, which adds a Dockerfile and out/backup. Ship everything in out/, and give it these settings. `stet doc DEPLOY BACKUPS` has the rest.
- HOST=0.0.0.0 serves other machines, and PORT is 8080 by default. HOSTS lists the names that people call it by, separated by commas, such as notes.example.com or a router's nas.lan or nas.fritz.box. The server refuses any other, apart from an address or a local name such as localhost.
- STET_BEHIND_PROXY=https says that a proxy in front of it handles TLS. With no proxy, as on a local network, set it to `none`. Passwords and cookies then travel unencrypted.
- DATA is the folder that it saves in, which has to be on a disk that lasts. After the first start, set DATA_THERE=1, so that it won't start empty if that disk is missing. Back it up with `out/backup --from FOLDER --to NEW_FOLDER`, and never with cp.
- ADMIN_EMAIL and ADMIN_PASSWORD add an admin, whom the history calls ADMIN_NAME. Use an address that's yours, since its mail can reset the password. If no admin can sign in, a new address adds another.
- SMTP is the mail relay's HOST:PORT, or `log` to print the mail, and SMTP_LOGIN is user:password@HOST if it needs a login. MAIL_FROM is the sender's address, and SITE_URL is where a mail's links lead.

A release won't start on data in which two investors' names differ only in spacing, which the first release could let through. Its log has their ids, and nothing is changed. Rename one of them in the release that's serving, and deploy again.
