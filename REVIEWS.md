# Reviews

## 2027-01-09, at 72d8364
No bug was found.

### What was tried
- **The built server.** Four callers at once edited, confirmed, signed, withdrew, held and annulled, through 15 kills and restarts and 334 closings. After each restart, the usable total matched a plain trimming, the admitted amounts matched the latest closing that stood, and the history's totals joined up. Also odd names, formulas in the downloads, closings that don't exist, a visitor, and 1,000 investors with limits that add up to nearly or exactly 100%.
- **The page, in scenes.** Terms that changed under an open question to confirm or sign, with a note being saved, a lost reply, no network or an ended session. None was confirmed or signed unseen. Also odd limits, dates and addresses, saving terms unchanged, small changes of wording, Back, and What if.
- **The page, in Chromium.** The fund's screens with 1,000 investors, also at a phone's width. Annulling, downloading and holding again, and those same races with live updates stalled.

### For the owner to decide
Each of these was seen. The first three are gaps that README.md or NOTES.md names.

1. **Annulling can leave an investor over the limit that they signed, and block every later closing.** In the ticket's fund, Alder signs a limit of 45.84% after closing 2, so annulling that is refused. Editing the limit to 55% lets it through, though counsel hasn't confirmed that and Alder hasn't signed it. Alder then has 55% of the fund. If they won't sign, README.md's way out is refused ("the lowest limit allowed is 55%"), and so is withdrawing them. What cleared it was annulling closing 1 as well. Should the refusal warn of that? This goes with the open question in NOTES.md.
2. **An annulment leaves the mistaken signature in the next draft.** After "Damson never signed", the draft still admits Damson for €11m until someone takes the signature back. The ticket asks for that, and the dialog says that no signature changes, but the draft has no reminder.
3. **A name that only looks the same gets a second percentage.** Birch, and Birch with a Cyrillic В, each with a limit of 25%, get €27.5m each of €110m. That's 50% together, with no warning.
4. **An annulment's reason has no limit, and can never be changed.** With a 2 MB reason on a closing of 43 investors, a page of Activity is 80 MB, and took 22 seconds to show in Chromium on the loopback. Notes and objections are limited to 2,000 and 1,000 characters.
5. **While no closing stands, a closing's date has no lower bound.** 1927 in place of 2027 was accepted, and only an annulment can mend it.
6. **On a phone, the totals on Closings run into each other from about €10bn.** At 390 pixels, €244,786,295,430 is drawn over the "Added now" beside it. The rows are readable.

## 2027-01-09, at fbc17fc
No bug was found. This review looked where the one above didn't.

### What was tried
- **Accounts, on the built server.** Inviting an address that's in use, invited or disabled, old links, restarts with other admin settings, one person's request repeated by another, and a request from another site. An invitation arrived after its mail relay was down and the server was killed. It was then used over plain HTTP, with the settings for a local network.
- **Saved data.** Each file cut short, changed, emptied or removed, and a second server on the same folder. The data was whole, or the server refused to start, except that a journal cut in half starts with the earlier half, and a warning in the log. Upgrading from 66aff10 with twin names, and going back to 79d550b before and after an annulment, went as README.md says.
- **The page, in Chromium.** Two people editing the same terms. Typing through a reload, Back, a slow save, a handover, a colleague's decision and a change of user. Losing a role or an account with screens open. Four languages and time zones, odd due dates, and the list's search, sorting and filters. On some 130 rewritten wordings, counsel's card lost no word of the old or the new.
- **Size and odd text.** With 10,000 investors, half of them signed, each call that was timed took under half a second, including a closing and its annulment, and six screens each showed within two seconds. Also reasons of invisible spaces, names with control characters, and amounts that could be misread.
- **Not tried.** The Dockerfile and out/backup, since this copy of Stet lacks the tools that `stet deploy` needs.

### For the owner to decide
Each of these was seen, starting from the ticket's five investors before any closing. The first four are gaps that README.md or NOTES.md names.

1. **A closing admits money that nobody signed for, if an old release saved the signature.** In 66aff10, edit the signed Alder from €55m to €95m, and have counsel confirm that. After the upgrade, the draft has Alder at €95m with no warning, and Birch and Cedar get more because of it. Once it's held, the edit back to €55m is refused. This only matters if such a release was ever used. Should the draft mark those signatures, which the history can tell?
2. **An admin can confirm their own terms under counsel's name.** Ada invites a second address of hers as counsel, and names it Carl. She records €50m, confirms it from that account, and admits it. Activity says "Carl confirmed €50,000,000 with no limit", just as it does for the real Carl. NOTES.md trusts admins, but doesn't say that the record can then point at someone else. Two managers with one name also look the same under Hand over.
3. **A limit that's added only in the wording keeps the signature, and trims nothing.** Change the signed Alder's wording to "Only if Alder holds no more than 10%." Once counsel confirms it, a closing admits Alder for 55%, with no new signature. Only counsel's reading stands in the way.
4. **A name with its legal form gets a second percentage.** Birch and Birch S.A., each with a limit of 25%, get €42.5m each of €170m, with no warning. That's an easier slip than the Cyrillic letter above.
5. **Disabling an admin leaves their invitations open.** Bo invites a second address as an admin, and Ada then disables Bo. The link still works, and the new admin disables Ada. People lists the invitation, but not who sent it.
6. **A late change of role undoes a newer one.** In a scene, an admin's request to make Bo an admin is delayed by 20 seconds. Meanwhile, from another client, Bo is set to No access yet. Bo ends up an admin. Late decisions about investors are refused, but roles have no such check.
