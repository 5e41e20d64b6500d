# Reviews

## 2027-01-09, at 72d8364
No bug was found.

### What was tried
- **The built server.** Four callers at once edited, confirmed, signed, withdrew, held and annulled, through 15 kills and restarts and 334 closings. After each restart, the usable total matched a plain trimming, the admitted amounts matched the latest closing that stood, and the history's totals joined up. Also odd names, formulas in the downloads, closings that don't exist, a visitor, and 1,000 investors with limits that add up to nearly or exactly 100%.
- **The page, in scenes.** Terms that changed under an open question to confirm or sign, with a note being saved, a lost reply, no network or an ended session. None was confirmed or signed unseen. Also odd limits, dates and addresses, saving terms unchanged, small changes of wording, Back, and What if.
- **The page, in Chromium.** The fund's screens with 1,000 investors, also at a phone's width. Annulling, downloading and holding again, and those same races with live updates stalled.

### For the owner to decide
Each of these was seen. The first three are gaps that README.md or NOTES.md names.

1. **Annulling can leave an investor over the limit that they signed, and block every later closing.** In the ticket's fund, Alder signs a limit of 45.84% after closing 2, so annulling that is refused. Editing the limit to 55% lets it through, though counsel hasn't confirmed that and Alder hasn't signed it. Alder then has 55% of the fund. If they won't sign, README.md's way out is refused ("the lowest limit allowed is 55%"), and so is withdrawing them. What cleared it was annulling closing 1 as well. Should the refusal warn of that? This goes with the open question in NOTES.md.
2. **An annulment leaves the mistaken signature in the next draft.** After "Damson never signed", the draft still admits Damson for €11m until someone takes the signature back. The ticket asks for that, and the dialog says that no signature changes, but the draft has no reminder.
3. **A name that only looks the same gets a second percentage.** Birch, and Birch with a Cyrillic В, each with a limit of 25%, get €27.5m each of €110m. That's 50% together, with no warning.
4. **An annulment's reason has no limit, and can never be changed.** With a 2 MB reason on a closing of 43 investors, a page of Activity is 80 MB, and took 22 seconds to show in Chromium on the loopback. Notes and objections are limited to 2,000 and 1,000 characters.
5. **While no closing stands, a closing's date has no lower bound.** 1927 in place of 2027 was accepted, and only an annulment can mend it.
6. **On a phone, the totals on Closings run into each other from about €10bn.** At 390 pixels, €244,786,295,430 is drawn over the "Added now" beside it. The rows are readable.
