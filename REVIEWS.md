# Reviews

## 9 January 2027, a second review, of commit 28fccf7

**Two bugs were found.** Neither loses data or changes a share.

### Bugs
1. **Searching the harvests for one by its name says that there's none.**
   - Input: offer a harvest of "Oryx", open Harvests, and type `Harvest 1` in its search box.
   - Right answer: the row that reads "Harvest 1: Oryx". That's what this list, the deliveries and the record call it, so it's what a member would look it up by.
   - What it did: "No results. Try other words, or fewer filters." Among twelve harvests, `Harvest 7`, `harvest` and the row's whole title, `Harvest 7: 1 oryx`, each found nothing. A bare `7` found it, with two others.
2. **Started as README.md says, an invitation's link opens a blank page.**
   - Input: in a fresh clone, run the command under "Starting it", which is `stet run --watch` with just ADMIN_EMAIL and ADMIN_PASSWORD. Sign in at port 8081, invite a@example.com, and open the link in the mail that's printed.
   - Right answer: the form "Choose a password". Inviting people is the first step that the app's first screen gives, and an invited address can't join in any other way.
   - What it did: the link was `http://127.0.0.1:8080/reset#…`. In Chromium that was empty after ten seconds, and after a reload. With 8081 in its place, the form showed. The link works with plain `stet run`, and with the built server.

### What was tried
The first review, below, covered the sharing rules, so this one looked elsewhere. Apart from the bugs, all of this held.
- **Accounts.** Joining with an invited address, before and after its link expired. Inviting an address that's taken, disabled or in other capitals. Two of the committee demoting each other at once, 20 times. ADMIN_EMAIL set to a member's, an invited or a disabled address, and three forms of SITE_URL.
- **The page, mostly in Chromium against the built server.** Searching, sorting and filtering, with commas, colons and clicks in names, and odd addresses. A session that ended under a half-typed report, typing during a slow save, and a reload and Back with a half-typed portion. Two people editing one village, and writing off the same portions. Weights such as `0,500` and `2.500` in seven locales, and a download for the season "2027/28".
- **The data.** The server refused to start on a log that was cut short, had a bit changed or was missing, and beside another server on the same folder. With 20 villages, 1,500 harvests and 500 passings on over 16 seasons, the season, the lists and the spreadsheet each took about 0.01 s or less.
- **Not tried:** a release, its backups, and a real mail relay.

### For the owner to decide
Each was seen, and the worst is first. None counts as a bug, and the first review's eleven still stand.

1. **Disabling one of the committee leaves their invitations working.** Cara invited another address to the committee, and was then disabled. Its link still worked, and that account had all of the committee's powers. The record and People show the invitation, but nothing warns of it. Should her invitations end with her access?
2. **Offer drops a portion that's typed but not yet added.** On a phone, a ranger filled in a prized 3 kg liver, and pressed "Offer to the villages" without pressing Add. The dialog's count and weight were the only sign. The harvest was offered for good without it, and no notice said so. Should Offer stop while that form is filled in?
3. **One ranger can change another's harvest with no trace.** Rita removed a 40 kg hindquarter from Rudi's draft, and the harvest then named only Rudi. She deleted another draft whole. The record had no line for either.
4. **The same harvest can be offered twice.** Two rangers each entered the same animals, date, permit and portions. Both were offered with no warning, and an offer can't be taken back.
5. **Adding a village rewrites the season's chart.** Harvests 1 and 2 were each "100% even". Once South was added, the chart called each "0% even", though South wasn't there to share in them.
6. **A village with no representative is still offered meat.** South's 54 kg and its prized cut counted as shared, with nobody to confirm them or say that they never came.
7. **Whoever runs the server can join the committee off the record.** A new ADMIN_EMAIL added a second account named "Committee" while the first could still sign in. The record had no line for it, and members can't tell the two apart.

## 9 January 2027, of commit 1dd10cf

**No bug was found.** Some known limits could still hurt a village, and are listed below.

### What was tried
- **The rules.** A separate model, written for this review, was compared with the built server over 6,300 random steps: offers, confirmations, lost cuts, corrections, handing back, passing on, writing off, pauses, recounts, new villages, new seasons and 147 kills. Every proposal, line, turn owed, weight and spreadsheet total agreed.
- **Callers.** A visitor, someone waiting and a member were each refused the screens' data that isn't theirs, and nobody could confirm for another village. Of simultaneous offers, or confirmations and handings back, just one was saved. An offer that was repeated after a restart was saved once.
- **The page.** Lost replies, a slow network, a reload, a double click, a proposal that changed under its dialog, and two tabs correcting one delivery. Weights typed in English, German and Afrikaans, and names with clicks, markup and unseen marks.
- **Size.** A harvest of 200 portions with the longest names was offered and passed on, and one of 120 printed whole. With 60 villages and 150 harvests of 200 portions, one of which had 349 handings back and passings on, the season, the harvests and the spreadsheet each took the server under 0.1 s.

### For the owner to decide
README.md or NOTES.md names each of these, so none counts as a bug. Each was seen, and the worst is first. North and East have 10 households each, and West has 20.

1. **False 0 kg reports can win every prized cut, and not just one more.** After each village had a liver, North confirmed each new one at 0 kg, and was offered all of the next six. East and West were owed nothing, and the record had no line about it. Only each delivery shows it. Should there be a limit, or a warning to the committee?
2. **A late confirmation is final, and the page doesn't say so.** After the season had ended, North pressed "It all arrived", which saves without asking. Correcting its prized cut to 0 kg was refused, so one wrong tap costs the turn for good. Should it ask first, or allow a correction?
3. **Pausing a village makes a season look even.** North got 0 kg and the others 1 kg a household, which is 0% even. The committee paused North and ended the season, which now says 100% for good. North's shortfall wasn't carried into the next season. Should a village that shared in a season always count in its evenness?
4. **A paused village is passed over for its first prized cut.** With West paused, four livers went to North, East, North and East. SPEC.md's rule has no such exception. West is first in line once it's resumed.
5. **One of the committee can become a representative by a second address.** They invited admin+2@example.com, appointed that account, and confirmed a delivery with it. The record shows the invitation and the appointment, under whatever name they chose.
6. **The committee alone can use up a village's turn.** It handed back North's liver and wrote it off. North went to the back of the line with one prized cut and 0 kg. The same would follow from undoing a ranger's mistake, since an offer can't be taken back.
7. **A village whose only cut was lost doesn't get its old place back.** North was first, lost its liver, and was then third. A new village was first, lost its liver, and was then behind a resumed one. This is the open question in NOTES.md.
8. **A village that can't take meat may be sent a prized cut.** West had never had one, and handed back its ribs for a flood. North handed back its liver, which was then proposed for West. If West hands that back too, it has used its turn.
9. **A ranger can steer a prized cut.** Offered together, a 9 kg liver goes to North and a 1 kg one to East. With the 1 kg one offered first, the 9 kg one went to East.
10. **A new village takes whole harvests.** Added after 400 kg had been shared, South (20 households) was offered all 200 kg of the next harvest.
11. **A member can take another's name, or fill the record.** East's representative took the name of North's, and both villages then showed it. One member's script added 2,000 lines to the record in a second.
