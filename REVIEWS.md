# Reviews

## 9 January 2027, of commit 1dd10cf

**No bug was found.** Some known limits could still hurt a village, and are listed below.

### What was tried
- **The rules.** A separate model, written for this review, was compared with the built server over 6,300 random steps: offers, confirmations, lost cuts, corrections, handing back, passing on, writing off, pauses, recounts, new villages, new seasons and 147 kills. Every proposal, line, turn owed, weight and spreadsheet total agreed.
- **Callers.** A visitor, someone waiting and a member were each refused the screens' data that isn't theirs, and nobody could confirm for another village. Of simultaneous offers, or confirmations and handings back, just one was saved. An offer that was repeated after a restart was saved once.
- **The page.** Lost replies, a slow network, a reload, a double click, a proposal that changed under its dialog, and two tabs correcting one delivery. Weights typed in English, German and Afrikaans, and names with clicks, markup and unseen marks.
- **Size.** A harvest of 200 portions with the longest names was offered and passed on, and one of 120 printed whole. With 60 villages and 150 harvests of 200 portions, one of which had 349 handings back and passings on, the season, the harvests and the spreadsheet each took the server under 0.1 s.

### For the owner to decide
README.md or NOTES.md names each of these, so none counts as a bug. Each was seen, and the worst is first. North and East have 10 households each, and West has 20.

1. **False 0 kg reports can win every prized cut, and not just one more.** After each village had a liver, North confirmed each new one at 0 kg, and was offered all of the next six. East and West were owed nothing, and the record had no line about it. Only each delivery shows it. Should there be a limit, or a warning to the committee?
2. **A late confirmation is final, and the page doesn't say so.** After the season had ended, North pressed "It all arrived", which saves without asking. Correcting its prized cut to 0 kg was refused, so one wrong tap costs the turn for good. Should it ask first, or allow a correction?
3. **Pausing a village makes a season look even.** North got 0 kg and the others 1 kg a household, which is 0% even. The committee paused North and ended the season, which now says 100% for good. North's shortfall wasn't carried into the next season. Should a village that shared in a season always count in its evenness?
4. **A paused village is passed over for its first prized cut.** With West paused, four livers went to North, East, North and East. SPEC.md's rule has no such exception. West is first in line once it's resumed.
5. **One of the committee can become a representative by a second address.** They invited admin+2@example.com, appointed that account, and confirmed a delivery with it. The record shows the invitation and the appointment, under whatever name they chose.
6. **The committee alone can use up a village's turn.** It handed back North's liver and wrote it off. North went to the back of the line with one prized cut and 0 kg. The same would follow from undoing a ranger's mistake, since an offer can't be taken back.
7. **A village whose only cut was lost doesn't get its old place back.** North was first, lost its liver, and was then third. A new village was first, lost its liver, and was then behind a resumed one. This is the open question in NOTES.md.
8. **A village that can't take meat may be sent a prized cut.** West had never had one, and handed back its ribs for a flood. North handed back its liver, which was then proposed for West. If West hands that back too, it has used its turn.
9. **A ranger can steer a prized cut.** Offered together, a 9 kg liver goes to North and a 1 kg one to East. With the 1 kg one offered first, the 9 kg one went to East.
10. **A new village takes whole harvests.** Added after 400 kg had been shared, South (20 households) was offered all 200 kg of the next harvest.
11. **A member can take another's name, or fill the record.** East's representative took the name of North's, and both villages then showed it. One member's script added 2,000 lines to the record in a second.
