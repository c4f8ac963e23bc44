# Notes

## Open questions
- Should the "Season" link in the navigation be mended? It leads nowhere, because its address in
  site/src/navigation.stet has an empty hole, and "Meat Shares" at the top is the way to the season.
  This was found during a tidying that was to change no behavior, so it was left as it is.

## Rules that must always hold

### Sharing
- A paused village is offered nothing. The next two rules are about the villages that aren't paused.
- No village is offered a second prized cut before every village has been offered one, whatever
  became of those cuts. After that, none is offered a cut while another has fewer turns. That holds
  across harvests and seasons.
- Other portions go, heaviest first, to the village with the least per household this season.
- Meat that's passed on goes by those two rules, among the villages that aren't left out. A village
  is *left out* once it has handed back any of that harvest. Even then, no village is offered a
  second prized cut while an unpaused one has never been offered any.
- A village's *turns* are its start, plus one for each prized cut that was offered or passed on to
  it, in any season, and isn't lost. A cut that's awaited, arrives short or is handed back is a turn.
- A prized cut is *lost* for as long as its confirmation says 0 kg, however late that came and however
  often it's corrected. Every cut that becomes lost leaves a line in the record.
- Every portion of an offered harvest is in exactly one state: with one village, waiting, or written
  off. It's never offered to the same village twice.
- A ranger offers just the proposal that they were looking at. Nobody can choose a portion's village,
  though a ranger can steer it a little (see Limits).
- A harvest keeps the animals, date and permit that were entered. An offer is never changed or taken
  back, even when a cut is lost or found. Handing back, passing on and writing off are final too.

### Deliveries
- Only a village's own representative can confirm its delivery. Not even the committee can.
- A confirmation gives one weight for each portion in the delivery.
- Only its own representative or the committee can hand a delivery back, and only in its own season.
- No delivery is both confirmed and handed back.
- Each handing back and writing off is in the record, with its reason.

### Villages and seasons
- Only the committee changes villages, household counts, representatives and seasons, and every such
  change is written in a record that all members can read and nobody can edit.
- Nobody becomes a representative by their own act.
- Only the newest season is open. One that has ended takes no more harvests, and keeps the villages,
  with the names and household counts that it ended with.
- A new season can't start while any portion waits.
- Once a village has been offered meat in a season, pausing or resuming it doesn't change how even
  that season is.
- Once there's a village, some village always shares, so the last one can't be paused.

### People
- Every change that the committee makes to a member's role or access is in the record.
- No invitation can be accepted once whoever sent it last has left the committee or been disabled,
  unless it was sent before the app saved senders.
- The record gives people's names and roles, and no email addresses. It says nothing of anyone who
  was never invited or let in.

### Who may see and do what
| Person | Sees | Does |
|-|-|-|
| A visitor | The sign-in form | Joins |
| Someone waiting to be let in | Their own account | Changes their name, phone number and password |
| A member | Every season, village, offered harvest and delivery, and the record | The same |
| A village's representative | The same as a member | Confirms or hands back that village's deliveries |
| A ranger | Also harvests that are being entered, proposals for waiting portions, and representatives' phone numbers | Enters and offers harvests. Passes on or writes off waiting portions |
| The committee | Also people's email addresses | What a ranger does. Hands back any village's delivery. Lets people in, gives roles, and keeps the villages and seasons |

## Other rules that a user would notice

### Prized cuts
- Prized cuts are handed out first, heaviest first. A cut's weight counts toward its village's
  kilograms, but kilograms have no say in who gets one.
- The line begins with the villages that have never been offered a cut, in the order that they were
  added. Since the rest go by their turns, a resumed village may get several cuts in a row.
- A village's wait runs from when it was offered or passed on its last cut that isn't lost. The line
  shows that cut, with its harvest's date. If there's none, the line says "None yet", and the village
  has waited longest. Among several such, the one that was added first has.
- A village that's added starts one turn below the highest count, which may be a paused village's,
  and never below zero. That start never changes.
- A village that's two below the highest count is owed one turn, three below is owed two, and so on.
  A pause, being left out, or a cut that's lost or found can bring that about. A proposal, and the
  harvest that it becomes, says when a cut makes up a turn that was owed.
- The line shows the turns that each village is owed, and how many of its cuts from any season are
  lost now. A paused village is listed at its end for as long as it has either.
- A delivery says "Turn given back" beside a lost cut, to every member. The season and a village's
  page leave lost cuts out of its prized cuts. A harvest's own count and the spreadsheet include them.
- A confirmation that loses prized cuts adds one line to the record, which gives the village, the
  harvest, those cuts and the note. A correction adds just its own line. A loss that was saved before
  the app recorded losses has no line.
- In data from before turns were counted, every village starts at zero, and the cuts that had been
  offered add no turn and are never lost. They still say whether a village has been offered one, and
  how long it has waited. If one is passed on, it's a turn like any other for its new village.

### Weights and deliveries
- If villages have the same per household, the one with more households gets the portion, and then
  the one that was added first. Portions of the same weight go in the order that they were entered.
- Kilograms per household are compared exactly. They're only rounded for showing.
- The weight that arrived counts even if it's more than was sent. A village that was short catches up
  later that season.
- A representative has to say what happened if the weights differ from what was sent.
- A delivery can be confirmed late, even after its season has ended. A confirmation can be corrected
  until then. The record keeps the weights and the note that a correction replaced, and who
  gave them.

### Handing back, passing on and writing off
- A whole delivery is handed back, while it's unconfirmed. It's then no longer awaited, and its
  portions wait.
- Handing back and writing off each ask first, and need a reason of up to 300 characters.
- All of one harvest's waiting portions are passed on together, by the figures at that moment. That
  makes new deliveries, apart from any that those villages already have. Any of the portions can be
  written off first.
- A village that's left out keeps its place in the line. It's only passed on its first prized cut,
  and only where that would otherwise be another village's second. Among several such villages, the
  one that was added first gets it.
- If every village is paused or left out, there's no proposal, even for a prized cut. The portions
  wait until they're written off, or a village is added or resumed.
- Meat that's passed on belongs to its harvest, which has the number, weight and prized cuts that it
  was first offered with, and one step in the season's chart.
- A harvest's page begins with where each portion is now. Then come the first decision, and each
  handing back, passing on and writing off. Each passing on names the villages that were left out.
- The list of harvests only says "All confirmed" of one that had nothing handed back.
- The season shows the kilograms waiting and written off, if there are any. Neither counts as shared.
- The spreadsheet has one row for each portion. Those with no village come last in their harvest.

### People
- A village has one representative, and a person represents one village. Someone whose account is
  disabled stops being a representative.
- A ranger or one of the committee can represent a village too. One of the committee who does may
  edit that village's other details, and may step down.
- If two of the committee decide about the same person at once, the later one is told to look again.
- When one of the committee is disabled or given another role, each of their invitations that hasn't
  been accepted is withdrawn, just as if whoever decided had done that by hand. Enabling them, or
  putting them back on the committee, brings none back.
- An invitation belongs to whoever sent it last. Changing the invited person's role, or their asking
  for a new link, isn't sending it.
- The record says who invited someone or invited them again, withdrew the invitation, let them in,
  changed their role, or disabled or enabled them. Giving a role to someone who was turned away
  counts as letting them in, though they stay disabled until they're enabled.
- A member's new name is written in the record, since it shows people's current names. That includes
  someone who is invited again under another name.

### Villages, seasons and harvests
- Two villages, or two seasons, can't have names that differ only in case, spacing or unseen marks.
- A new household count applies to the whole of the current season.
- A paused village counts in a season once it has been offered anything in it, first or passed on,
  whatever became of that. Any other paused village doesn't count. That goes for how even the season
  is, its least and most, the even share and its households, and the whole of both charts, even if
  the season has ended. A paused village's bar is marked as paused.
- A season that ended before there was a village says that nothing was shared in it.
- A harvest belongs to the season in which it's offered.
- When a harvest's date is entered or changed, it can't be after today in Namibia, or more than 180
  days before. A harvest whose saved date has grown older than that can still be edited and offered.
- A search of the harvests finds one by its whole title, or by any words from it, in any case. Each
  word may match part of a title, a season or a figure, so "Harvest 1" also lists harvest 12.
- Rangers share the harvests that are being entered, so one can finish what another began.
- On a phone or a tablet, Offer stays at the bottom of the screen while a harvest is being entered.
- While the cut or the kilograms hold anything but spaces, Offer neither asks nor offers. It says
  that a portion hasn't been added, keeps what was typed, and brings that form into view. It does so
  even if the harvest has no portions yet. The message stays until that's added, or both are emptied.
- Weights are to a tenth of a kilogram. A portion weighs up to 500 kg, a harvest has up to 200
  portions, and a village has from 1 to 10,000 households.

### Limits
- Nobody checks a representative's weights. A village that reports 0 kg is sent that much again, and
  if that was a prized cut, it gets its turn back. Nothing caps how many it may lose, so false reports
  can win it every prized cut. Members can only see that happening, in the line and in the record.
- A village whose only cut was lost may not get its old place back. It stays behind any village that
  has never been offered one, or has fewer turns.
- A shortfall isn't made up once its season has ended. A late confirmation moves that season's
  figures, and can't be corrected. The page doesn't say so, and "It all arrived" saves without asking.
- A ranger can steer a portion. They see the proposal first and say which cuts are prized, and by
  offering a 1 kg liver as a harvest of its own, they move a 9 kg one to the next village.
- The committee can steer meat away from a village by handing back its delivery, and a ranger by
  choosing when to pass on and what to write off. The harvest's page says who did each.
- The committee alone can use up a village's turn, by handing back its prized cut and writing it off.
  Undoing a ranger's mistake that way costs the turn too.
- A paused village is passed over for its first prized cut, while others get a second.
- A village that has handed back meat it couldn't take may still be sent its first prized cut from
  that harvest. If it hands that back too, it has used its turn.
- A village that's added or resumed partway through a season catches up on the whole season's
  weight, so it can take every ordinary portion of several harvests.
- Adding a village redraws the open season's chart, as if it had been there from the first harvest.
- A village with no representative is still offered meat, which counts as shared though nobody can
  confirm it, or say that it never came.
- The same harvest can be entered and offered twice, with no warning.
- One ranger can remove portions from a harvest that another is entering, or delete it, and the record
  has no line for either. A harvest names the ranger who offered it, and no other who entered it.
- Two people may have the same name, and members then can't tell them apart. Nor can the app tell
  that two accounts are one person's, though the record says who invited or let in each. So
  one of the committee can become a representative by appointing a second account of their own.
- A name is shown as it was typed, even if someone gives their email address as their name.
- When one of the committee leaves, the accounts that they invited and that were accepted stay, and so
  do invitations from before the app saved senders. Nothing warns of those, so look through People.
- Whoever runs the server can join the committee off the record with a new ADMIN_EMAIL, even while
  others can still sign in. Each such account is named "Committee" at first.
- Nothing limits how many lines one member adds to the record, and in time they could fill the
  server's memory. The committee can disable that account.
