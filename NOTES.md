# Notes

## Open questions
There are none.

## Rules that must always hold

### Sharing
- A paused village is offered nothing. The next two rules are about the villages that aren't paused.
- No village is offered a second prized cut while one has never had any. Once all have had one, none
  is offered a cut while another has had fewer turns. That holds across harvests and seasons.
- Other portions go, heaviest first, to the village with the least per household this season.
- Every portion that a ranger enters is offered once, to one village. Nobody can choose which,
  though a ranger can steer it a little (see Limits).
- A ranger offers just the proposal that they were looking at.
- A harvest keeps the animals, date and permit that were entered. Once it has been offered, nobody
  can change it or take it back.

### Deliveries
- Only a village's own representative can confirm its delivery. Not even the committee can.
- Nobody becomes a representative by their own act.
- A confirmation gives one weight for each portion that the village was offered.

### Villages and seasons
- Only the committee changes villages, household counts, representatives and seasons, and every such
  change is written in a record that all members can read and nobody can edit.
- Only the newest season is open. One that has ended takes no more harvests, and keeps the villages,
  with the names and household counts that it ended with.
- Once there's a village, some village always shares, so the last one can't be paused.

### People
- Every change that the committee makes to a member's role or access is in the record.
- The record gives people's names and roles, and no email addresses. It says nothing of anyone who
  was never invited or let in.

### Who may see and do what
| Person | Sees | Does |
|-|-|-|
| A visitor | The sign-in form | Joins |
| Someone waiting to be let in | Their own account | Changes their name, phone number and password |
| A member | Every season, village, offered harvest and delivery, and the record | The same |
| A village's representative | The same as a member | Confirms that village's deliveries |
| A ranger | Also harvests that are being entered, and representatives' phone numbers | Enters and offers harvests |
| The committee | Also people's email addresses | What a ranger does. Lets people in, gives roles, and keeps the villages and seasons |

## Other rules that a user would notice

### Prized cuts
- Prized cuts are handed out first, heaviest first. Villages that have never had one go first, in
  the order that they were added. Otherwise a cut goes to the village with the fewest turns, and
  among equals to the one that has waited longest. So a resumed village may get several in a row.
- Each prized cut that's offered is one turn, whether or not it arrives. Turns carry on from one
  season to the next.
- A cut's weight counts toward its village's kilograms, but weight has no say in who gets one.
- A village that's added starts one turn below the highest count, and never below zero. The highest
  count may be a paused village's.
- Villages that were saved before turns were counted all start at zero, with nothing owed. Their
  earlier cuts still say whether they've had one, and how long they've waited.
- A village that's two below the highest count is owed one turn, three below is owed two, and so on.
  The line shows that, and lists a paused village at its end for as long as it's owed any.
- A proposal, and the harvest that it becomes, says when a cut makes up a missed turn. That's when
  its village was owed one.

### Weights and deliveries
- If villages have the same per household, the one with more households gets the portion, and then
  the one that was added first. Portions of the same weight go in the order that they were entered.
- Kilograms per household are compared exactly. They're only rounded for showing.
- A portion counts at the ranger's weight until its delivery is confirmed, and then at the weight
  that arrived, even if that's more. So a village that was short catches up later that season.
- A representative has to say what happened if the weights differ from what was sent.
- A delivery can be confirmed late, even after its season has ended. A confirmation can be corrected
  until then. The record keeps the weights and the note that a correction replaced, and who
  gave them.

### People
- A village has one representative, and a person represents one village. Someone whose account is
  disabled stops being a representative.
- A person may have two jobs. The committee can enter harvests, and a ranger or one of the committee
  can represent a village.
- One of the committee has to be appointed by another. Once they are, they may edit that village's
  other details, and may step down.
- If two of the committee decide about the same person at once, the later one is told to look again.
- The record says who invited someone or invited them again, withdrew the invitation, let them in,
  changed their role, or disabled or enabled them. Giving a role to someone who was turned away
  counts as letting them in, though they stay disabled until they're enabled.
- A member's new name is written in the record, since it shows people's current names. That includes
  someone who is invited again under another name.

### Villages, seasons and harvests
- Two villages, or two seasons, can't have names that differ only in case, spacing or unseen marks.
- A new household count applies to the whole of the current season.
- A village that's added or resumed partway through a season catches up on the whole season's
  weight, so it can take every ordinary portion of several harvests. One that's paused is left out
  of how even the season is.
- A season that ended before there was a village says that nothing was shared in it.
- A harvest belongs to the season in which it's offered.
- When a harvest's date is entered or changed, it can't be after today in Namibia, or more than 180
  days before. A date that's already saved stays, and its harvest can still be edited and offered.
- Rangers share the harvests that are being entered, so one can finish what another began.
- On a phone or a tablet, Offer stays at the bottom of the screen while a harvest is being entered.
- Weights are to a tenth of a kilogram. A portion weighs up to 500 kg, a harvest has up to 200
  portions, and a village has from 1 to 10,000 households.

### Limits
- A ranger can steer a portion. They see the proposal first and say which cuts are prized, and by
  offering a 1 kg liver as a harvest of its own, they move a 9 kg one to the next village.
- A shortfall isn't made up once its season has ended. A late confirmation moves that season's
  figures, and can't be corrected.
- Nobody checks a representative's weights. A village that reports 0 kg is sent that much again.
- Two people may have the same name, and members then can't tell them apart. Nor can the app tell
  that two accounts are one person's, though the record says who invited or let in each.
- A name is shown as it was typed, even if someone gives their email address as their name.
- The record leaves out harvests that were deleted before they were offered, and anyone who is added
  by ADMIN_EMAIL. A harvest names the ranger who offered it, and no other who entered its weights.
- Nothing limits how many lines one member adds to the record, and in time they could fill the
  server's memory. The committee can disable that account.
