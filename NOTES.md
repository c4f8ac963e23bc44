# Notes

## Open questions
The brief leaves these open. Each says what the app does today.

1. **Does a prized cut's weight count toward a village's kilograms?** It does, since the brief divides
   all of the meat by household count. Weight has no say in who gets a prized cut.
2. **Does the rotation start again each season?** No. If it did, the villages at the end of the line
   would get nothing in every season that has few prized cuts.
3. **Does a prized cut that never arrives use up the village's turn?** It does, since the brief says
   "offered". Its weight is made up from the season's later harvests.
4. **May a village be left out for a while,** as when its road is flooded? The committee may pause
   it. "Every village" in the rules below means every village that isn't paused. That's weaker than
   the brief, since turns that were missed aren't made up. By pausing the others for one harvest,
   the committee can give one village five prized cuts to their one. The pauses are in the record.
   The alternative is to owe a paused village its turns.
5. **May one person have two jobs?** Yes. The committee can enter harvests, and a ranger or a
   committee member can be appointed to represent a village. So one of the committee can appoint
   themselves, confirm a delivery and step down, all on the record. The alternative is to have
   another of them make that appointment.
6. **Should a ranger be able to steer a portion?** They can, a little. They see the proposal first,
   and by offering a 1 kg liver as a harvest of its own, they move a 9 kg one to the next village.
   They also say which cuts are prized. The alternative is one harvest for each permit and day.
7. **Is a shortfall owed after its season ends?** No, so meat that's lost from a season's last
   harvest is never made up. A late confirmation also moves the ended season's figures, and a slip
   in it can't be corrected. The alternative is to carry the difference into the next season.
8. **Should anyone check a representative's weights?** Nobody does. A village that reports 0 kg is
   sent that much again, and only its own representative can correct the report. Every member can
   read it. The alternative is for a ranger or the committee to agree to a large difference.
9. **Should a village that's added or resumed late catch up?** It does, on the whole season, so it
   can take every ordinary portion of several harvests. The alternative is to start it at the even
   share.
10. **May two people have the same name?** Yes, and members then can't tell them apart. Someone who
    takes another's name has all of their lines in the record shown under it, though the change of
    name is recorded too. The alternative is to refuse a name that's in use, or to number them.
11. **Should the record say more?** It leaves out who was let in or given a role, and harvests that
    were deleted before they were offered. A harvest names the ranger who offered it, and not any
    other who entered its weights.
12. **Should there be a limit on what one member adds to the record?** There's none, and no line can
    be removed. A script can add 40,000 in two minutes, and in time could fill the server's memory.
    The committee can disable that account. The alternative is a daily limit on new names and
    corrections.

## Rules that must always hold

### Sharing
- No village is offered a second prized cut before every village has been offered one. That holds
  between any two of its turns, across harvests and across seasons.
- Other portions go, heaviest first, to the village with the least per household this season.
- Every portion that a ranger enters is offered once, to one village. Nobody can choose which,
  though questions 4 and 6 say how it can be steered.
- A ranger offers just the proposal that they were looking at.
- A harvest keeps the animals, date and permit that were entered. Once it has been offered, nobody
  can change it or take it back.

### Deliveries
- Only a village's own representative can confirm its delivery. Not even the committee can.
- A confirmation gives one weight for each portion that the village was offered.

### Villages and seasons
- Only the committee changes villages, household counts, representatives and seasons, and every such
  change is written in a record that all members can read and nobody can edit.
- Only the newest season is open. One that has ended takes no more harvests, and keeps the villages,
  with the names and household counts that it ended with.
- Once there's a village, some village always shares, so the last one can't be paused.

### Who may see and do what
| Person | Sees | Does |
|-|-|-|
| A visitor | The sign-in form | Joins |
| Someone waiting to be let in | Their own account | Changes their name, phone number and password |
| A member | Every season, village, offered harvest and delivery, and the record | The same |
| A village's representative | The same as a member | Confirms that village's deliveries |
| A ranger | Also harvests that are being entered, and representatives' phone numbers | Enters and offers harvests |
| The committee | Also people's email addresses | What a ranger does. Lets people in, gives roles, and keeps the villages and seasons |

## Other rules that a user would notice
- Prized cuts are handed out first, heaviest first, each to the village that has waited longest.
  Villages that have never had one go first, in the order that they were added.
- If villages have the same per household, the one with more households gets the portion, and then
  the one that was added first. Portions of the same weight go in the order that they were entered.
- Kilograms per household are compared exactly. They're only rounded for showing.
- A portion counts at the ranger's weight until its delivery is confirmed, and then at the weight
  that arrived, even if that's more. So a village that was short catches up later that season.
- A representative has to say what happened if the weights differ from what was sent.
- A delivery can be confirmed late, even after its season has ended. A confirmation can be corrected
  until then. The record keeps the weights and the note that a correction replaced, and who
  gave them.
- A village has one representative, and a person represents one village. Someone whose account is
  disabled stops being a representative.
- If two of the committee decide about the same person at once, the later one is told to look again.
- A member's new name is written in the record, since it shows people's current names. That includes
  someone who is invited again under another name.
- Two villages, or two seasons, can't have names that differ only in case, spacing or unseen marks.
- A new household count applies to the whole of the current season.
- A village that's added or resumed partway through a season catches up on weight. One that's paused
  keeps its place in the rotation, and is left out of how even the season is.
- A harvest belongs to the season in which it's offered. Its date can't be after today in Namibia.
- Rangers share the harvests that are being entered, so one can finish what another began.
- Weights are to a tenth of a kilogram. A portion weighs up to 500 kg, a harvest has up to 200
  portions, and a village has from 1 to 10,000 households.
