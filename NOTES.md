# Notes

## Open questions
- **Can a part work in one call and fail in the next?** The brief clears any part that a good call used, so a fault that comes and goes is never named. Its bad calls show as unexplained, beside the good calls that cleared their parts.
- **Who may join?** The brief doesn't say. One false good call would clear a broken part, so nobody joins without an invitation.
- **May two people have the same name?** They can't, since the board shows only names, so a second Ann has to be invited as "Ann B". A name stays taken after its owner leaves, and nobody can change it once they've joined. The alternative is to allow it, and show everyone's email address beside their calls.
- **Should a round close by itself?** It stays open until a lead closes it. Since yesterday's good calls would go on clearing parts, the board warns of a round that has been open for 12 hours.
- **Should there be a limit on parts and calls?** There's none, and neither can be erased. The server keeps up, but one account could make a round too large for a browser to show: 100 calls through 5,000 parts each make a board of 50 MB. A limit would stop that, but might refuse a real call.
- **Should a closed round outlast a change to the reasoning?** Its calls and parts never change, but its result is worked out from them each time. So if you answer the first question differently, closed rounds would read differently too, unless their results are saved first.
- **Should letters that only look alike count as the same?** They don't, so "Oslo" or "Ann" with a Cyrillic first letter is a new name. The alternative is to refuse a name that mixes alphabets.

## Rules that must always hold
Who may do what. Each role may also do all that the ones above it may.

| Who | May |
|-|-|
| A visitor | Sign in, and see nothing else |
| An engineer | See every round, call and part. Record calls, retract their own, and add a part |
| A lead | Open and close rounds. Edit, retire and restore parts. Invite and disable engineers, and see people's email addresses |
| An admin | Give out roles |

The board:
1. A part is cleared exactly when a good call of the same round used it.
2. A part is named as the cause exactly when it's the only uncleared part of a bad call.
3. A bad call is shown as unexplained exactly when all of its parts are cleared.
4. The uncleared parts of bad calls are ranked by how many bad calls they were in, most first.
5. A part is untried exactly when no call of the round used it. (A retired one isn't listed.)
6. A retracted call counts for nothing.

The record:

7. Only a lead opens or closes a round, and only one round is open at a time.
8. A closed round never changes. It isn't reopened or removed, no call is added to it or retracted from it, and its parts keep the names that they had.
9. Nobody records a call, or opens or closes a round, in someone else's name.
10. Only the engineer who recorded a call can retract it. Not even a lead or an admin can.
11. A call is never edited or erased, and a retraction isn't undone.
12. A call has at least one part, and each is on the list of parts.
13. Only a lead changes a part once it's on the list, and no part is ever erased.
14. While a call counts, it shows its parts by the names that they had when it was recorded. So nobody can rename a part, even in case or spacing, while a call that counts in the open round uses it.

The team:

15. Nobody joins by an invitation whose sender has been disabled, or moved to any lower role, since they sent it. Their waiting invitations are withdrawn in the same step, and enabling or promoting them brings none back.

## Other rules
- Each round starts with nothing cleared. Rounds are numbered from 1, and so are the calls in each.
- A call goes to the round that was on the engineer's screen. If that has closed meanwhile, the call is refused, and never put in the next round.
- A call may have any number of parts of each kind, since it has two ends and may have no relay. The form warns of a kind that's left out.
- A retracted call stays in the round's list, struck out.
- A lead's Close is refused if a call was recorded or retracted since they last saw the board.
- Suspects that were in as many bad calls share a rank. Among those, a named cause is listed first.
- An open round suggests up to three calls, each with one suspect or untried part, and a cleared part of each other usual kind. Suspects come first.
- Typing a part's whole name offers that part first, and offers nothing if it's already picked.
- A call isn't sent while a part is typed in the form but not picked.
- The page asks before someone leaves a call whose parts are picked. They aren't kept if the person goes on, or if the round closes.
- Any engineer can add a part, since leaving one out of a call could get another blamed.
- No two parts have the same name, whatever their kind, case, spacing or invisible characters. If an earlier release saved two such parts, both stay, and a lead can rename or retire either like any other.
- People's names are compared in the same way, and two that an earlier release saved alike both stay. The settings' admins are called Admin, Admin 2 and so on.
- An invitation can be withdrawn until it's accepted, which ends its link and frees its name and address. Only an admin can withdraw a lead's or an admin's.
- An invitation's sender is whoever last invited that address. It stays the same if the invitee asks for a new link under "Forgot your password?".
- Before it demotes or disables someone, the page names any invitations that will end, and asks. If they send more meanwhile, it asks once more, and names any later ones afterward, so that nobody can put off their own removal.
- An edit that's refused for its name saves nothing else. A part whose name is held can still be retired, restored or given another kind.
- A retired part can't be used in a new call, and isn't listed as untried. Calls that used it still count.
