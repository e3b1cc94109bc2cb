# Notes

## Open questions
- **Should a call be refused if one of its parts was renamed after it was picked?** It isn't. A name is held from the first call that's recorded, so a lead can still swap two untried parts while an engineer has one in their form. The form shows the new name within seconds, but the engineer may not notice, and can then only retract the call. The alternative is to have them pick that part again.

## Rules that must always hold
Who may do what. Each role may also do all that the ones above it may.

| Who | May |
|-|-|
| A visitor | Sign in, and see nothing else |
| An engineer | See every round, call and part. Record calls, retract their own, and add a part |
| A lead | Open and close rounds. Edit, retire and restore parts. Invite and disable engineers, and see people's email addresses |
| An admin | Give out roles |

The board:
1. A part is cleared exactly when a good call of the same round used it. So a fault that comes and goes is never named, and its bad calls show as unexplained.
2. A part is named as the cause exactly when it's the only uncleared part of a bad call.
3. A bad call is shown as unexplained exactly when all of its parts are cleared.
4. The uncleared parts of bad calls are ranked by how many bad calls they were in, most first.
5. A part is untried exactly when no call of the round used it. (A retired one isn't listed.)
6. A retracted call counts for nothing.

The record:

7. Only a lead opens or closes a round, and only one round is open at a time. It stays open until a lead closes it.
8. A closed round never changes. It isn't reopened or removed, no call is added to it or retracted from it, and its parts keep the names that they had. It has to read the same after any later change to the reasoning.
9. Nobody records a call, or opens or closes a round, in someone else's name.
10. Only the engineer who recorded a call can retract it. Not even a lead or an admin can.
11. A call is never edited or erased, and a retraction isn't undone.
12. A call has at least one part, and each is on the list of parts.
13. Only a lead changes a part once it's on the list, and no part is ever erased.
14. While a call counts, it shows its parts by the names that they had when it was recorded. So nobody can rename a part, even in case or spacing, while a call that counts in the open round uses it.

The team:

15. Nobody joins without an invitation, apart from an admin whom the server's settings add.
16. Nobody joins by an invitation whose sender has been disabled, or moved to any lower role, since they sent it. Their waiting invitations are withdrawn in the same step, and enabling or promoting them brings none back. (One that an earlier release saved has no known sender, and stays.)
17. Nobody is given a name that another person has, since the board shows only names. A name stays taken after its owner leaves, and nobody can change it once they've joined.

## Other rules
- Each round starts with nothing cleared. Rounds are numbered from 1, and so are the calls in each.
- The board warns of a round that has been open for 12 hours, since yesterday's good calls go on clearing parts.
- A call goes to the round that was on the engineer's screen. If that has closed meanwhile, the call is refused, and never put in the next round.
- A call may have any number of parts of each kind, since it has two ends and may have no relay. The form warns of a kind that's left out.
- A retracted call stays in the round's list, struck out.
- A lead's Close is refused if a call was recorded or retracted since they last saw the board.
- Suspects that were in as many bad calls share a rank. Among those, a named cause is listed first.
- An open round suggests up to three calls, each with one suspect or untried part, and a cleared part of each other usual kind. Suspects come first.
- Typing a part's whole name offers that part first, and offers nothing if it's already picked.
- A call isn't sent while a part is typed in the form but not picked.
- The page asks before someone leaves a call whose parts are picked. They aren't kept if the person goes on, or if the round closes.
- Any engineer can add a part, since leaving one out of a call could get another blamed.
- No two parts have the same name, whatever their kind, case, spacing or invisible characters. If an earlier release saved two such parts, both stay, and a lead can rename or retire either like any other.
- People's names are compared in the same way, and two that an earlier release saved alike both stay. The settings' admins are called Admin, Admin 2 and so on.
- An invitation can be withdrawn until it's accepted, which ends its link and frees its name and address. Only an admin can withdraw a lead's or an admin's.
- An invitation's sender is whoever last invited that address. It stays the same if the invitee asks for a new link under "Forgot your password?".
- Before it demotes or disables someone, the page names any invitations that will end, and asks. If they send more meanwhile, it asks once more, and names any later ones afterward, so that nobody can put off their own removal.
- An edit that's refused for its name saves nothing else. A part whose name is held can still be retired, restored or given another kind.
- A retired part can't be used in a new call, and isn't listed as untried. Calls that used it still count.
