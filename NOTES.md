# Notes

## Rules that must always hold

### Who may do what
Each role may also do all that the ones above it may.

| Who | May |
|-|-|
| A visitor | Sign in, and see nothing else |
| An engineer | See every round, call and part. Record calls and changes, retract their own, add a part, and change their own name |
| A lead | Open and close rounds. Edit, retire and restore parts. Invite and disable engineers, and see people's email addresses |
| An admin | Give out roles |

### The board
A *change* records that a part was repaired or altered, after a certain call or at the round's start. A part's changes cut its round into *stretches*, and a call uses the stretch that its number falls in. A part with no change has one stretch. A call or a change *counts* until it's retracted, and after that it counts for nothing.

1. A stretch is cleared exactly when a good call used it, and untried exactly when no call did. So a good call never clears a part for a call on the other side of a change to that part.
2. A stretch is named as the cause exactly when it's the only uncleared one of a bad call.
3. A bad call is shown as unexplained exactly when all of its stretches are cleared.
4. The uncleared stretches of bad calls are ranked by how many bad calls they were in, most first.
5. If calls go bad just when they use a part that's broken at the time, and each break and repair is recorded at its place, no stretch in which a part worked is named as the cause.
6. Rounds never shows a result as all green while the board has a bad call left to explain.

### The record
7. Only one round is open at a time, and it stays open until a lead closes it.
8. A closed round never changes. It isn't reopened or removed, no call or change is added to it or retracted from it, and its parts and people keep the names that they had at its close. Its findings stay the same in every later release, even if it was closed before changes could be recorded.
9. Nobody records a call or a change, or opens or closes a round, in someone else's name.
10. Only the engineer who recorded a call or a change can retract it. Not even a lead or an admin can. It's never edited or erased, and a retraction isn't undone.
11. A call has at least one part, and each is on the list of parts, from which none is ever erased. A change has one such part and a note, and comes after a call of its own round or at the start.
12. While a call or a change counts, it shows its parts by the names that they had when it was recorded. So nobody can rename a part, even in case or spacing, while one that counts in the open round uses it.
13. A call is refused for a typed part exactly when the form shows that text. Adding one part never drops another, whether that's picked or only typed.

### The team and its names
14. Nobody joins without an invitation, apart from an admin whom the server's settings add.
15. Nobody joins by an invitation whose sender has been disabled, or moved to any lower role, since they sent it. Their waiting invitations are withdrawn in the same step, and enabling or promoting them brings none back. README.md's limits have the one exception.
16. Nobody takes, or is given, a name that another person has, or has had since joining, even if that person has left. No part is given another part's name, whatever their kinds. Case, spacing and invisible characters never make a taken name free, or make a blank name or change's note acceptable.
17. Once someone has joined, only they can change their name. Not even an admin can. That alters no finding, and doesn't alter who may retract what.

## Other rules

### Rounds, calls and changes
- Each round starts with nothing cleared. Rounds are numbered from 1, and so are the calls in each.
- The board warns of a round that has been open for 12 hours, since yesterday's good calls go on clearing parts.
- A call or a change goes to the round that was on the engineer's screen. If that has closed meanwhile, it's refused, and never put in the next round.
- A lead's Close is refused if a call or a change was recorded or retracted since they last saw the board.
- A call may have any number of parts of each kind, since it has two ends and may have no relay. The form warns of a kind that's left out.
- A change's note has up to 1,000 characters, and is saved as it was typed. The change is listed at its place among the calls, but takes no call's number and isn't counted as one. Changes to one part at the same place make one cut.
- The form offers a change the place after the latest call on the screen when it was opened, even a retracted one. If more calls come in, it says so and offers them too, but doesn't move the change.
- A retracted call or change stays in the round's list, struck out.

### What the board and the history show
- Suspects that were in as many bad calls share a rank. Among those, a named cause is listed first.
- The lists of untried and cleared parts, the count of parts cleared and the form for a call go by each part's latest stretch alone. The ranking, the calls, the grid, Unexplained and those lists say which stretch of a changed part is meant.
- When an earlier stretch is a cause, the verdict says that the part was the cause, and how its latest stretch stands: "fixed" if it's cleared and in no unexplained call, "still failing" if it's a cause, "not tried since" if it's untried, and otherwise "in doubt". The history and the copied summary name each cause once, with those words, and the summary lists the changes that count.
- If every cause is fixed but a bad call is left that no cause explains, the verdict is amber. Wherever it says "That leaves N to explain", Rounds adds an amber "N left to explain" after the causes, unless its count of unexplained calls already covers all N.
- A part's square under Recent rounds is a cause if any stretch was, else a suspect if any was, and else as its latest stretch stands.
- An open round suggests up to three calls, directly under the ranking. Each has one suspect or untried part, and a cleared part of each other usual kind, all by their latest stretches. Parts that are untried since a change come first, and then suspects.
- Unexplained has one row for each call, with any note labeled on a line of its own, and says once what cleared each part. A ranked part's evidence gives each call's number once, and says which calls name it.
- Under Side by side, a long name wraps. On a phone the names take at most half of the grid's visible width, and the calls scroll beside them.

### Parts
- Typing a part's whole name in the call's form offers that part first, or nothing if it's already picked. Until the text is picked or deleted, it stops the call, and its field stays even if no part of that kind is left. A part that's added by "Add it" is picked, and clears its own kind's text if its name contains that. There, case and the spaces round the text are ignored, but accents count.
- The page asks before someone leaves a call whose parts are picked. They aren't kept if the person goes on, or if the round closes.
- An edit that's refused for its name saves nothing else. A part whose name is held by the open round can still be retired, restored or given another kind.
- A retired part can't be used in a new call or change, but those that used it still count. Where it would be untried, it isn't listed, and has no square under Recent rounds.

### Names
- A new name, whether a person's or a part's, is saved without spare spaces or invisible characters, apart from joiners and marks. The invisible characters are every control or formatting character, those that Unicode says to ignore, and U+2800, U+FFFC, U+13441, U+13442, U+16FE4 and U+1D159. A tab or a line break counts as a space.
- A person's name has up to 100 characters, and one that's blank or taken is refused with the reason. They can change just its case or spacing, or go back to a name that they've had, and they keep their session, role and waiting invitations. The settings' admins are called Admin, Admin 2 and so on, skipping any name that's taken.
- Where an earlier release saved two names alike, a lead can rename or retire either part like any other. Either person can change the case or spacing of theirs, but can't gain or lose an invisible character, even by tidying, or come back to that name after leaving it. So "Ann" with a blank Braille cell can't become "Ann" or "ANN".
- The header, People, the open round and refusals use a person's latest name, even for what they had already done, and other people's pages catch up without a reload. Someone who is picked in the Engineer filter stays picked.

### Invitations
- An invitation can be withdrawn until it's accepted, which ends its link and frees its name and address. Only an admin can withdraw a lead's or an admin's.
- An invitation's sender is whoever last invited that address. It stays the same if the invitee asks for a new link under "Forgot your password?".
- Before it demotes or disables someone, the page names any invitations that will end, and asks. If they send more meanwhile, it asks once more, and names any later ones afterward, so that nobody can put off their own removal.
