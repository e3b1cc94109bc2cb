# Notes

## Rules that must always hold
Who may do what. Each role may also do all that the ones above it may.

| Who | May |
|-|-|
| A visitor | Sign in, and see nothing else |
| An engineer | See every round, call and part. Record calls and changes, retract their own, add a part, and change their own name |
| A lead | Open and close rounds. Edit, retire and restore parts. Invite and disable engineers, and see people's email addresses |
| An admin | Give out roles |

The board. A *change* records that a part was repaired or altered, after a certain call or at the round's start. A part's changes cut its round into *stretches*, and a call uses the stretch that its number falls in. A part with no change has one stretch.
1. A stretch is cleared exactly when a good call used it. So a fault that comes and goes by itself is never named, and its bad calls show as unexplained.
2. A stretch is named as the cause exactly when it's the only uncleared one of a bad call.
3. A bad call is shown as unexplained exactly when all of its stretches are cleared.
4. The uncleared stretches of bad calls are ranked by how many bad calls they were in, most first.
5. A stretch is untried exactly when no call used it. (A retired part's isn't listed.)
6. A retracted call or change counts for nothing.
7. A good call never clears a part for a call on the other side of a change to that part, while the change counts.
8. If calls go bad just when they use a part that's broken at the time, and each break and repair is recorded at its place, no stretch in which a part worked is named as the cause.
9. A round in which no change counts has the findings that it had before changes could be recorded.

The record:

10. Only a lead opens or closes a round, and only one round is open at a time. It stays open until a lead closes it.
11. A closed round never changes. It isn't reopened or removed, no call or change is added to it or retracted from it, and its parts and people keep the names that they had at its close. Its findings have to be the same after any later change to the reasoning.
12. Nobody records a call or a change, or opens or closes a round, in someone else's name.
13. Only the engineer who recorded a call or a change can retract it. Not even a lead or an admin can.
14. A call or a change is never edited or erased, and a retraction isn't undone.
15. A call has at least one part, and each is on the list of parts. A change has one such part and a note, and comes after a call of its own round or at the start.
16. Only a lead edits a part once it's on the list, and no part is ever erased.
17. While a call or a change counts, it shows its parts by the names that they had when it was recorded. So nobody can rename a part, even in case or spacing, while one that counts in the open round uses it.

The team:

18. Nobody joins without an invitation, apart from an admin whom the server's settings add.
19. Nobody joins by an invitation whose sender has been disabled, or moved to any lower role, since they sent it. Their waiting invitations are withdrawn in the same step, and enabling or promoting them brings none back. (One that an earlier release saved has no known sender, and stays.)
20. Nobody takes, or is given, a name that another person has, or has had since joining, since the board shows only names. A name stays taken after its owner leaves or changes it.
21. Once someone has joined, only they can change their name. Not even an admin can.
22. A change of name alters no finding, and doesn't alter who may retract what.
23. A character that draws nothing never makes a taken name free, or a blank name or change's note acceptable. That goes for parts' names too. Names and notes that are already saved stay as they are.

The page:

24. A call is refused for a typed part exactly when the form shows that text. Adding one part never drops another, whether that's picked or only typed.
25. Rounds never shows a result as all green while the board has a bad call left to explain.

## Other rules
- Each round starts with nothing cleared. Rounds are numbered from 1, and so are the calls in each.
- The board warns of a round that has been open for 12 hours, since yesterday's good calls go on clearing parts.
- A call or a change goes to the round that was on the engineer's screen. If that has closed meanwhile, it's refused, and never put in the next round.
- A call may have any number of parts of each kind, since it has two ends and may have no relay. The form warns of a kind that's left out.
- A change's note isn't blank, and has up to 1,000 characters. It's saved as it was typed. The change is listed at its place among the calls, but takes no call's number and isn't counted as one.
- The form offers a change the place after the latest call on the screen when it was opened, even a retracted one. If more calls come in, it says so and offers them too, but doesn't move the change.
- Changes to one part at the same place make one cut.
- A retracted call or change stays in the round's list, struck out.
- A lead's Close is refused if a call or a change was recorded or retracted since they last saw the board. A change of name doesn't stop it.
- Suspects that were in as many bad calls share a rank. Among those, a named cause is listed first.
- The lists of untried and cleared parts, the count of parts cleared and the form for a call go by each part's latest stretch alone. The ranking, the calls, the grid, Unexplained and those lists say which stretch of a changed part is meant.
- When an earlier stretch is a cause, the verdict says that the part was the cause, and how its latest stretch stands: "fixed" if it's cleared and in no unexplained call, "still failing" if it's a cause, "not tried since" if it's untried, and otherwise "in doubt". The history and the copied summary name each cause once, with those words, and the summary lists the changes that count.
- If every cause is fixed, the verdict is green, or amber while a bad call is left that no cause explains.
- Wherever the verdict says "That leaves N to explain", Rounds adds an amber "N left to explain" after the causes, unless its count of unexplained calls already covers all N.
- A part's square under Recent rounds is a cause if any stretch was, else a suspect if any was, and else as its latest stretch stands. A retired part has no square where that would be untried.
- An open round suggests up to three calls, directly under the ranking. Each has one suspect or untried part, and a cleared part of each other usual kind, all by their latest stretches. Parts that are untried since a change come first, and then suspects.
- Unexplained has one row for each call, with any note labeled on a line of its own, and says once what cleared each part. A ranked part's evidence gives each call's number once, and says which calls name it.
- Under Side by side, a long name wraps. On a phone the names take at most half of the grid's visible width, and the calls scroll beside them.
- Typing a part's whole name offers that part first, and offers nothing if it's already picked.
- A call isn't sent while a part is typed in the form but not picked. A field stays while it has text, even if no part of its kind is left.
- A part that's added by "Add it" is picked. That clears only the field of its own kind, and only if the new name contains that field's text. Case and the spaces round the text are ignored, but accents count.
- The page asks before someone leaves a call whose parts are picked. They aren't kept if the person goes on, or if the round closes.
- Any engineer can add a part, since leaving one out of a call could get another blamed.
- No two parts have the same name, whatever their kind, case, spacing or invisible characters. If an earlier release saved two such parts, both stay, and a lead can rename or retire either like any other.
- The invisible characters are every control or formatting character, those that Unicode says to ignore, and U+2800, U+FFFC, U+13441, U+13442, U+16FE4 and U+1D159. A new name is saved without them, apart from joiners and marks. A tab or a line break counts as a space.
- People's names are compared in the same way, and two that an earlier release saved alike both stay. The settings' admins are called Admin, Admin 2 and so on, skipping any name that's taken.
- People change their name under Your account. As in an invitation, it's tidied, has up to 100 characters, and is refused with the reason if it's blank or taken. They stay signed in, and keep their address, password, role and waiting invitations.
- They can change just its case or spacing, or go back to a name that they've had. Of two whom an earlier release saved alike, each can change case or spacing, but neither can come back to that name after leaving it. Nor can either gain or lose an invisible character, even by tidying. So someone who was saved as "Ann" and a blank Braille cell can't become "Ann" or "ANN", and either stays as they are or takes a free name.
- The header, People, the open round and refusals use a person's latest name, even for what they had already done, and other people's pages catch up without a reload. Someone who is picked in the Engineer filter stays picked.
- An invitation can be withdrawn until it's accepted, which ends its link and frees its name and address. Only an admin can withdraw a lead's or an admin's.
- An invitation's sender is whoever last invited that address. It stays the same if the invitee asks for a new link under "Forgot your password?".
- Before it demotes or disables someone, the page names any invitations that will end, and asks. If they send more meanwhile, it asks once more, and names any later ones afterward, so that nobody can put off their own removal.
- An edit that's refused for its name saves nothing else. A part whose name is held can still be retired, restored or given another kind.
- A retired part can't be used in a new call or change, and isn't listed as untried. Those that used it still count.
