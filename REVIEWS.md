# Reviews

## 2027-01-09, at 75a7e92

### Bugs
**1. A character that draws nothing lets Bo appear as Ann, or with no name.** It's U+2800, the blank Braille pattern, which can be pasted into any field.
- **Input.** Ann records a good call, and Bo records a bad one. Under Your account, Bo saves `Ann` followed by U+2800. Or he saves U+2800 alone.
- **Right answer.** Both are refused with the reason, as they are with a zero-width space. The ticket refuses a name that's "blank or looks like someone else's". NOTES.md says that nobody takes another person's name, whatever its invisible characters, and that nobody records a call in someone else's name (rules 20 and 12).
- **What it did.** It said "Your name has been changed." both times. In Chromium, Bo's call is then by "Ann" under Unexplained and in the list of calls, and can't be told from Ann's own. With U+2800 alone, the Engineer cell shows only the time, and a lead's round says "Opened by   on Mar 1". Nobody else can change that name, and a close keeps it for good.
- **Also.** A lead can invite someone as `Lee` with U+2800. An engineer can add the relay `East` with U+2800, and after a good call through it, the board says "East is the cause" and lists "East" under Cleared. The server also accepts `Ann` followed by U+FFF9, U+FFFC, U+13430 or U+1D159, though I didn't look at how those are drawn.

### For the owner to decide
I saw each of these. The last four are limits that README.md already gives.
- **Two kinds of apostrophe make two names.** With Ann O'Brien on the team, Bo can become Ann O’Brien. Phones often type the second kind, so this could happen by accident.
- **Adding a missing part drops what's typed in the call's other fields.** After a good call through Oslo, Web and West, Ann picks Oslo and West, and types Lima as a second office without picking it. She adds the client Phone by "Add it", and records a bad call. Lima is gone from the form with no warning, and the board says "Phone is the cause". Without "Add it", a part that's only typed stops the call.
- **A closed round keeps old names, and nothing links them to the new ones.** After Lee becomes Sam, round 3 still names Lee, while a refusal says "Sam has closed round 3". This is the open question in NOTES.md.
- **A Cyrillic first letter makes a second Ann.** Any engineer can now do that for themselves, where it used to take a lead's invitation.
- **A call that's placed before a repair, and recorded after it, blames the repaired part.** The verdict says "East was the cause (still failing)".
- **A part that's renamed after it was picked is recorded under its new name.** Ann picks East, a lead renames it North, and her call makes North the cause with no warning.

### What I tried, and found nothing wrong with
- **Names,** in scenes: two tabs that edit one name, a lost or repeated request, spacing alone, Hebrew, and punctuation in a name that's picked in the Engineer filter. Also a restart with an invitee's address as ADMIN_EMAIL.
- **The page,** in scenes: a double click, replies lost for two hours and a second press, and a reload with a form half filled. Calls that come in while Retract is asking, a round that closes under each form, and being disabled with the board open. The warning after 12 hours, and odd pages and round numbers in the address.
- **The built server:** a visitor's requests, a change at an impossible place, 50 races of three people for one name, and a kill and restart. In Chromium, the dialog for a change kept its part and place while calls, parts and names changed.
- **Size:** 750 closed rounds of 24 calls, with 500 parts. A restart took 0.1 s, and a search of the history 0.06 s. With 1,000 calls in the open round, Chromium showed the board, and then the grid, in about a second each.

I didn't try data that an earlier release saved, or a real mail relay.
