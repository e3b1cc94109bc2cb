# Reviews

## 2027-01-09, at 75a7e92

### Bugs
**1. A character that draws nothing lets Bo appear as Ann, or with no name.** It's U+2800, the blank Braille pattern, which can be pasted into any field.
- **Input.** Ann records a good call, and Bo records a bad one. Under Your account, Bo saves `Ann` followed by U+2800. Or he saves U+2800 alone.
- **Right answer.** Both are refused with the reason, as they are with a zero-width space. The ticket refuses a name that's "blank or looks like someone else's". NOTES.md says that nobody takes another person's name, whatever its invisible characters, and that nobody records a call in someone else's name (rules 20 and 12).
- **What it did.** It said "Your name has been changed." both times. In Chromium, Bo's call is then by "Ann" under Unexplained and in the list of calls, and can't be told from Ann's own. With U+2800 alone, the Engineer cell shows only the time, and a lead's round says "Opened by   on Mar 1". Nobody else can change that name, and a close keeps it for good.
- **Also.** A lead can invite someone as `Lee` with U+2800. An engineer can add the relay `East` with U+2800, and after a good call through it, the board says "East is the cause" and lists "East" under Cleared. The server also accepts `Ann` followed by U+FFF9, U+FFFC, U+13430 or U+1D159, though I didn't look at how those are drawn.

### For the owner to decide
I saw each of these. The last four are limits that README.md already gives.
- **Two kinds of apostrophe make two names.** With Ann O'Brien on the team, Bo can become Ann O’Brien. Phones often type the second kind, so this could happen by accident.
- **Adding a missing part drops what's typed in the call's other fields.** After a good call through Oslo, Web and West, Ann picks Oslo and West, and types Lima as a second office without picking it. She adds the client Phone by "Add it", and records a bad call. Lima is gone from the form with no warning, and the board says "Phone is the cause". Without "Add it", a part that's only typed stops the call.
- **A closed round keeps old names, and nothing links them to the new ones.** After Lee becomes Sam, round 3 still names Lee, while a refusal says "Sam has closed round 3". This is the open question in NOTES.md.
- **A Cyrillic first letter makes a second Ann.** Any engineer can now do that for themselves, where it used to take a lead's invitation.
- **A call that's placed before a repair, and recorded after it, blames the repaired part.** The verdict says "East was the cause (still failing)".
- **A part that's renamed after it was picked is recorded under its new name.** Ann picks East, a lead renames it North, and her call makes North the cause with no warning.

### What I tried, and found nothing wrong with
- **Names,** in scenes: two tabs that edit one name, a lost or repeated request, spacing alone, Hebrew, and punctuation in a name that's picked in the Engineer filter. Also a restart with an invitee's address as ADMIN_EMAIL.
- **The page,** in scenes: a double click, replies lost for two hours and a second press, and a reload with a form half filled. Calls that come in while Retract is asking, a round that closes under each form, and being disabled with the board open. The warning after 12 hours, and odd pages and round numbers in the address.
- **The built server:** a visitor's requests, a change at an impossible place, 50 races of three people for one name, and a kill and restart. In Chromium, the dialog for a change kept its part and place while calls, parts and names changed.
- **Size:** 750 closed rounds of 24 calls, with 500 parts. A restart took 0.1 s, and a search of the history 0.06 s. With 1,000 calls in the open round, Chromium showed the board, and then the grid, in about a second each.

I didn't try data that an earlier release saved, or a real mail relay.

## 2027-01-09, second review, at 851cce7
The code is as it was for the review above, so its bug is still open. I looked where that one didn't. Neither new bug loses data or alters a finding.

### Bugs
**1. On a phone, one long part name hides every call in the grid.**
- **Input.** Add the office `San Francisco headquarters, guest Wi-Fi on the third floor`, which has 58 of the 60 characters allowed. Record a call through it, and open "Side by side" on a screen 390 pixels wide.
- **Right answer.** The calls' dots can be seen, by scrolling if need be. They're all that the grid is for.
- **What it did.** In Chromium, the column of names is wider than the screen, and stays in front as the grid scrolls. No dot of any part shows, at any scroll position. Once the round has closed, renaming the part can't help. With a name of 43 characters, only one call shows at a time.

**2. A call is refused for text that's no longer in the form.**
- **Input.** VPN is the only "Other part", and no call has used it. Ann picks Oslo, and types `VP` under Other parts. A lead retires VPN, and then restores it. Ann chooses Good, and presses Record call.
- **Right answer.** The call is recorded, since Other parts has come back empty. Or else the field still has `VP`, for her to pick or delete.
- **What it did.** It said "Pick “VP” from the list, or delete it.", with that field empty. After a Backspace there, it refused again. It took the call once she had typed another letter and deleted that.

### For the owner to decide
I saw each of these.
- **The history can show a round as all mended when it wasn't.** East is the cause and is then fixed, and another bad call goes through Lima and Phone, which nobody clears. The board is amber, and says "That leaves 1 to explain." Under Rounds, the result is just a green "East (fixed)".
- **"Set up" replaces a half-entered call's parts without asking, and keeps its outcome and note.** Ann picks Oslo, Phone and South, chooses Bad, and writes "Froze on Phone". She presses Set up beside Lima. The form now has Lima, Web and West, still Bad and with that note, so one more press would name Lima as the cause.
- **Typing a retired part's whole name can pick another part.** With North retired, `North` and Enter picks Asia North. Nothing says that North is retired.
- **People says "invited" even when the link can't work.** That's so if the mail relay refused the address. It's also so after an invitee is disabled and enabled again, which ends their link. Inviting again got a working link in the first case, but the lead isn't told to.
- **The history's search misses words that it shows.** `Round 2` doesn't find "Round 2: Check", and `fixed` doesn't find "East (fixed)".

### What I tried, and found nothing wrong with
- **Earlier releases.** I built f2214f2, b43bdd0, 31c2c5e and 57624da, and had each save a closed round, an open one and a waiting invitation. The first also saved two Anns. Today's release gave the same rankings and calls, took the old link, and followed changes of name. Going back was refused until told to drop data, as README.md says, and going forward again worked.
- **Mail,** by SMTP to a stand-in relay: an outage with a kill and restart, a sender disabled while their mail waited, and odd addresses, one with a header in it.
- **The server.** 60 races of two admins demoting each other always left one. A restart doesn't restore a demoted or disabled settings' admin. A second server on the same data waits, and one whose journal has lost writes refuses to start.
- **The page, in Chromium:** plain http on a local network, a German browser in another time zone, and nine tabs at once. Typing before the script has come, or while a call is being sent. A session that ends under the dialog for a change, a lead demoted with People open, and a call pushed to page 2 while Retract is asking. Markup, control characters and emoji in names or notes, and 1,600 random steps.
- **Size.** With 3,000 parts, 600 of them suspects, the board loaded, and a part was picked, in under 2 s each.

I didn't try out/backup or the Dockerfile, since `stet deploy docker` needs a tool that wasn't installed. Nor did I try a relay with TLS or a login.
