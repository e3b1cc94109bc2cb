# What the Bad Calls Share

This is a video team's board for its morning check. Engineers place test calls and record each as good or bad, with the *parts* that it went through, such as the office network, the client and the relay. The board works out from those calls which part is at fault.

A lead opens a *round* each morning. A good call clears its parts, and the board ranks the rest by how many bad calls they could explain. It names a part as the cause once that's the only uncleared part of a bad call. It also shows what nobody has tried, and suggests which calls to place next.

If someone repairs or alters a part in mid-round, they record that *change*. The board then judges the part's *stretches* before and after it separately, so it keeps the cause and says whether it's fixed. Closed rounds are kept as they were, so the team can see which parts keep failing. NOTES.md has the exact rules.

## A first morning
You need Stet, and Node 22.15 or later. Start the server from this folder:

    ADMIN_EMAIL=you@example.com ADMIN_PASSWORD=morning-check-demo stet run --watch

1. Open http://127.0.0.1:8081, and sign in with that address and password.
2. Under **Parts**, add the office network Oslo, the client Web, and the relays East and West.
3. Under **Board**, press **New round**, and then **Open round**.
4. In **Record a call**, pick Oslo, Web and West, choose **Good**, and press **Record call**. The board says "Every call was good", and **Try next** suggests "East with Oslo and Web".
5. Press **Set up** beside that suggestion, choose **Bad**, and press **Record call**. The verdict turns red and says "East is the cause", since the first call cleared the other two parts.
6. Now suppose that you restart East. Press **Record a change**, choose East, write "Restarted", and press **Record change**. Then set up the suggested call again, and record it as **Good**. The verdict turns green and says "East was the cause (fixed)".
7. Press **Close round**, and then **Close for good**. The result stays under **Rounds**.

The server saves all this in the folder data/. You start as "Admin", and anyone can change their own name under Your account.

Invite the rest of the team under People, since nobody can join by themselves. `stet run` prints each invitation instead of mailing it. Admins give out roles, and can demote or disable each other. Demoting or disabling someone withdraws the invitations that they sent and that are still waiting. The server also starts with no settings, but nobody can sign in until it has an admin.

## Limits
These concern calls and findings:
- A fault that comes and goes by itself isn't named once a good call has cleared its part. Its bad calls show as unexplained.
- A call uses the stretch that its number falls in, whenever it was really placed. So one that was placed before a repair, and recorded after it, counts against the repaired part. Record calls first, or give the change a later place by retracting it and recording it again.
- "Set up" replaces a half-entered call's parts without asking, and keeps its outcome and note.
- Typing a retired part's whole name and pressing Enter can pick another part whose name contains it.
- A call is accepted even if one of its parts was renamed after it was picked. The form shows the new name within seconds, but an engineer who doesn't notice can only retract the call.
- The search under Rounds doesn't find "Round 2" or "fixed". It only looks in titles, conclusions and the causes' names.
- There's no limit on parts, calls, changes or former names, since everyone is invited and can be disabled. None can be erased, and 100 calls through 5,000 parts each make a board of 60 MB.

These concern names and people:
- Visible characters are different, however alike they look. So O'Brien and O’Brien, with two kinds of apostrophe, are two names, and "Oslo" or "Ann" with a Cyrillic first letter is a new one.
- A round's title may be only invisible characters.
- A closed round keeps the names that people had at its close, so it doesn't show one that they took later.
- People says "invited" even when the link has ended, as after the invitee is disabled and enabled again.

These concern other releases:
- An invitation that an earlier release saved has no known sender, so it stays when its sender is demoted or disabled. People shows it as "invited", with no name after that. Delete it, or send it again to make it yours.
- A name or a change's note that an earlier release saved stays as it is, even if it looks blank or like another.
- If an earlier release gave two leads exactly the same name, a round that it left open keeps that name for its opener. So does the refusal that says which of them closed a round.
- A closed round's result isn't saved, but is worked out from its saved calls, changes and parts. A release that changes the reasoning has to save those results first, or keep today's reasoning for them.

## What's proved
`stet prove` shows the following for every input, and `stet prove --list-claims` prints the claims themselves. The proofs are about code that runs to its end, so they don't rule out a panic. They take the word of Stet's libraries for the store, and for who is signed in.

**The findings are right.** In the board that the server sends, a part is cleared, untried, ranked or named as the cause, and a bad call is unexplained, exactly when NOTES.md says. So are the words for how a repaired cause stands, such as "fixed". Each call and change is sent as it was saved, and a retracted one counts for nothing. The causes, counts and squares in the history follow the same rules.

**The reasoning doesn't mislead.** Every bad call is either shown as unexplained or has a part in the ranking. A good call never clears a part across a change to it. A part isn't blamed for a stretch in which it worked, so long as calls go bad just when a recorded part is broken, and each break and repair is recorded at its place. If a suggested call is the next to be recorded, it either clears its part or names it as the cause.

**The record can be trusted.** Only a lead or an admin opens or closes a round or edits a part, and only one round is open at a time. A call or a change is signed by whoever recorded it, and is never edited or erased. Only they can retract it. No part is renamed while a call or a change that counts in the open round uses it. These are rules of the store, so they also cover any mutation that's added later.

**A closed round never changes.** Its rows stay as they are, and its board is the same for everyone at any time, whatever happens to the list of parts or to people's names. If no change counts in a round, its findings are as they were before changes could be recorded.

**Valid calls, changes and closes are accepted.** A call is accepted exactly when its round is open and its parts are in use. A change also needs a note that isn't blank, and a place in that round. Both are saved as they were entered. A lead can open a round exactly when the last has closed, and can close it exactly when they've seen as many calls, changes and retractions as it has.

**People keep their names.** Nobody takes, or is invited under, another person's present or former name, though two whom an earlier release saved alike may change their case or spacing. An engineer can't change someone else's name, and a change of name alters no finding. An open round shows each engineer's latest name. Disabling or demoting someone drops the record of just the waiting invitations that are saved as theirs.

**The page's verdict has the right kind.** It's the red kind exactly when a cause isn't fixed. It's a green kind only when every cause is fixed and they explain every bad call, or when a good call counts and nothing is ranked or unexplained. The page also asks before it retracts anything.

The compiler checks two more things. Outside the store's rules, looking inside a saved call or change takes a signed-in user. And only the mutations in src/people.stet disable someone or change their role.

## What's checked as it runs
On every write, the store refuses a new name that another part or person has, or that another person has had. It also stops a lead or an admin from changing the name of someone else who has joined, and anyone from giving up a name without keeping it as a former one. A call with no parts, or text that's too long, is refused as it's read.

A new release checks the rows that earlier ones saved, and doesn't start if their numbers, places or parts disagree. The proofs hold for any rows that pass. It doesn't check old signatures, or that an old close copied the parts that no call used.

## What's only tested
`stet test --scripts` runs the tests. Most open the real page against the real server, often for several people at once. Two play generated mornings and changes to the team, and compare the server with a plain model. One follows the first morning above.

**All that the page draws is only tested.** That includes the verdict's words and colors, the figures, the grid, the history and the copied summary, and that the forms send what was picked. The grid's fit on a phone is measured in Chromium.

**So is whether two names are the same, or a name or a note is blank.** The proofs above rely on that, and the tests try every invisible character that NOTES.md lists. They also check that a free name is accepted and tidied, and that a refusal says why.

**So are accounts.** The tests cover signing in, invitations, roles and disabling. They check that each invitation's sender is recorded, and that a withdrawn invitation's link ends. They also check that visitors and people who have left see nothing, and that no reply to an engineer depends on someone else's email address.

**So are some details of what's sent.** These are which rounds a search finds, where a later page of the history begins, the order of parts, which cleared parts go with a suggestion, the order of the suggestions on the board, and the opener's name in a round that an earlier release left open.

**So are mishaps and size.** The tests try races, lost replies, crashes and restarts. They check that the server's work follows the size of a round, up to 40,000 parts, 40,000 changes or 100,000 calls. The page isn't tested at such sizes.

## The code
The server is in src/. The page is in site/src/, and starts at app.stet.

| For | Read, in src/ |
|-|-|
| What's saved | records.stet and state.stet. entries.stet has what calls and changes share |
| The rules for saving it | rules/, by subject. validity.stet says how the rows agree |
| Who may see and do what | access.stet and roles.stet |
| Recording things | results.stet for calls, changes.stet, rounds.stet and parts.stet |
| The reasoning | stretches.stet, diagnosis.stet, causes.stet and next_calls.stet |
| What the page is sent | board.stet and history.stet |
| What those are proved against | brief.stet and the three `_claims` files |
| People and names | account.stet, people.stet, naming.stet and signers.stet |
| The tests' helpers | team.tests for the server, and screens.tests for the page |

The page uses Stet's data table, MultiSelect, dialogs, tabs, toasts, tooltips, icons and avatars. The ranking is a plain list and not a data table, since its order is the answer and mustn't be re-sorted. It leaves out relative times, since a round is read again days later, and shortcuts, since the board's main form is always there. A change's part is picked from the browser's own select and not a SearchableSelect, since that goes by the name in its field, which a lead may give to another part meanwhile.

## Putting it online
Stet's pages are experimental.

For a hosting service, run `stet release --verify --target x86_64-linux-gnu` and then `stet deploy docker`, which adds a Dockerfile and out/backup. Ship everything in out/, and give it these settings. `stet doc DEPLOY BACKUPS` has the rest.
- HOST=0.0.0.0 serves other machines, and PORT is 8080 by default. HOSTS lists the names that people call it by, separated by commas, such as notes.example.com or a router's nas.lan or nas.fritz.box. The server refuses any other, apart from an address or a local name such as localhost.
- STET_BEHIND_PROXY=https says that a proxy in front of it handles TLS. With no proxy, as on a local network, set it to `none`. Passwords and cookies then travel unencrypted.
- DATA is the folder that it saves in, which has to be on a disk that lasts. After the first start, set DATA_THERE=1, so that it won't start empty if that disk is missing. Back it up with `out/backup --from FOLDER --to NEW_FOLDER`, and never with cp.
- ADMIN_EMAIL and ADMIN_PASSWORD add an admin. Use an address that's yours, since its mail can reset the password. If no admin can sign in, a new address adds another.
- SMTP is the mail relay's HOST:PORT, and SMTP_LOGIN is user:password@HOST if it needs a login. MAIL_FROM is the sender's address, and SITE_URL is where a mail's links lead.

A release from before senders were saved won't start on data that has a waiting invitation with a sender. To go back to one, delete those invitations first. Nor will a release from before changes start once one has been recorded, unless it's told to drop them all, as its log explains. That would alter the findings of closed rounds. A release from before names could be changed won't start once anyone has changed theirs, or opened or closed a round. Telling it to drop that data frees the former names, and shows every round with the names that it was signed with.
