# What the Bad Calls Share

A video team's morning check board. A lead opens a round, and engineers record their test calls, each with the office networks, clients and relays that it went through. Good calls clear their parts, and the board ranks the rest by how many bad calls they could explain. It names a cause once that's the only uncleared part of a bad call, shows what nobody has tried, and suggests calls that would settle the most doubtful parts. If someone repairs or alters a part in mid-round, they record that change, and the board judges the part's *stretches* before and after it separately, so it keeps the cause and says whether it's fixed. Closed rounds are kept as they were, so the team can see which parts keep failing. NOTES.md has the rules.

## Starting it
It needs Stet, and Node 22.15 or later.

    ADMIN_EMAIL=you@example.com ADMIN_PASSWORD=… stet run --watch

Sign in at http://127.0.0.1:8081, list your parts, and open a round. Invite the team under People. You start as "Admin", and anyone can change their own name under Your account. `stet run` prints each invitation instead of mailing it. The server also starts with no settings, but nobody can sign in until it has an admin. Admins give out roles, and can demote or disable each other.
 Demoting or disabling someone withdraws the invitations that they sent and that are still waiting.

## Limits
- An invitation that an earlier release saved has no known sender, so it stays when its sender is demoted or disabled. People shows it as "invited", with no name after that. Delete it, or send it again to make it yours.
- A call uses the stretch that its number falls in, whenever it was really placed. So one that was placed before a repair, and recorded after it, counts against the repaired part. Record calls first, or give the change a later place by retracting it and recording it again.
- A closed round keeps the names that people had at its close, so it doesn't show one that they took later.
- If an earlier release gave two leads exactly the same name, a round that it left open keeps that name for its opener. So does the refusal that says which of them closed a round.
- There's no limit on parts, calls, changes or former names, since everyone is invited and can be disabled. None can be erased, and 100 calls through 5,000 parts each make a board of 60 MB.
- A call is accepted even if one of its parts was renamed after it was picked, since a name is only held from the first call that's recorded. The form shows the new name within seconds, but an engineer who doesn't notice can only retract the call.
- Visible characters are different, however alike they look. So O'Brien and O’Brien, with two kinds of apostrophe, are two names, and "Oslo" or "Ann" with a Cyrillic first letter is a new one.
- A name or a change's note that an earlier release saved stays as it is, even if it looks blank or like another.
- A closed round's result isn't saved, but is worked out from its saved calls, changes and parts. A release that changes the reasoning has to save those results first, or keep today's reasoning for them.

## What's proved
`stet prove` shows these for every input. They're about code that runs to its end, so they don't rule out a panic. They take the word of Stet's libraries for the store, and for who is signed in. A call or a change *counts* until it's retracted.

Whether two names are the same, and whether a name or a note is blank, is only tested. Both ignore extra spaces and the invisible characters that NOTES.md lists, and the tests try each of those. Names are also compared without case.

About the board that the server sends, given the saved rows:
- It's the round that was asked for, or the latest, with that round's own calls, changes and parts. Every stretch that was tried is there, and so is the latest of each part that isn't retired.
- A stretch is cleared, named as the cause or untried, and a bad call is unexplained, exactly when NOTES.md says. A retracted call or change counts for nothing.
- A stretch's evidence is just the good and bad calls that it was in, and a bad call "could be" just its uncleared parts.
- The ranking has just the uncleared stretches of bad calls, in order of how many they were in. A cause goes before a suspect that it ties with.
- Each part that's a cause in any stretch is listed once as one. It's "fixed", "still failing", "not tried since" or "in doubt" exactly when NOTES.md says.
- Each call is shown as it was saved, with all of its parts, and so is each change. Retract is offered just to its owner, while it counts and the round is open.
- An open round shows people by their latest names, and a closed one by the names that they had at its close. One that an earlier release closed shows the names that it was signed with. If an earlier release left a round open, its opener's name is only tested.
- No bad call goes unnoticed: it's shown as unexplained, or one of its parts is ranked.
- A closed round's board is the same for everyone, at any time, whatever has happened to the list of parts or to people's names.
- An open round suggests three calls, unless there are fewer to suggest. Each has one suspect or untried part, and the rest are cleared, all by their latest stretches.

About the reasoning behind it:
- A good call never clears a part for a call on the other side of a change to that part, while the change counts.
- A part isn't named as the cause for a stretch in which it worked, or cleared for one in which it was broken. This assumes that a call goes bad just when one of its recorded parts is broken, that each break and repair in mid-round is recorded as a change, and that calls and changes are listed in the order that they happened.
- If no change counts, each part's standing and evidence, and what each call shows, are as they were before changes could be recorded.
- If a suggested call is the next to be recorded, a good one clears its part and a bad one names it as the cause. Parts that are untried since a change are suggested first, and then suspects, each with one cleared part of every other usual kind that's in use, and never with a retired one.

About the history that the server sends:
- Each round that's listed has its own title, conclusion, counts and causes, each once and with how it stands. Its count of calls left to explain is just the bad calls that no cause was in.
- With no search, every round is counted, the first page begins with the newest, and the rounds on a page follow one another with no gap. That none is skipped between pages is only tested.
- The squares under Recent rounds are those of the last ten rounds. A part is a cause if any stretch was, else a suspect if any was, and else as its latest stands.

About everything that the server can save, by the rules in src/state.stet, which no mutation may skip:
- Only a lead or an admin opens or closes a round, and only the last round can be open.
- A close copies the list of parts and people's names exactly, and leaves the round's number, title and opening alone. After that, the round, its calls and its changes stay as they are.
- A call, a change, an opening and a close are signed with the time, and the name of whoever made them.
- Once someone has joined, only they can change their name. It's proved that no engineer can do it for them. That no lead or admin can is checked on every save.
- Each of a person's former names is one that they really had, and is never erased.
- A call or a change belongs to whoever recorded it, and only they can retract it. It's never edited or erased, and a retraction isn't undone.
- The parts of a new call or change are on the list, and none is retired. A change is at its round's start, or after one of its calls, and a new one's note isn't blank. Only a lead or an admin edits a part, and none is erased.
- No part is renamed while a call or a change that counts in the open round uses it, even as the round closes. So each keeps the names that its parts had when it was recorded. A renaming that an earlier release allowed isn't undone.
- Only a lead or an admin is saved as an invitation's sender, and only by a request of their own.
- Each part, round, call and change is saved under its own id or number. Rounds are numbered from 1 with no gap, and so are the calls and the changes in each.

About what's accepted:
- A call is accepted exactly when its round is open and its parts are in use, and is saved as it was entered. A retraction is accepted exactly when the round is open and the call or change is the engineer's own.
- A change is accepted exactly when its round is open, its part is in use, its note isn't blank, and its place is the start or one of that round's calls. It's saved as it was entered, and leaves the calls alone.
- Adding or editing a part changes no other. A new part is in use, and of the kind that was chosen.
- The list of parts marks a name as held exactly when a call or a change that counts in the open round uses that part.
- When someone changes their name, the old one is kept among their former names. Nobody else's name changes, and nor does anything that decides the findings or who may retract what.
- Nobody takes, or is invited under, another person's present or former name. The one exception is a change of just case or spacing, by one of two people whom an earlier release saved alike. That a free name is accepted is only tested.
- Disabling someone, or lowering their role, frees the name and drops the record of each waiting invitation that's saved as theirs, and of no other. Enabling or promoting them changes none. That its link ends and it leaves People is only tested, and so is keeping the record as invitations are sent and accepted.
- A lead can open a round exactly when the last has closed. They can close it exactly when it has as many calls and changes, and as many retractions of each, as they saw.

About the page, given the board that it's sent:
- The verdict is red exactly when a cause isn't fixed. It's green in just two cases: every cause is fixed and they explain every bad call, or a good call counts and nothing is ranked or unexplained. The proof covers which kind of verdict is chosen, and not how it's drawn. Its words are only tested.
- It asks before it retracts a call or a change.

The compiler also checks that, outside the store's rules, looking inside a saved call or change takes a signed-in user, and that only src/people.stet's mutations disable someone or change their role.

## What's checked as it runs
- The store refuses a new name for a part or a person if another already has it. It also refuses a person one of someone else's former names.
- The store refuses to let anyone set or remove the name of someone else who has joined, or give up their own without keeping it as a former name.
- A call with no parts is refused as it's read, and so is text that's too long.
- A new release checks the rows that earlier ones saved, and doesn't start if their numbers, places or parts disagree. The proofs above hold for any rows that pass. It doesn't check old signatures, or that an old close copied the parts that no call used.

## What's only tested
`stet test --scripts` runs the tests, which open the page for several people at once. One plays generated mornings on the server and on a plain model, and compares every round's board. Another does that for changes to the team, and tries every link that was mailed. src/mornings.tests plays mornings with repairs through the page, and src/renaming.tests plays changes of name. src/typing.tests plays generated steps in the form for a call.
- That the page shows what it's sent: the verdict's words, figures, rank numbers, grid, history, forecast and copied summary. That the form picks the part that was typed, sends the parts that were picked, and asks before they're left behind.
- That adding a part leaves the others that are picked or typed, and that a call is refused for a typed part just when the form shows it.
- That Rounds is all green just when the verdict is, and shows what that leaves to explain.
- That the grid's names take at most half of a narrow screen's grid, and each call can be scrolled to. That's measured in Chromium.
- The words that say which stretch is meant, and that each earlier stretch is listed only once. That the page's lists, count and forms go by the latest stretch. That a change is listed at its place, and that its dialog sends the part and the place that it shows.
- Which rounds a search finds and where a later page of the history begins, the order of parts, and the warning after 12 hours.
- Which cleared part of a kind goes with a suggestion, and that the board passes the suggestions on whole and in order.
- That a part gets the name that was typed and the edit that was made, that one whose name isn't held can be renamed, that the form says when it's held, and that a refusal says why.
- Signing in, inviting, withdrawing an invitation, roles and disabling. That People shows an invitation's sender, and names the ones that a change would end.
- That a person gets the name that they typed, tidied, and stays signed in with their role and password. That the header, People, the Engineer filter and refusals follow it without a reload.
- That visitors and people who have left see nothing, and that no reply to an engineer depends on someone else's email address.
- Races, lost replies, crashes and restarts.
- That the server's work follows the size of a round, up to 40,000 parts, 40,000 changes or 100,000 calls. The page isn't tested at such sizes.

## The code
In src/, records.stet has what's saved, state.stet its rules, validity.stet how the rows agree, access.stet who may see them, and naming.stet when two names are the same, or a text is blank. stretches.stet cuts a round at its changes, diagnosis.stet does the reasoning, causes.stet says how each cause stands, and brief.stet defines the terms that they're proved against. diagnosis_claims.stet says what mustn't happen. board_claims.stet and history_claims.stet say what has to be sent. The page starts in site/src/app.stet.

The page uses Stet's data table, MultiSelect, dialogs, tabs, toasts, tooltips, icons and avatars. The ranking is a plain list and not a data table, since its order is the answer and mustn't be re-sorted. It leaves out relative times, since a round is read again days later, and shortcuts, since the board's main form is always there. A change's part is picked from the browser's own select and not a SearchableSelect, since that goes by the name in its field, which a lead may give to another part meanwhile.

## Putting it online
Stet's pages are experimental.

For a hosting service, run `stet release --verify --target x86_64-linux-gnu` and then `stet deploy docker`, which adds a Dockerfile and out/backup. Ship everything in out/, and give it these settings. `stet doc DEPLOY BACKUPS` has the rest.
- HOST=0.0.0.0 serves other machines, and PORT is 8080 by default. HOSTS lists the names that people call it by, separated by commas, such as notes.example.com or a router's nas.lan or nas.fritz.box. The server refuses any other, apart from an address or a local name such as localhost.
- STET_BEHIND_PROXY=https says that a proxy in front of it handles TLS. With no proxy, as on a local network, set it to `none`. Passwords and cookies then travel unencrypted.
- DATA is the folder that it saves in, which has to be on a disk that lasts. After the first start, set DATA_THERE=1, so that it won't start empty if that disk is missing. Back it up with `out/backup --from FOLDER --to NEW_FOLDER`, and never with cp.
- ADMIN_EMAIL and ADMIN_PASSWORD add an admin. Use an address that's yours, since its mail can reset the password. If no admin can sign in, a new address adds another.
- SMTP is the mail relay's HOST:PORT, and SMTP_LOGIN is user:password@HOST if it needs a login. MAIL_FROM is the sender's address, and SITE_URL is where a mail's links lead.

A release from before senders were saved won't start on data that has a waiting invitation with a sender. To go back to one, delete those invitations first. Nor will a release from before changes start once one has been recorded, unless it's told to drop them all, as its log explains. That would alter the findings of closed rounds. A release from before names could be changed won't start once anyone has changed theirs, or opened or closed a round. Telling it to drop that data frees the former names, and shows every round with the names that it was signed with.
