# What the Bad Calls Share

A video team's morning check board. A lead opens a round, and engineers record their test calls, each with the office networks, clients and relays that it went through. Good calls clear their parts, and the board ranks the rest by how many bad calls they could explain. It names a cause once that's the only uncleared part of a bad call, shows what nobody has tried, and suggests calls that would settle the most doubtful parts. Closed rounds are kept as they were, so the team can see which parts keep failing. NOTES.md has the rules.

## Starting it
It needs Stet, and Node 22.15 or later.

    ADMIN_EMAIL=you@example.com ADMIN_PASSWORD=… stet run --watch

Sign in at http://127.0.0.1:8081, list your parts, and open a round. Invite the team under People. `stet run` prints each invitation instead of mailing it. The server also starts with no settings, but nobody can sign in until it has an admin. Admins give out roles, and can demote or disable each other.

## What's proved
`stet prove` shows these for every input.

About the calls and parts that src/diagnosis.stet is given:
- A part is cleared, named as the cause or untried, and a bad call is unexplained, exactly when NOTES.md says. A retracted call counts for nothing.
- The ranking has just the uncleared parts of bad calls, in order of how many they were in.
- If calls go bad just when they use a broken part, no working part is named and no broken part is cleared.
- A suggested call has one part that's in doubt, and the rest are cleared. None of them is retired.

About every change that the server can save, by the rules in src/state.stet:
- Only a lead or an admin opens or closes a round, and a round only opens once the one before it has closed.
- A closed round and its calls never change.
- A call belongs to whoever recorded it, and only they can retract it. It's never edited or erased, and a retraction isn't undone.
- A new call's parts are on the list. Only a lead or an admin changes a part, and none is erased.

The compiler also checks that, outside those rules, looking inside a saved call takes a signed-in user.

## What's only tested
`stet test --scripts` runs the tests, which open the page for several people at once.
- That the diagnosis is given the right round's calls and parts, and that the page shows its answer: the verdict, figures, ranks, grid, history and copied summary.
- That what's allowed is accepted and saved as it was entered, under the right name, and that a refusal says why.
- That a closed round shows its own copy of the parts, and that a Close is refused if the calls have changed.
- Which calls are suggested, that part names are unique, and that a retired part can't be used.
- That visitors and people who have left see nothing, and engineers see no email addresses.
- Races, lost replies, crashes and restarts.

## The code
In src/, records.stet has what's saved, state.stet its rules, and access.stet who may see it. diagnosis.stet does the reasoning, and brief.stet defines the terms that it's proved against. The page starts in site/src/app.stet.

The page uses Stet's data table, MultiSelect, dialogs, tabs, toasts, tooltips, icons and avatars. The ranking is a plain list and not a data table, since its order is the answer and mustn't be re-sorted. It leaves out relative times, since a round is read again days later, and shortcuts, since there's only one form to reach.

## Putting it online
Stet's pages are experimental.

For a hosting service, run `stet release --verify --target x86_64-linux-gnu` and then `stet deploy docker`, which adds a Dockerfile and out/backup. Ship everything in out/, and give it these settings. `stet doc DEPLOY BACKUPS` has the rest.
- HOST=0.0.0.0 serves other machines, and PORT is 8080 by default. HOSTS lists the names that people call it by, separated by commas, such as notes.example.com or a router's nas.lan or nas.fritz.box. The server refuses any other, apart from an address or a local name such as localhost.
- STET_BEHIND_PROXY=https says that a proxy in front of it handles TLS. With no proxy, as on a local network, set it to `none`. Passwords and cookies then travel unencrypted.
- DATA is the folder that it saves in, which has to be on a disk that lasts. After the first start, set DATA_THERE=1, so that it won't start empty if that disk is missing. Back it up with `out/backup --from FOLDER --to NEW_FOLDER`, and never with cp.
- ADMIN_EMAIL and ADMIN_PASSWORD add an admin. Use an address that's yours, since its mail can reset the password. If no admin can sign in, a new address adds another.
- SMTP is the mail relay's HOST:PORT, and SMTP_LOGIN is user:password@HOST if it needs a login. MAIL_FROM is the sender's address, and SITE_URL is where a mail's links lead.
