# After You, Sheep

A game for 2 to 12 sheep at a fence, with clover posted on both sides. Everyone secretly says how many others must jump before they will, and leading costs a point. The app then plays out the stampede or the standoff, wave by wave, and shares out each side's clover.

Host a match, choose how many fences it has, and give friends its code or link. Screens update live, so you can play around one table or over a week. Farm sheep fill out a small flock, any fence can be watched again, and /how-to-play has a practice field. NOTES.md has the rules, and the decisions that the brief left open.

## Starting it
    stet run --watch    # serves it at http://127.0.0.1:8081
    stet test           # checks the code and runs its tests
    stet prove          # proves its claims

It needs Node 22.15 or later, and no settings. Creating an account takes a code that's sent by mail, which `stet run` prints instead. A built server starts with no settings too, but nobody can join it until SMTP names a relay (below), or is `log` to print the mail. Admins give roles, and can demote or disable each other. Staff can invite members and disable them.

## What's proved
For any choices and any clover:
- A sheep jumps in the first wave that starts with enough others across, and nobody who stays has seen enough go over. A flock without a leader stays put.
- Each sheep gets an even share of the side that it ends up on, and only what can't go round is discarded. Leading costs one point, and nobody else can lose any.

For every mutation, and also checked on every save:
- A fence is only played once every person at it has chosen, with the choices that they made and the clover that was posted. It can't be edited afterward.
- A person chooses only for their own sheep, and only at the open fence.
- Only the host sets the number of fences, starts a match or removes another sheep. The number is fixed at the start, and a match ends at its last fence.
- People join a match by themselves, before it starts. Only the last person in an unfinished match can delete it.

The compiler also checks that nothing looks inside a sealed choice but those rules and two functions. One shows you your own. The other reveals them all, and is proved to do that exactly when every person has chosen.

## What's only tested
- That no reply gives a choice away. A test plays the same scene with two different secrets, and compares what the host, another player, an admin and a visitor are sent.
- That the waves come to an end, and that the server accepts the moves that it should.
- Totals, places and winners, how much clover is posted, how farm sheep choose, choosing again when someone leaves, and rematches.
- Keeping strangers out of a match, accounts, and what happens in races, lost replies, crashes and restarts.
- Everything that the page shows.

## Reading the code
- share/ has the game, which the server and the page both use. Start at stampede.stet and fence.stet.
- src/ is the server. state.stet has the saved data, match_rules.stet says how it may change, and access.stet says who may see and do what.
- site/ is the page, which starts in site/src/app.stet.

The page uses Stet's look, data tables, tabs, menus, dialogs, toasts, avatars and icons. The meadow is drawn by hand, since no part draws one.

## Putting it online
Stet's pages are experimental, and `stet doc KNOWN.pages` lists their known bugs.

For a hosting service, run `stet release --verify --target x86_64-linux-gnu` and then `stet deploy docker`, which adds a Dockerfile and out/backup. Ship everything in out/, and give it these settings. `stet doc DEPLOY BACKUPS` has the rest.
- HOST=0.0.0.0 serves other machines, and PORT is 8080 by default. HOSTS lists the names that people call it by, separated by commas, such as notes.example.com or a router's nas.lan or nas.fritz.box. The server refuses any other, apart from an address or a local name such as localhost.
- STET_BEHIND_PROXY=https says that a proxy in front of it handles TLS. With no proxy, as on a local network, set it to `none`. Passwords and cookies then travel unencrypted.
- DATA is the folder that it saves in, which has to be on a disk that lasts. After the first start, set DATA_THERE=1, so that it won't start empty if that disk is missing. Back it up with `out/backup --from FOLDER --to NEW_FOLDER`, and never with cp.
- ADMIN_EMAIL and ADMIN_PASSWORD add an admin. Use an address that's yours, since its mail can reset the password. If no admin can sign in, a new address adds another.
- SMTP is the mail relay's HOST:PORT, and SMTP_LOGIN is user:password@HOST if it needs a login. MAIL_FROM is the sender's address, and SITE_URL is where a mail's links lead.
