# After You, Sheep

A game for 2 to 12 sheep at a fence, with clover posted on both sides. Everyone secretly says how many others must jump before they will, and leading costs a point. The app then plays out the stampede or the standoff, wave by wave, and shares out each side's clover.

Host a match, choose how many fences it has, and give friends its code or link. Screens update live, so you can play around one table or over a week. Farm sheep fill out a small flock, any fence can be watched again, and /how-to-play has a practice field. NOTES.md has the rules, and the decisions that the brief left open.

With no clock, the host can send home a person who has kept the flock waiting for two minutes. That sheep keeps its points, watches the rest, and can still win. The app can't tell an absent sheep from a slow one, so a host can still stop a slow rival from scoring more.

## Timed matches
- **The clock.** A host can give each fence 30 seconds, 2 minutes or 1 day. Each fence after the first gets 20 seconds more, for watching the last one, and a sheep's leaving starts the clock afresh. Nobody can be sent home once a timed match has started.
- **The standby.** Each person picks one to host or join: Lead (0), Follow the first sheep (1), Never or Same again. If time runs out and they have no choice in, it's played like any choice, and that fence marks them "Dozed". It's secret until then, and they can change it until the match ends.
- **Same again** repeats what was played for its owner at the fence before, even if a standby made that choice. With nothing to repeat yet, as at the start of a rematch, it plays Never. It also plays Never if too few sheep are left for that choice.
- **The last ten seconds.** The time left stands out, and anyone who has picked a choice is told that it doesn't count until it's locked in.
- **The nap.** If time runs out and no person has a choice in, nothing is played. The flock naps until someone chooses or leaves, which starts the clock afresh.

The server keeps the time, so fences are played with every page closed, and a restart keeps each deadline.

## Starting it
    stet run --watch    # serves it at http://127.0.0.1:8081
    stet test           # checks the code and runs its tests
    stet prove          # proves its claims

It needs Node 22.15 or later, and no settings. Creating an account takes a code that's sent by mail, which `stet run` prints instead. A built server starts with no settings too, but nobody can join it until SMTP names a relay (below), or is `log` to print the mail. Admins give roles, and can demote or disable each other. Staff can invite members and disable them.

## What's proved
**The game,** for any choices and any clover (share/):
- A sheep jumps in the first wave that starts with enough others across, and nobody who stays has seen enough go over. A flock without a leader stays put. The waves always end, and there are no more of them than sheep.
- Each sheep gets an even share of the side that it ends up on, and only what can't go round is discarded. Leading costs one point, and nobody else can lose any. With the choices that can be saved, the sheep that pay are exactly those in the first wave.
- A sheep's total is the sum of its own points at each fence. More points means a better place, and equal points share one. The winners are those whom nobody has beaten, and there's always at least one. That's for any sheep that are ranked. That the page and the home screen rank both the flock and the sheep that were sent home is only tested.

**The saved data,** for every mutation, including any that's added later (src/state.stet):
- A fence is only played once every person at it has chosen or has a standby that has fallen due, with the choices that they made and the clover that was posted. It can't be edited afterward.
- A person chooses only for their own sheep, and only at the open fence. Every choice, a farm sheep's included, is from 0 to the size of the flock.
- The choices at an open fence are set aside when a sheep leaves the flock or is sent home, and only then. They never count again.
- A standby is only played for its owner, who is marked as having dozed. They had no choice in, the fence's deadline had passed, and someone else's choice was in by then. From that deadline on, the fence's choices, standbys and flock can't change until it's played.
- Lead is played as 0, Follow the first sheep as 1, and Never as the size of the flock. Same again is played as its owner's own choice at that match's fence before. It's played as Never if there's no such choice, or if that was to wait for more others than are left.
- A match's clock never changes. A fence gets just the time that's given above, and each new one gets a new deadline, so no deadline plays two. Otherwise a deadline only changes when it passes with no choice in, or a choice ends the nap.
- Every person in a timed match has a standby. Only they set it, and not once the match is over. It only goes when they do.
- A flock has at most 12 sheep, none twice, and at least 2 at any fence. The host is a person in it.
- Only the host sets the number of fences, starts a match or removes another sheep. The number is fixed at the start, and a match ends at its last fence, or earlier if it's down to one sheep. Its last person can also end it, if a sheep that was sent home is in the standings.
- During a match, a sheep is only sent home if there's no clock, and it's a person with no choice in, at least two minutes after the flock was last asked. The saved times of asking and of ending are when those things happened.
- Once a match has started, nobody can take another sheep out of its standings. One that's sent home is marked with the fence that was open, and can't choose, come back or become the host.
- People join a match by themselves, before it starts. Only the last person in an unfinished match can delete it, and not while a sheep that was sent home is in its standings. Its choices and its farm sheep go with it.

These are also checked on the rows that each save changes. The rules on a flock, a choice's range, having a standby and the number of fences played are checked on all the rows when a new release starts, too.

**What the server accepts:**
- A choice is accepted exactly when it's in range, its sheep is at the open fence, and that isn't due, by having passed its deadline with a choice in. It's sealed as it was sent. The last one plays the fence, and any other starts a napping flock's clock.
- Whenever the server acts on a deadline, it plays that fence if it's due, and otherwise lets the flock nap. It touches no other match. That it acts within two seconds, and at startup, is only tested.
- Taking a choice back, changing a standby, setting the number of fences, starting, leaving and sending home are each accepted exactly when NOTES.md allows them. Leaving and sending home only count at the turn that the call names. That the page names the one at which it asked is only tested.
- When a sheep that was sent home leaves, the flock and its choices are untouched. When the last person leaves while such a sheep is in the standings, the match ends with the standings as they were.
- A match's board is sent to its flock and to the sheep that were sent home and haven't left, and to nobody else. It has those sheep and the fences as they're saved.

**That choices and standbys stay secret** (src/secrecy.stet and src/access.stet):
- Changing another sheep's standby or its sealed choice, at any fence, and even one that was set aside, makes no difference to a board, an invitation, the lists of matches, the time left to choose, or whether and how any move in the game is refused. That goes for a sheep that was sent home too.
- Joining, changing a standby, setting the number of fences, adding a farm sheep, taking back, leaving and sending home save nothing that depends on a sealed choice or a saved standby. A choice that isn't the last is saved in its sealed row alone, apart from the new deadline if it ends a nap, and taking it back removes that row. A new standby is saved in its own row alone.
- The compiler checks that nothing opens a sealed choice or a standby but the rules above and three functions. Two show you only your own. The other can only be called by choosing or by a deadline, and reveals them exactly when every person in the saved flock has chosen or has a standby that has fallen due. No export outside src/choices.stet can choose, and none can run the time out, even on a copy of the data.
- A farm sheep is told only the clover and the size of the flock.

**Where the proofs stop:**
- They trust Stet's store, and that sign-in found the right person. A server that's full, or is called too quickly, refuses calls that they say are accepted.
- Apart from the waves, they're about calls that return. They don't rule out a panic, which would save nothing.
- The proofs of secrecy cover the exports that src/secrecy.stet lists, which leaves out those for accounts and the one that tells the server's time. Code that can't open a choice can still test a guess at it with `==`, so list each new export there. Nothing checks how long a reply takes, and the server's files aren't encrypted.

## What's only tested
- That nothing else gives a choice or a standby away, such as the account routes, or what's saved by hosting, starting, a rematch or playing a fence. Scenes are played with two different secrets, comparing all that the others are sent. They cover a first fence, a later one with farm sheep, the last sheep to choose, a sheep that was sent home, and choices that were replaced, taken back or set aside. They also cover a standby that was changed, that a deadline didn't need, or that went with a leaver or into a rematch. An open page is sent nothing when someone else changes theirs.
- That the whole server follows the rules without panicking. Generated moves are played on it and on a plain model of a match, with and without a clock (src/routes.tests).
- That joining, hosting and adding a farm sheep are accepted when they should be, who takes over as host, the farm sheep's temperaments, rematches and the standbys that they bring, and what the home screen lists, in what order. The clover that's drawn is proved to be in range, but posting it for the right flock is only tested.
- The limits on a person's matches, which are also checked on every save, and on the pace of their calls.
- That a flock's names can be told apart, that the menu offers just the sheep that can be sent home, and that the warning before a sheep goes is true.
- Accounts, and what happens in races, lost replies, crashes and restarts. That only staff can set someone else's name is also checked on every save.
- Everything that the page shows, including which fences it counts in the standings, the time left on a device whose clock is wrong, the warning in the last ten seconds, that a "Dozed" mark covers no sheep, name or choice, and that an open fence fits a window of 1280x800 or 390x800.

## Reading the code
- share/ has the game, which the server and the page both use. Start at stampede.stet and fence.stet.
- src/ is the server. state.stet has the saved data, valid_rows.stet says what's always true of it, match_rules.stet says how it may change, and access.stet says who may see and do what. deadlines.stet acts when time runs out.
- site/ is the page, which starts in site/src/app.stet.

The page uses Stet's look, data tables, tabs, menus, dialogs, toasts, avatars and icons. The meadow is drawn by hand, since no part draws one. The countdown doesn't use widgets/relative_time, which goes by the device's clock.

## Putting it online
Stet's pages are experimental, and `stet doc KNOWN.pages` lists their known bugs.

For a hosting service, run `stet release --verify --target x86_64-linux-gnu` and then `stet deploy docker`, which adds a Dockerfile and out/backup. Ship everything in out/, and give it these settings. `stet doc DEPLOY BACKUPS` has the rest.
- HOST=0.0.0.0 serves other machines, and PORT is 8080 by default. HOSTS lists the names that people call it by, separated by commas, such as notes.example.com or a router's nas.lan or nas.fritz.box. The server refuses any other, apart from an address or a local name such as localhost.
- STET_BEHIND_PROXY=https says that a proxy in front of it handles TLS. With no proxy, as on a local network, set it to `none`. Passwords and cookies then travel unencrypted.
- DATA is the folder that it saves in, which has to be on a disk that lasts. After the first start, set DATA_THERE=1, so that it won't start empty if that disk is missing. Back it up with `out/backup --from FOLDER --to NEW_FOLDER`, and never with cp. Do that before a new release starts, since an earlier one can't open data that has a field or a standby it doesn't know.
- CALLS_PER_SECOND is how many calls one account may make each second, after a burst of five seconds' worth. It's 50 by default, which keeps anyone from finding a match by trying codes.
- ADMIN_EMAIL and ADMIN_PASSWORD add an admin. Use an address that's yours, since its mail can reset the password. If no admin can sign in, a new address adds another.
- SMTP is the mail relay's HOST:PORT, and SMTP_LOGIN is user:password@HOST if it needs a login. MAIL_FROM is the sender's address, and SITE_URL is where a mail's links lead.
