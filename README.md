# After You, Sheep

A game for 2 to 12 sheep at a fence, with clover posted on both sides. Everyone secretly says how many others must jump before they will, and leading costs a point. The app then plays out the stampede or the standoff, wave by wave, and shares out each side's clover.

Host a match, choose how many fences it has, and give friends its code or link. Screens update live, so you can play around one table or over a week. Farm sheep fill out a small flock, any fence can be watched again, and /how-to-play has a practice field. NOTES.md has the rules, and the decisions that the brief left open.

With no clock, the host can send home a person who has kept the flock waiting for two minutes. That sheep keeps its points, watches the rest, and can still win. The app can't tell an absent sheep from a slow one, so a host can still stop a slow rival from scoring more.

## Timed matches
- **The clock.** A host can give each fence 30 seconds, 2 minutes or 1 day. Each fence after the first gets 20 seconds more, for watching the last one, and a sheep's leaving starts the clock afresh. Nobody can be sent home once a timed match has started.
- **The standby.** Each person picks one to host or join: Lead (0), Follow the first sheep (1), Never or Same again. If time runs out and they have no choice in, it's played like any choice, and that fence marks them "Dozed". It's secret until then, and they can change it until the match ends.
- **Same again** repeats what was played for its owner at the fence before, even if a standby made that choice. With nothing to repeat yet, as at the start of a rematch, it plays Never. It also plays Never if too few sheep are left for that choice.
- **The last ten seconds.** The time left stands out, and anyone who has picked a choice is told that it doesn't count until it's locked in.
- **The nap.** If time runs out and no person has a choice in, nothing is played. The flock naps until someone chooses or leaves, which starts the clock afresh.

The server keeps the time, so fences are played with every page closed, and a restart keeps each deadline.

**On a slow connection,** the countdown may show too little time, or "…" in place of one, as it does if no reply comes within three seconds. Within five seconds of the connection being good again, it's right to a second. A slow request or reply never makes it show over a second too much, with one limit. A sheep that leaves in a fence's 20 extra seconds shortens that fence, and a page that has just been cut off can show the old time for two seconds more, before it shows none.

**A change of standby** neither alters another player's replies nor brings one early. The app doesn't hide how busy the server is, and any save makes it a little busier.

## Starting it
    stet run --watch    # serves it at http://127.0.0.1:8081
    stet test           # checks the code and runs its tests
    stet prove          # proves its claims

It needs Node 22.15 or later, and no settings. Creating an account takes a code that's sent by mail, which `stet run` prints instead. A built server starts with no settings too, but nobody can join it until SMTP names a relay (below), or is `log` to print the mail. Admins give roles, and can demote or disable each other. Staff can invite members and disable them.

## What's proved
**The game,** for any choices and any clover (share/):
- A sheep jumps in the first wave that starts with enough others across, and stays only if too few ever go over. A flock without a leader stays put. The waves always end, and there are no more of them than sheep.
- Each sheep gets an even share of the side that it ends up on, and only what can't go round is discarded. The sheep in the first wave pay one point each, and nobody else can lose any.
- A sheep's total is the sum of its own points at each fence. More points means a better place, and equal points share one. The winners are those whom nobody has beaten, and there's always at least one. That the right sheep are ranked, including those that were sent home, is only tested.

**The saved data,** for every change, including by code that's added later (src/state.stet):
- A fence is only played once every person at it has chosen, or has run out of time and has a standby. It's played with their own choices and the clover that was posted, and can't be edited afterward.
- A person chooses only for their own sheep, and only at the open fence. Every choice, a farm sheep's included, is from 0 to the size of the flock, which means never.
- The choices at an open fence are set aside when a sheep leaves the flock or is sent home, and only then. They never count again.
- A fence is *due* once its deadline has passed with someone's choice in. From then on, its choices, standbys and flock can't change until it's played.
- A standby is only played at a fence that's due, for an owner who has no choice in. They're then marked as having dozed.
- Lead is played as 0, Follow the first sheep as 1, and Never as the size of the flock. Same again is played as its owner's own choice at the fence before, in the same match. It's played as Never if there's no such choice, or if too few sheep are left for it.
- A match's clock never changes, and a fence gets just the time that "Timed matches" gives. Each fence has its own deadline, so no deadline plays two. An open fence's deadline only changes when a sheep leaves, or a nap begins or ends.
- Every person in a timed match has a standby for as long as they're in it. Only they set it, and not once the match is over. That it starts as the one they picked when hosting or joining is only tested.
- A flock has at most 12 sheep, none twice, and at least 2 at any fence. The host is a person in it.
- Only the host sets the number of fences, starts a match or sends another sheep home. The number of fences is fixed at the start.
- A match ends at its last fence. It only ends earlier if it's down to one sheep, or if its last person leaves while a sheep that was sent home is in the standings.
- During a match, only a person with no choice in can be sent home, and only if there's no clock. They first get two minutes, from when the fence opened or its choices were last set aside.
- Once a match has started, nobody can take another sheep out of its standings. One that's sent home is marked with the fence that was open, and can't choose, come back or become the host.
- Nobody is put in a match by someone else, and nobody joins one that has started.
- Only the last person in an unfinished match can delete it, and not while a sheep that was sent home is in its standings. Its choices and its farm sheep go with it.
- The time that's saved for a match's end is when it ended.

These are also checked on every save. When a new release starts, it checks all the saved data for the rules on a flock, a choice's range, having a standby and the number of fences played.

**What the server accepts:**
- A choice is accepted exactly when it's in range, its sheep is at the open fence, and that fence isn't due. It's saved as it was sent. The last choice plays the fence, and any other wakes a napping flock.
- When the server acts on a deadline, it plays that fence if it's due, and otherwise lets the flock nap. It touches no other match. That it does act, within two seconds or at startup, is only tested.
- Taking a choice back, changing a standby, setting the number of fences, starting, leaving and sending home are each accepted exactly when NOTES.md allows them.
- A request to leave or to send a sheep home says how far the match had come, and is refused if it has moved on since. That the page sends the point at which it asked "Leave this match?" or "Send … home?" is only tested.
- When a sheep that was sent home leaves, the flock and its choices are untouched. When the last person leaves while such a sheep is in the standings, the match ends with the standings as they were.
- A match can be opened by its flock and by the sheep that were sent home and haven't left, and by nobody else. They're sent its sheep and its fences just as they're saved.

**That nobody else learns what a choice or a standby is** before it's played (src/secrecy.stet and src/access.stet):
- Whatever another sheep has chosen, and whatever its standby is, you're sent the same match, invitation, lists of matches and deadlines. The same moves are refused too, for the same reasons. That includes choices that were set aside, and holds even if you were sent home.
- Joining, changing a standby, setting the number of fences, adding a farm sheep, taking back, leaving and sending home save nothing that depends on a secret choice or a saved standby.
- A choice that isn't the last is saved in one private place, and taking it back removes it. Nothing else is saved, apart from a new deadline if it ends a nap. Changing a standby saves only that standby.
- Apart from the checks on saved data, only three functions can read a choice or a standby. Two show you your own. The third reveals a fence's choices, exactly when every person has chosen or the fence is due. Only choosing and a deadline call it, and the other files' queries and mutations can't set off either, even on a copy of the data.
- A farm sheep is told only the clover and the size of the flock.

**Where the proofs stop:**
- They trust Stet's store, and that sign-in found the right person. A server that's full, or is called too quickly, refuses calls that they say are accepted.
- Apart from the waves, they're about calls that finish. They don't rule out a panic, which would save nothing.
- They cover what a reply says, and not when it comes. That a change of standby brings nobody an early reply is only tested.
- The proofs of secrecy cover the queries and mutations that src/secrecy.stet lists, and the reply that tells the server's time. That leaves out those for accounts. List each new one there, since code that can't read a choice can still test a guess at it with `==`.
- The server's files aren't encrypted, so whoever can read them can read every choice and standby.

## What's only tested
- That nothing else gives a choice or a standby away, such as the account routes, or what's saved by hosting, starting, a rematch or playing a fence. Scenes are played with two different secrets, comparing all that the others are sent. They cover a first fence, a later one with farm sheep, the last sheep to choose, a sheep that was sent home, and choices that were replaced, taken back or set aside. They also cover a standby that was changed, that a deadline didn't need, or that went with a leaver or into a rematch. An open page is sent nothing when someone else changes theirs.
- That a change of standby can't be told from when replies come. A rival follows every route that can be followed, with and without changes, and has to hear the same at the same times (src/following.tests).
- That the pick or the standby on the page is the one that's saved, on a bad connection too, and that a second tap takes nothing back (src/locking_in.tests).
- That the countdown keeps to what "Timed matches" says of a slow connection, through drawn spells of slow requests, slow or lost replies and outages (src/slow_clock.tests).
- That the whole server follows the rules without panicking. Generated moves are played on it and on a plain model of a match, with and without a clock (src/routes.tests).
- That joining, hosting and adding a farm sheep are accepted when they should be, that a new match has the clock and the number of fences that its host picked, who takes over as host, the farm sheep's temperaments, rematches and the standbys that they bring, and what the home screen lists, in what order. The clover that's drawn is proved to be in range, but posting it for the right flock is only tested.
- The limits on a person's matches, which are also checked on every save, and on the pace of their calls.
- That a flock's names can be told apart, that the menu offers just the sheep that can be sent home, and that the warning before a sheep goes is true.
- Accounts, and what happens in races, lost replies, crashes and restarts. That only staff can set someone else's name is also checked on every save.
- Everything that the page shows, including which fences it counts in the standings, the time left on a device whose clock is wrong, the warning in the last ten seconds, that a "Dozed" mark covers no sheep, name or choice, and that an open fence fits a window of 1280x800 or 390x800, with a touch screen and the longest names and title too.

## Reading the code
- share/ has the game, which the server and the page both use. Start at stampede.stet and fence.stet.
- src/ is the server. state.stet has the saved data, valid_rows.stet says what's always true of it, match_rules.stet says how it may change, and access.stet says who may see and do what. time_route.stet tells the page the time, and deadlines.stet acts when it runs out.
- site/ is the page, which starts in site/src/app.stet.

The page uses Stet's look, data tables, tabs, menus, dialogs, toasts, avatars and icons. The meadow is drawn by hand, since no part draws one. The countdown doesn't use widgets/relative_time, which goes by the device's clock.

## Putting it online
Stet's pages are experimental, and `stet doc KNOWN.pages` lists their known bugs.

For a hosting service, run `stet release --verify --target x86_64-linux-gnu` and then `stet deploy docker`, which adds a Dockerfile and out/backup. Ship everything in out/, and give it these settings. `stet doc DEPLOY BACKUPS` has the rest.
- HOST=0.0.0.0 serves other machines, and PORT is 8080 by default. HOSTS lists the names that people call it by, separated by commas, such as notes.example.com or a router's nas.lan or nas.fritz.box. The server refuses any other, apart from an address or a local name such as localhost.
- STET_BEHIND_PROXY=https says that a proxy in front of it handles TLS. With no proxy, as on a local network, set it to `none`. Passwords and cookies then travel unencrypted.
- DATA is the folder that it saves in, which has to be on a disk that lasts. After the first start, set DATA_THERE=1, so that it won't start empty if that disk is missing. Back it up with `out/backup --from FOLDER --to NEW_FOLDER`, and never with cp. Do that before a new release starts, since an earlier one can't open data that has a field or a standby it doesn't know.
- CALLS_PER_SECOND is how many calls one account may make each second, after a burst of five seconds' worth. It's 50 by default, which keeps anyone from finding a match by trying codes.
- ADMIN_EMAIL and ADMIN_PASSWORD add an admin. Use an address that's yours, since its mail can reset the password. If no admin can sign in, a new address adds another.
- SMTP is the mail relay's HOST:PORT, and SMTP_LOGIN is user:password@HOST if it needs a login. MAIL_FROM is the sender's address, and SITE_URL is where a mail's links lead.
