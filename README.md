# After You, Sheep

This is a web game of nerve for 2 to 12 friends, who can play around one table or over a week. Each of them is a sheep at a fence, with clover on both sides. Everyone secretly says how many others must jump before they will, and the app then plays out the stampede or the standoff. A match has 1 to 12 fences, and the most points wins.

## One fence
Four sheep face a fence with 9 clover on their own side and 20 on the far side. No choice is shown until all four have made one.

| Sheep | Chooses | What happens | Clover | Points |
|-|-|-|-|-|
| Ada | 0 | She leads, in wave 1. | 6 | 5 |
| Ben | 1 | Ada is over, so he jumps in wave 2. | 6 | 6 |
| Cleo | 2 | Two are over, so she jumps in wave 3. | 6 | 6 |
| Dev | Never | He stays put. | 9 | 9 |

The three on the far side share its 20 clover, which gives them 6 each, and the other 2 are discarded. Dev has all 9 to himself. Each clover is a point, but leading costs one, so Ada scores 5. Had she chosen 1, nobody would have led, and all four would have stayed and scored 2.

You can try other choices at this fence in the practice field, under "How to play" in the app.

## Your first match
You need Stet, and Node 22.15 or later. There's nothing to set up.

1. Start the server from this folder, and leave it running. It saves everything in data/.

       stet run --watch

2. When it prints `Open http://127.0.0.1:8081`, open that address and press **Create an account**. Enter `ann@example.com`, the name `Ann` and the password `clover-all-day`, and press **Join**.
3. The page says that it has emailed you a code, but this server prints its mail instead. Look in its terminal for lines like these. Type the code that you find there into **Code**, and press **Join** again.

       mail: not sent, to "ann@example.com": "Your code to join"
       mail:   e8gm-9uki-zi8m

4. Under "Host a match", type `First try` as the **Match name**, set **Fences** to 1, and press **Gather a flock**.
5. It takes two sheep to make a flock, so press **+ Dolly**, and then **Start the match**. Dolly is a farm sheep, which the app plays.
6. Pick **0** to lead, and press **Lock it in**. You jump in the first wave, and Dolly follows you in the second.
7. Press **See who won**. The clover is posted at random, but the two of you share the far side and only you paid to lead, so Dolly wins by one point.

To play with friends, give them the match's code or its link before you start it. Everyone's screen updates live, and any fence can be watched again.

## Keeping a match moving
With no clock, the host can send home a person who has kept the flock waiting for two minutes. That sheep keeps its points, watches the rest, and can still win. The app can't tell an absent sheep from a slow one, so a host can still stop a slow rival from scoring more.

A host can instead give each fence a **clock** of 30 seconds, 2 minutes or 1 day, which starts as the fence opens. Each fence after the first gets 20 seconds more, for watching the last one, and a sheep's leaving starts the clock afresh. Nobody can be sent home once a timed match has started. In the last ten seconds, the time left stands out, and anyone who has picked a choice is told that it doesn't count until it's locked in.

To host or join a timed match, you pick a **standby**: Lead (0), Follow the first sheep (1), Never or Same again. If time runs out and you have no choice in, it's played like any choice, and that fence marks you "Dozed". It's secret until then, and you can change it until the match ends. Same again repeats what was played for you at the fence before, even if a standby made that choice. It plays Never if there's nothing to repeat yet, as at the start of a rematch, or if too few sheep are left for that choice.

If time runs out and no person has a choice in, nothing is played. The flock **naps** until someone chooses or leaves, which starts the clock afresh.

The server keeps the time. It plays a fence as soon as everyone has chosen, or else within two seconds of its deadline, even with every page closed. A restart keeps each deadline, and one that passed meanwhile is dealt with at startup.

On a slow connection, the countdown may show too little time, or "…" in place of one, as it does if no reply comes within three seconds. Within five seconds of the connection being good again, it's right to a second. A slow request or reply never makes it show over a second too much, with one limit. A sheep that leaves in a fence's 20 extra seconds shortens that fence, and a page that has just been cut off can show the old time for two seconds more, before it shows none.

A change of standby neither alters another player's replies nor brings one early. The app doesn't hide how busy the server is, though, and any save makes it a little busier.

NOTES.md has the rules that must always hold, and the smaller ones that aren't given here.

## What's proved
`stet prove` shows that the following hold for every input, and not just for the ones that a test tried.

**The waves and the points are right.** A sheep jumps in the first wave that starts with enough others across, and stays only if too few ever go over. The waves always end, and a flock without a leader stays put. Each sheep gets an even share of its side, only what can't go round is discarded, and only the leaders pay a point. A sheep's total is the sum of its own points, equal totals share a place, and the winners are those whom nobody has beaten.

**A fence is played fairly.** You choose only for your own sheep, and only at the open fence. A fence is only played once every person at it has chosen or run out of time. It's played with their own choices or standbys and the clover that was posted, and it never changes afterward. When a sheep leaves the flock or is sent home, the choices so far are set aside for good.

**The clock is fair too.** A match's clock never changes, each fence gets just the time that's given above, and no deadline plays two fences. Once a deadline has passed with someone's choice in, all that can happen to that fence is that it's played. Every person in a timed match has a standby that only they can set. It's only played at such a deadline, for an owner with no choice in, and as the choice that it stands for.

**Nobody can be pushed around.** You're never put in a match by someone else, and nobody joins after the start. Only the host sets the number of fences, starts the match or sends another sheep home. During a match, a person can only be sent home if there's no clock and they have no choice in after two minutes, and they stay in the standings. A match only ends early if it's down to one sheep or its last person leaves, and only its last person can delete it. Only staff can set someone else's name.

Those last three are rules on the saved data, in src/state.stet. They cover code that's added later too, and are also checked on every save.

**The server accepts what it should.** Choosing, taking a choice back, changing a standby, setting the number of fences, starting, leaving and sending home are each accepted exactly when the rules allow them. A choice is saved as it was sent, and the last one plays the fence. A match can be opened by the sheep in its standings and by nobody else, and they're sent its sheep and its fences just as they're saved.

**A secret stays secret until it's played.** Whatever another sheep has chosen, and whatever its standby is, you're sent the same match, invitation, lists of matches and deadlines, and the same moves are refused for the same reasons. That includes choices that were set aside. Apart from the checks on saved data, only three functions can read a choice or a standby. Two show you your own, and the third reveals a fence's choices only when it's time to play it. A farm sheep is told only the clover and the size of the flock.

### Where the proofs stop
They trust Stet's store, and that sign-in found the right person. Apart from the waves, they're about calls that finish, so they don't rule out a panic, which would save nothing. A server that's full, or is called too quickly, refuses calls that they say are accepted. They cover changes, so data from another release is only checked, at startup, and only for its flocks, its choices' range, its standbys and the number of fences played.

The proofs of secrecy cover what a reply says, and not when it comes. They cover just the calls that src/secrecy.stet lists, which leaves out those for accounts. List each new one there, since code that can't read a choice can still test a guess at it with `==`. The server's files aren't encrypted, so whoever can read them can read every choice and standby.

## What's only tested
`stet test` covers the rest, mostly with scenes, which run the real page against the real server.

**Everything that the page does** is only tested. That includes which sheep and fences it counts in the standings, that it locks in the pick that it shows, that a second tap takes nothing back, and that its warning before a sheep goes is true. It also includes the countdown, on a bad connection or a device whose clock is wrong, and that an open fence fits a window of 1280x800 or 390x800 with the longest names.

**Some of the server** is only tested too. That includes accounts and rematches, that hosting, joining and adding a farm sheep work as they should, and who takes over as host. It includes sheep's names, the farm sheep's temperaments, posting the clover for the right flock, and what the home screen lists and ranks. It also includes that a deadline is acted on in time, and what happens in races, lost replies, crashes and restarts. The limits on a person's matches and on the pace of their calls are tested, and the first is also checked on every save. Generated moves are played on the server and on a plain model of a match, which have to agree.

**That nothing else gives a secret away,** such as an account's routes or what a rematch saves, is tested by playing scenes with two different secrets and comparing all that the others are sent. Another test has a rival follow every route that can be followed, and he mustn't be able to tell a change of standby from when his replies come.

## Reading the code
- share/ has the game, which the server and the page both use. Start at stampede.stet and fence.stet.
- src/ is the server. state.stet has the saved data, valid_rows.stet says what's always true of it, match_rules.stet says how it may change, and access.stet says who may see and do what. time_route.stet tells the page the time, and deadlines.stet acts when it runs out.
- site/ is the page, which starts in site/src/app.stet.
- The tests are in the .tests files beside the code, and what they share is in src/helpers.tests and share/helpers.tests.

The page uses Stet's look, data tables, tabs, menus, dialogs, toasts, avatars and icons. The meadow is drawn by hand, since no part draws one. The countdown doesn't use widgets/relative_time, which goes by the device's clock.

## Putting it online
Stet's pages are experimental, and `stet doc KNOWN.pages` lists their known bugs.

A built server starts with no settings, but nobody can join it until SMTP names a mail relay, or is `log` to print the mail. Admins give roles, and can demote or disable each other. Staff can invite members and disable them.

For a hosting service, run `stet release --verify --target x86_64-linux-gnu` and then `stet deploy docker`, which adds a Dockerfile and out/backup. Ship everything in out/, and give it these settings. `stet doc DEPLOY BACKUPS` has the rest.
- HOST=0.0.0.0 serves other machines, and PORT is 8080 by default. HOSTS lists the names that people call it by, separated by commas, such as notes.example.com or a router's nas.lan or nas.fritz.box. The server refuses any other, apart from an address or a local name such as localhost.
- STET_BEHIND_PROXY=https says that a proxy in front of it handles TLS. With no proxy, as on a local network, set it to `none`. Passwords and cookies then travel unencrypted.
- DATA is the folder that it saves in, which has to be on a disk that lasts. After the first start, set DATA_THERE=1, so that it won't start empty if that disk is missing. Back it up with `out/backup --from FOLDER --to NEW_FOLDER`, and never with cp. Do that before a new release starts, since an earlier one can't open data that has a field or a standby it doesn't know.
- CALLS_PER_SECOND is how many calls one account may make each second, after a burst of five seconds' worth. It's 50 by default, which keeps anyone from finding a match by trying codes.
- ADMIN_EMAIL and ADMIN_PASSWORD add an admin. Use an address that's yours, since its mail can reset the password. If no admin can sign in, a new address adds another.
- SMTP is the mail relay's HOST:PORT, and SMTP_LOGIN is user:password@HOST if it needs a login. MAIL_FROM is the sender's address, and SITE_URL is where a mail's links lead.
