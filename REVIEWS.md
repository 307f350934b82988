# Reviews

## 2027-01-08, of e5ba6ad
Three bugs, none of which changes a score, loses data, or reveals what a choice or a standby is.

### Bugs
1. **Another player can tell when a standby is changed.**
   - Input: Ann, Bo and Cy are in a timed match, on a server where nothing else is going on. Bo repeats the request by which his page follows changes, `POST /_calls/live`, for the query `deadlines/server_time` (`leaving/time_left` works too). He sends his cookie, `stet-owner` with his id, `stet-unattended: 1`, `prefer: wait=15`, `stet-stamp` with the last reply's stamp, and `stet-queries: %2F_calls%2Fdeadlines%2Fserver_time %7B%7D HASH` with its hash. Cy changes his standby at 3.3, 8.1 and 12.9 seconds.
   - Right: Bo is sent the same as if Cy had done nothing. Rule 20 in NOTES.md says that nobody else can learn a standby, "or that it was changed".
   - Seen: Bo's replies come every 2 seconds, with an early one at just 3.30, 8.10 and 12.90, while his board stays the same. He isn't told whose it was, though in a match of two that's plain. The page as it's shipped doesn't do this, and other saves on a busy server would hide it.
2. **On a phone, the choices can hide the posted clover.**
   - Input: "Alexandria Catherine Montgomery-Fitzgerald" hosts "The grand autumn championship of the Lower Meadow flock 2027", with 12 sheep, 12 fences and a clock of 2 minutes. A player has it open at 390x800, in Chromium with touch emulation on. At fence 1, "Maria de los Angeles Fernandez Rodriguez" leaves, so everyone chooses afresh.
   - Right: both amounts of clover are in view with the choices, as NOTES.md promises at that size.
   - Seen: the choices cover both amounts until the page is scrolled. The signs run from y = 501 to 545, and the choices start at 507. With a host named "Wolfeschlegelsteinhausen " four times over (100 characters), they cover part of each amount as the fence first opens, and all of it after "Bo" leaves. That last case needs no touch screen.
3. **A blank character gets past the rule on names.**
   - Input: "Sam", "Sam" followed by U+2800 (the blank Braille pattern), and a person named just U+2800 join one match.
   - Right: "Sam", "Sam 2" and "Sheep". NOTES.md says that invisible characters don't make a name different, and that a name that's all invisible becomes "Sheep".
   - Seen: the meadow and both tables show two sheep called "Sam", and one with no name. The commentary for its wave reads just "follows."

### For the owner to decide
Each of these was seen. All but the last two are as README.md or NOTES.md describes.
- **Changing your mind can get you sent home.** With no clock, Bo chose at once, and took his choice back after two minutes. The host sent him home in the same second, though she hadn't chosen herself.
- **A host can end a match of two when it suits her.** After one fence of five, Ann waited two minutes and sent Bo home, which made those scores final. That's a short time in a match that's played over a week.
- **An absent host stalls a match with no clock.** Nobody can send the host home, and the others' only way out is to leave, and lose their points.
- **A leaving can cost the others their choices, or time.** Cy locked in Lead, Bo left, and Cy, who didn't come back, dozed and played Never. A leaving just after a fence also cut the next one's 50 seconds to 30.
- **An outage counts against the players.** With the server down for a fence's whole 30 seconds after Ann had chosen, Bo's and Cy's standbys were played at startup, and each paid to lead.
- **"Sam" with a Cyrillic "а"** gets no number, and looks just like "Sam".
- **A long name loses its number.** Two people named "Christopher Montgomery" read the same in the meadow and in both tables, and only their scarves differ.
- **A second tap on "Lock it in" can take the choice back.** At 390x800, with 7 or 9 sheep in a timed match, "Change my mind" can appear under the finger. A quick double tap is ignored, but a tap 0.6 seconds later undid the choice.

### What was tried, and held
All on the built server, with Chromium for the page, apart from the bad networks, which were scenes.
- 150 timed matches at once, with farm sheep, leavers, choices taken back and all four standbys, against a separate model of the picks, points and places. Of 119 choices sent within 20 ms of a deadline, each either counted, or was refused and its standby played.
- A kill with 480 deadlines pending, which were each played once at startup, and a restart under an open page while it locked in a choice.
- A stranger, a visitor and an admin at someone else's match, choices and turns far out of range, and a repeated request. Trying codes is held to the limit on calls, through `/_calls/live` too.
- 52 matches of 12 sheep and 12 fences, with all 12 choosing at once, and then all asking for a rematch at once. The list of finished matches took 5 ms.
- Late, lost and offline requests while changing a standby or the number of fences, nine tabs, double clicks, Back during a question, sorting the finished matches, and right-to-left names.
- The last ten seconds, and 11 "Dozed" marks, at 390x800 with touch.

Not tried: data saved by an earlier release, a real mail relay, and browsers other than Chromium.

## 2027-01-08, of 37432fa
A second look at the same code, where the review above didn't go. Its three bugs still stand, since no code has changed. There are three more, all on the page, and the first two can cost a player points.

### Bugs
1. **The page can show one pick while it locks in another.**
   - Input: Ann, Bo and Cy play with no clock, and Bo and Cy have chosen Never. Ann's `choices/choose` takes 1.5 seconds to reach the server. She picks 0 and presses "Lock it in". Before that's answered, she picks Never and presses "Lock it in" again.
   - Right: Never is locked in, or else the page goes on showing 0, or tells her that 0 is what counted. A sheep should be played with the choice that its page last showed.
   - Seen: the button has a spinner, but the choices still work. Never is highlighted, and the page says "You'll stay put, whatever the others do." The second press is dropped with no message, and the fence is played as "Ann leads, and pays a point." If others have yet to choose, the page says just "Your choice is locked in.", with the 0 covered, so she has no reason to change it. The same happened with the connection down for 8 seconds.
2. **One slow reply leaves the countdown showing time that isn't there.**
   - Input: Ann hosts Bo and Cy with a clock of 30 seconds, and her standby is Lead. She starts the match. From her page's first request for `deadlines/server_time`, replies to her are held for 6 seconds, and after that her connection is perfect. Bo and Cy choose, and she picks Never without locking it in.
   - Right: once the connection is back, the time left is the server's, as NOTES.md says. With 9 seconds left it stands out, and she's warned, as in the ticket's case 7.
   - Seen: it's 6 seconds over for the rest of the fence. With 9 left it reads a plain "0:15 left", with no warning. It reads "0:07 left" as time runs out, and she dozes, leads and pays a point. With no stall it was right to the second, and so it was, within one, after a stall of 12 seconds.
3. **On a phone, a long name pushes the rematch button off the screen.**
   - Input: "Alexandria Catherine Montgomery-Fitzgerald" asks for a rematch, and another player has the results open at 390x800.
   - Right: the button fits the screen, and says what it's for.
   - Seen: it runs out of its card, and makes the page 485 pixels wide. What's in view is "Join Alexandria Catherine Montgomery-Fitzgeral", with no "rematch". It can still be pressed. In the host's ⋯ menu, the same name pushes "home" out of view, along with every reason why a sheep can't be sent.

### For the owner to decide
Each of these was seen.
- **A host can't keep an unwanted guest out.** Ann sent Cy home before the start, and he joined again at once with the code, as NOTES.md allows. She then started the match, and since it had a clock, he couldn't be sent home.
- **A pasted invitation can be called wrong.** "Match code" takes a link, but says "No match has that code." if it ends in `/`, `.` or `?fbclid=abc`. So does opening `/join/` with the code in small letters, though those work when typed.
- **ADMIN_EMAIL does nothing for someone who has already joined.** README.md says to use an address that's yours. If you've made an account with it, you stay a member, and only the log says why.
- **A deadline goes by the server's date.** Setting that back an hour gave a 30-second fence an hour more. Setting it forward an hour played a standby early.

### What was tried, and held
All on the built server, with Chromium for the page, apart from the server's date, which was moved in a scene.
- Data saved by four earlier releases (f62d9cb, 28d5a28, 694fd5d and 884f5b2), with matches gathering, half chosen, finished and ended early. Every board and list read the same afterward, and play and rematches went on. A tab that was left open on each old release still locked in its choice. Going back to a release that couldn't keep the data was refused, and lost nothing.
- A journal that was cut short, had a bit changed or was missing, and a second server on the same folder.
- Mail through a stand-in SMTP relay that was down across a kill, refused an address, hung, or deferred a mail, which came five minutes later.
- Joining from an invitation's link over plain HTTP, 14 people joining from one address, odd email addresses, a reset link used twice, and staff acting on an admin, an invitation or a player.
- Signing out with a choice uncovered in another tab, someone else then signing in, and a session that ended under an open question.
- Markup in a name and a title, a 12-way tie over 12 fences, and a rival who chose and took back nonstop while Ann had three tabs open.
- "Dozed" marks as a fence's choices are shown, for 2, 4, 5 and 12 sheep, in five windows from 320x568 to 1280x800.

Not tried: `stet deploy docker` and out/backup, since this toolchain lacks the part that writes them, mail with TLS or a login, and browsers other than Chromium.
