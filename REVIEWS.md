# Reviews

## 2027-01-08, of e5ba6ad
Three bugs, none of which changes a score, loses data, or reveals what a choice or a standby is.

### Bugs
1. **Another player can tell when a standby is changed.**
   - Input: Ann, Bo and Cy are in a timed match, on a server where nothing else is going on. Bo repeats the request by which his page follows changes, `POST /_calls/live`, for the query `deadlines/server_time` (`leaving/time_left` works too). He sends his cookie, `stet-owner` with his id, `stet-unattended: 1`, `prefer: wait=15`, `stet-stamp` with the last reply's stamp, and `stet-queries: %2F_calls%2Fdeadlines%2Fserver_time %7B%7D HASH` with its hash. Cy changes his standby at 3.3, 8.1 and 12.9 seconds.
   - Right: Bo is sent the same as if Cy had done nothing. Rule 20 in NOTES.md says that nobody else can learn a standby, "or that it was changed".
   - Seen: Bo's replies come every 2 seconds, with an early one at just 3.30, 8.10 and 12.90, while his board stays the same. He isn't told whose it was, though in a match of two that's plain. The page as it's shipped doesn't do this, and other saves on a busy server would hide it.
2. **On a phone, the choices can hide the posted clover.**
   - Input: "Alexandria Catherine Montgomery-Fitzgerald" hosts "The grand autumn championship of the Lower Meadow flock 2027", with 12 sheep, 12 fences and a clock of 2 minutes. A player has it open at 390x800, in Chromium with touch emulation on. At fence 1, "Maria de los Angeles Fernandez Rodriguez" leaves, so everyone chooses afresh.
   - Right: both amounts of clover are in view with the choices, as NOTES.md promises at that size.
   - Seen: the choices cover both amounts until the page is scrolled. The signs run from y = 501 to 545, and the choices start at 507. With a host named "Wolfeschlegelsteinhausen " four times over (100 characters), they cover part of each amount as the fence first opens, and all of it after "Bo" leaves. That last case needs no touch screen.
3. **A blank character gets past the rule on names.**
   - Input: "Sam", "Sam" followed by U+2800 (the blank Braille pattern), and a person named just U+2800 join one match.
   - Right: "Sam", "Sam 2" and "Sheep". NOTES.md says that invisible characters don't make a name different, and that a name that's all invisible becomes "Sheep".
   - Seen: the meadow and both tables show two sheep called "Sam", and one with no name. The commentary for its wave reads just "follows."

### For the owner to decide
Each of these was seen. All but the last two are as README.md or NOTES.md describes.
- **Changing your mind can get you sent home.** With no clock, Bo chose at once, and took his choice back after two minutes. The host sent him home in the same second, though she hadn't chosen herself.
- **A host can end a match of two when it suits her.** After one fence of five, Ann waited two minutes and sent Bo home, which made those scores final. That's a short time in a match that's played over a week.
- **An absent host stalls a match with no clock.** Nobody can send the host home, and the others' only way out is to leave, and lose their points.
- **A leaving can cost the others their choices, or time.** Cy locked in Lead, Bo left, and Cy, who didn't come back, dozed and played Never. A leaving just after a fence also cut the next one's 50 seconds to 30.
- **An outage counts against the players.** With the server down for a fence's whole 30 seconds after Ann had chosen, Bo's and Cy's standbys were played at startup, and each paid to lead.
- **"Sam" with a Cyrillic "а"** gets no number, and looks just like "Sam".
- **A long name loses its number.** Two people named "Christopher Montgomery" read the same in the meadow and in both tables, and only their scarves differ.
- **A second tap on "Lock it in" can take the choice back.** At 390x800, with 7 or 9 sheep in a timed match, "Change my mind" can appear under the finger. A quick double tap is ignored, but a tap 0.6 seconds later undid the choice.

### What was tried, and held
All on the built server, with Chromium for the page, apart from the bad networks, which were scenes.
- 150 timed matches at once, with farm sheep, leavers, choices taken back and all four standbys, against a separate model of the picks, points and places. Of 119 choices sent within 20 ms of a deadline, each either counted, or was refused and its standby played.
- A kill with 480 deadlines pending, which were each played once at startup, and a restart under an open page while it locked in a choice.
- A stranger, a visitor and an admin at someone else's match, choices and turns far out of range, and a repeated request. Trying codes is held to the limit on calls, through `/_calls/live` too.
- 52 matches of 12 sheep and 12 fences, with all 12 choosing at once, and then all asking for a rematch at once. The list of finished matches took 5 ms.
- Late, lost and offline requests while changing a standby or the number of fences, nine tabs, double clicks, Back during a question, sorting the finished matches, and right-to-left names.
- The last ten seconds, and 11 "Dozed" marks, at 390x800 with touch.

Not tried: data saved by an earlier release, a real mail relay, and browsers other than Chromium.
