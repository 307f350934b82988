# Notes

## Rules that must always hold
### The game
1. No choice is revealed to anyone, a sheep that was sent home included, until every sheep in the flock has made one, at the fence or by a standby that has fallen due. One that's replaced, taken back or set aside is never revealed.
2. What's revealed is what each sheep chose, at the clover that was posted. A fence that has been played never changes, and nor does the clover at one that's open.
3. A sheep jumps only when enough others have jumped in earlier waves, and then it jumps at once. The waves go on until nobody else will move, so a flock without a leader stays put.
4. Each side's clover is divided evenly among the sheep standing there, and the remainder is discarded. Leading costs one point, and nothing else costs any.
5. Every choice, a farm sheep's included, is from 0 to the size of the flock, which means never. Nobody chooses for someone else, and a choice can only be made or changed while its fence is open.
6. Only the host decides how many fences make a match, and only before it starts. No more than that are played.
7. Only the host starts a match or sends another sheep home. During a match, a sheep is only sent home if there's no clock, while it's keeping the flock waiting, and at least two minutes after it was asked.
8. Nobody is put in a match by someone else, and nobody joins one that has started.
9. When a sheep leaves the flock during a match, or is sent home, the choices at the open fence are set aside, and everyone chooses again at the same clover.
10. A flock has at most 12 sheep, none twice, and at least 2 at any fence. Its host is a person in it.
11. Of the sheep in the standings, sent home or not, the most points wins. Sheep with equal points share a place, including first.
12. Once a match has started, nobody can take away another sheep's points, its line in the standings or its sight of the match. Farm sheep do go with a match that's deleted.

### The clock and the standby
13. A match has no clock, or one of 30 seconds, 2 minutes or 1 day. That never changes.
14. Every person in a timed match has one of the four standbys, in a flock of any size, and only they pick or change it.
15. A standby is only played for the person who picked it, once their time has run out with no choice in, and that fence marks them "Dozed". Until it's played, nobody else can learn it, or that it was changed. The change neither alters a reply to them nor brings one early, whatever they ask for or follow.
16. A deadline plays its own fence once at most, never another, and only if a person has a choice in. Nothing that arrives at or after such a deadline changes how its fence is played: no choice, taking back, new standby or leaving.
17. Same again only repeats what was played for its owner at the last fence of the same match, or else plays Never. It never repeats a choice that was taken back or set aside.

### The page
18. The choice that a person locks in is the one that their page shows, and a stray second tap never undoes it.
19. A slow connection never makes the countdown show over a second more than a person has, with one limit. A leaving can shorten a fence during its 20 extra seconds, and a page that's cut off just then shows the old time for up to two seconds, and then none.

### Who may see and do what
- **A visitor** can read how to play, try the practice field, create an account and sign in.
- **Anyone who is signed in** can host a match. With a match's code, they can see its invitation (its name, host, clock, number of fences and number of sheep), and join it until it starts.
- **A sheep in a match** sees its flock, its clock, the posted clover, who has chosen, the time left, their own choice and standby, and the fences that have been played. They can choose, take a choice back, change their standby until the match ends, leave, and ask for a rematch.
- **A sheep that was sent home** during a match sees it as the others do, and can leave it or ask for a rematch. It can't choose, come back or become the host.
- **The host** is one of the sheep, and sees no more than the others. They also set the number of fences, add farm sheep, start the match and send sheep home.
- **Staff and admins** look after accounts, and are the only ones who see email addresses. They have no special sight of a match, and no say in one.

## Other rules
These are the ones that neither SPEC.md nor README.md gives.

### Playing a fence
- As a fence opens, it gets 2 to 5 clover for each sheep on the near side, and 1 to 7 for each on the far side.
- A leader pays even with no points, so a score can go below zero.
- With no clock, which is the default, a fence waits for a sheep who never chooses, the host included.
- A late choice is refused, says why, and never counts at the next fence. A new standby or a leaving that arrives between a deadline and the playing of its fence is refused too, with the reason, and the person can then try again.
- Each farm sheep goes by its own temperament.
- A clock that starts afresh, after a leaving or a nap, doesn't have the 20 extra seconds. If a deadline passed while the server was down, the next fence gets all its time from the startup.

### Joining and rematches
- Nobody's standby is picked for them. Typing a timed match's code leads to its invitation, to pick one. A standby stays when choices are set aside, and goes when its sheep does.
- Joining a match that you're already in changes nothing.
- A second sheep with the same name gets a number, as in "Sam 2". Capitals, extra spaces and invisible characters don't make a name different. Look-alikes do, such as a letter from another alphabet, or a character like U+2800 that merely draws as blank. A name that's all invisible becomes "Sheep".
- The first to ask for a rematch hosts it, with the same name, clock, number of fences and farm sheep. Those who ask later join it, or host another if it has started. Each brings their standby as it last was, and anyone who joins by its code picks one.
- A person can be in 20 unfinished matches at once, counting any that they were sent home from and haven't left. They can't host or join another while they're in 200, finished or not, that were hosted in the last 24 hours.

### Leaving and sending home
- Before the start, the host can send any sheep home at once. A person who leaves or is sent home then can join again with the code.
- During a match, the host can't send home a farm sheep, or themselves. The two minutes run from when the fence opened, or when its choices were last set aside, and taking a choice back doesn't start them again.
- A sheep that's sent home during a match is marked in the standings, as in "Sent home at fence 3", and the match stays on its home screen. It counts among the match's sheep once that's over, and until then only the flock does.
- A sheep that leaves during a match drops out of the standings and can't see the match any more. If it had been sent home, no choices are set aside.
- If the host leaves, the person in the flock who joined next becomes the host.
- A match ends early if it's down to one sheep. If the last person in the flock leaves while a sheep that was sent home is in the standings, it ends there, and that person keeps their points and place too. With no such sheep, it's deleted.
- Leaving and sending home ask first, and say what will become of a match that has started, and of the sheep's place in it. A yes is refused if, since the question was asked, the match has started, a fence has been played or a sheep has left the open fence. So is a yes to ending a match, if it would now be deleted. The person can then try again.
- Nobody can leave a match that's over, or be sent home from it. It's kept for good.

### What the page shows
- At 1280x800 and at 390x800, with or without a touch screen, a fence opens with the match's title, both signs, any time left, every choice and the button that locks one in all in view. That holds for any names and title, with the warning of the last ten seconds too. It holds again after a sheep leaves or is sent home, when the page goes back to its top and says that everyone chooses afresh.
- To make that room, a long title, host's name or leaver's name is cut short while a match is being played. The choices may cover part of a large flock until the page is scrolled.
- From a press of "Lock it in" until it's answered, the pick can't be changed, and the page says that it's being locked in. If that fails or is refused, the person is told, and can pick again while the fence is open. Nor can the standby in a form for hosting or joining be changed while that's being sent.
- "Change my mind" is disabled for two seconds from when the page shows that a choice is locked in, and then takes one press. On a page that opened with the choice already in, it works at once.
- A choice or a standby is covered on its owner's screen until they ask to see it.
- The match and the home screen both count the time left down, also while an earlier fence is being watched, and both say when the flock is napping. From when it reads 0:10, the time stands out by more than color. While it reads "…", there's no warning.
- A "Dozed" mark covers no face, scarf, name or choice.
- Same again is offered last. Wherever a standby is picked or changed, the page says that it plays Never if there's nothing to repeat yet.
- A person's home screen lists their unfinished matches, and the 50 finished ones that ended last, latest first.
- If an earlier release saved a match without the time that it ended, or that its flock was asked to choose, the app goes by when it was hosted.
