# Notes

## Open questions
None.

## Rules that always hold

### Who may see and do what
- A visitor sees only the sign-in form. Someone who has joined sees nothing of the barn or the crew until a lead lets them in.
- A viewer, such as the wall display, sees the board, the lifts and the timbers, and changes none of them.
- A carpenter also records work, and picks timbers up and puts them down.
- Only a lead reorders the lifts, condemns a timber, hands one to someone else, replays a week, sets out, loads, downloads or changes a barn, gives roles, sets someone else's name, and sees anyone's email address. A lead is a carpenter too, and the rules of the work bind them as well.
- Nobody gets in by an invitation whose sender has since been disabled or demoted.
- Nobody is let in, invited or renamed under a name that someone else in the crew has. Nobody gets one of the five names of the sample's crew, even by joining.

### The work
- Nobody checks their own layout. A cut is recorded only after that check, and a test fit only after the mortise and the tenon are both cut.
- Nobody records work in someone else's name, and nothing counts twice.
- When two people update the same joint at once, the later one saves nothing, and is shown what changed.
- A tap on a Mark all button is saved whole or not at all, even if the phone loses its signal. It records only steps that the button counted when it was pressed, which are of its own kind and on that timber's own mortises and tenons.
- A timber's screen records nothing in another barn. It names its barn, which is in its address and in every link to it, and while another is on the board it says which and takes no work, through any changes and reloads. An address with no barn, such as /timbers/20, opens the board's and then stays with it.
- Condemning a timber clears its own work and the fits it shared. Its neighbors keep their cuts, and no other joint changes.
- Every change to the frame is in the log, and the log is never rewritten.

### The score
- A lift is ready when its own joints are all test-fitted, and every mortise and tenon on its own timbers is cut, including those that another lift uses. It has no holdups exactly when it's ready.
- A lift with an unfitted joint is never drawn all green.
- The score is how many lifts are ready, counting from the first in the raising order and stopping at one that isn't.
- The raising order has every lift once. No lift comes before one that it hangs on, so no joint's lift comes before the lift of either of its timbers.

### Timber lists
- A loaded barn has each listed timber and tenon exactly once, and no others.
- Nothing is saved until the lead confirms, and nothing of a list that has a fault, such as a tenon over 24 inches from the timber that it goes into.
- Any barn's download loads as the same frame, without its work, unless it has such a tenon from before they were refused.

## Other rules that you'd notice

### Holdups and drawings
- A piece holds up a lift if it has an uncut mortise or tenon there, or is half of a cut pair that hasn't been test-fitted. It also holds up its own lift while any mortise or tenon on it is uncut. It's listed once in each, with the steps that that lift waits for. A piece that only waits for its neighbor to be cut isn't listed.
- A lift whose joints are all fitted, or that has none, but which isn't ready, says how many mortises and tenons are left to cut, on its card and under Plan.
- With more than six holdups, the wall turns through them six at a time, every ten seconds, and says which it's showing. If the list shrinks past that page, it shows the last one. Another lift or barn starts from the first. Other screens show six, and link to the lift's screen for the rest.
- With over 15 lifts, the wall's words are smaller, and other screens scroll.
- My work's lists begin with what the earliest lift waits for, so a post's bay mortises come with its bent.
- In a lift's drawing, a timber is gray until it has every cut that the lift waits for, or red if it's holding up the raising. A score of 0 isn't green.
- A lift is drawn from the end if its own timbers' ends span at most 12 inches in y, or else from above if they do in z, or else from the side with its walls apart. It's scaled to fill its card. Another lift's timber is shown only near the joints that this lift has with it. Walls that are closer than an eighth of the lift's width aren't parted.
- Lamps that would hide each other slide along their tenons' timbers, or move aside, and lose their halos. Only if that isn't enough are all of that lift's lamps made smaller. No mark's tag covers a lamp or another tag. It moves aside, and a timber that has no room near it goes without one.

### Recording work
- A Mark all button counts each of its timber's mortises and tenons, in every lift, where you could record that step singly, so never a check of your own layout. A tap records those as single steps in your name. It leaves out any that you've since recorded yourself, even if you then took it back, and with none left it's refused. There's no such button for test fits.
- The three buttons are above the joints, keep their places, and show on a phone without scrolling. Each says its count, and can't be pressed for none. It asks no question, and afterward the screen says what was recorded, until any of those steps is cleared or taken back.
- You're too late if someone else has changed what you're acting on since your screen showed it. That's the joint for a single step, whether its mortise or its tenon, the timber for taking over, handing over or condemning, and the order for reordering. For a tap it's any joint that it would record on, or else they've recorded one of its steps, taken back the step before one, or condemned the timber. Nothing is saved, you're shown the last seven changes that you missed there and any condemning before those, and you can press again. Your own changes don't count as missed, even from another device, unless one condemned the timber.
- You can take back a step that you recorded, until another step rests on it. A lead can take back anyone's. Any carpenter can send back a layout that hasn't been checked, which is how a check fails.
- Laying out or cutting a timber that nobody has puts it on your sawhorses. Any carpenter may work on a timber that someone else has, or take it over.
- A condemned timber's replacement keeps its mark, and nobody has it at first. Condemning takes a reason, and can't be undone.
- A timber's history has its last 60 changes, which include the condemning of any timber that's joined to it. If those begin partway through a tap, it has the rest of that tap too.

### Barns and timber lists
- One barn is on the board at a time. The others keep their work, and a lead can put one back.
- A lead can set out a king post barn of 2 to 8 bents. The sample barn is one, and its week of work is by a made-up crew who have no accounts.
- The crane's day may be left blank, or be in the past. It never affects the score.
- A list's faults are shown together, in row order, up to 20. A repeat is the later row's fault, and too many timbers or lifts is the fault of the first row that's over. A row with a fault still counts as a timber, so a tenon into it isn't another fault.
- A tenon that's out of reach is its own row's fault, which names both marks. That's left out if the tenon has another fault, if that end's numbers or the other timber's can't be read, or if that timber has no length. If a mark is repeated, a tenon only has to reach one of its timbers.
- A missing column, or a quote that isn't closed, hides only the faults that can't be judged without it. A file that's too large or isn't UTF-8 has just that fault.
- The headings are the first row that isn't empty. A row with nothing in the thirteen columns is empty, and a short row's missing cells are blank. A number may have an exponent, as in 1.4E-14, but no unit or fraction. A timber's length is judged after rounding.

### The replay
- A week is seven days that end with today, by the device's calendar. The lead can step back to earlier ones. A day's steps are those that were recorded in it and still stood at its end.
- If the server's clock was wrong for a while, the replay keeps the log's order, and ends each day where the fewest steps' times disagree.

### The crew
- An invitation belongs to the lead who last sent it, whoever then changes its role or asks for a new link. When that lead is disabled or demoted, it ends as if it were withdrawn, unless it has been accepted, and restoring them doesn't bring it back. One from before senders were saved lasts its week, unless any lead is disabled or demoted. Someone who was invited as a lead, and hasn't accepted, doesn't count as one.
- A waiting newcomer holds no name, and can join under a carpenter's, since a refusal would tell a stranger who is in the crew. If it's taken when they're let in, they get a number, as in “Ann 2”, and so does a second “Lead framer”. From then on they can change their name, and never go back to waiting.
- Names that differ only in case, spacing, the style of their letters or invisible characters count as the same. A name is refused if nothing in it shows, or if it has a control character or one that turns text round. A newcomer who already has such a name is let in as “Newcomer”.
