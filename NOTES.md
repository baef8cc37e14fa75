# Notes

## Open questions
None.

## Rules that always hold

### Who may see and do what
- A visitor sees only the sign-in form. Someone who has joined sees nothing of the barn or the crew until a lead lets them in.
- A viewer, such as the wall display, sees the board, the lifts and the timbers, and changes none of them.
- A carpenter also records work, and picks timbers up and puts them down.
- Only a lead reorders the lifts, condemns a timber, hands one to someone else, replays a week, sets out, loads, downloads or changes a barn, and gives roles. A lead is a carpenter too, and the rules of the work bind them as well.
- Only a lead sees anyone's email address.
- Nobody gets in by an invitation whose sender has since been disabled or demoted.
- Nobody is let in, invited or renamed under a name that someone else in the crew has. Nobody gets a name of the sample's crew, even by joining.

### The work
- Nobody checks their own layout.
- A cut is recorded only after its layout has been checked.
- A pair is test-fitted only after its mortise and its tenon are both cut.
- Nobody records work in someone else's name.
- Nothing counts twice.
- A timber's screen records nothing in another barn.
- When two people update the same joint at once, the later one saves nothing, and is shown what changed.
- Condemning a timber clears its own work and the fits it shared. Its neighbors keep their cuts, and no other joint changes.
- Every change to the frame is in the log, and the log is never rewritten.
- A tap on one of a timber's Mark all buttons is saved whole or not at all, even if the phone loses its signal.
- A tap records only its own kind of step, and only on that timber's own mortises and tenons.
- A tap records no step that its button didn't count when it was pressed.

### The score
- A lift is ready when its own joints are all test-fitted, and every mortise and tenon on its own timbers is cut, including those that another lift uses. Their other halves and their test fits don't hold it up.
- A lift has no holdups exactly when it's ready.
- A lift with an unfitted joint is never drawn all green.
- The score is how many lifts are ready, counting from the first in the raising order and stopping at one that isn't.
- The raising order has every lift once, and no lift comes before one that it hangs on.
- However the lifts are reordered, no joint's lift comes before the lift of either of its timbers.

### Timber lists
- A loaded barn has each listed timber and tenon exactly once, and no others.
- Nothing is saved until the lead confirms, and nothing of a list that has a fault.
- No list loads with a tenon over 24 inches from the timber that it goes into.
- Any barn's download loads as the same frame, without its work, unless the barn was loaded with such a tenon before they were refused.

## Other rules that you'd notice
- A piece holds up a lift if it has an uncut mortise or tenon there, or is half of a cut pair that hasn't been test-fitted. It also holds up its own lift while any mortise or tenon on it is uncut. It's listed once in each, with the steps that that lift waits for. A piece that only waits for its neighbor to be cut isn't listed.
- A lift whose joints are all fitted, or that has none, but which isn't ready, says how many mortises and tenons are left to cut, on its card and under Plan.
- With more than six holdups, the wall turns through them six at a time, every ten seconds, and says which it's showing. If the list shrinks past that page, it shows the last one. Another lift or barn starts from the first. Other screens show six, and link to the lift's screen, which has the rest. That always shows today's, even from the replay.
- In a lift's drawing, a timber is gray until it has every cut that the lift waits for, or red if it's holding up the raising. A score of 0 isn't green.
- My work's lists begin with what the earliest lift waits for, so a post's bay mortises come with its bent.
- Mark all laid out, Mark all checked and Mark all cut each record that step on every mortise and tenon of a timber that was ready for it on your screen, in every lift. Any that you've since recorded yourself is left out, even if you then took it back, and with none left the tap is refused. Each step is then like a single one, in the name of whoever tapped. Test fits are recorded one by one.
- Mark all checked leaves out your own layouts, and doesn't count them, since nobody may check their own.
- The three buttons are above the joints, keep their places, and show on a phone without scrolling. Each says how many steps it would record, and can't be pressed for none. It asks no question, and afterward the screen says what was recorded, until any of those steps is cleared or taken back.
- Laying out or cutting a timber that nobody has puts it on your sawhorses. Any carpenter may work on a timber that someone else has, or take it over. Someone who is disabled keeps theirs until it's taken over or handed on.
- A condemned timber's replacement keeps its mark, and nobody has it at first. Condemning takes a reason, and can't be undone.
- A timber's history has its last 60 changes, which include the condemning of any timber that's joined to it. If those begin partway through a tap, it has the rest of that tap too.
- You can take back a step that you recorded, until another step rests on it. A lead can take back anyone's. Any carpenter can send back a layout that hasn't been checked, which is how a check fails.
- A mortise and its tenon are the same joint when two people act at once. The later one presses again.
- A whole tap is refused if someone else has changed a joint that it would record on, or has since recorded one of its steps, taken back the step before one, or condemned the timber. It may also be refused when someone else has changed the timber's other joints, and pressing again is enough.
- Taking over, handing over, condemning and reordering are also refused if someone else has changed that timber or the order since you saw it. A new order that reaches your screen while you're moving a lift counts as seen, so the lift may land somewhere else.
- Someone who is too late is shown the last seven changes that they missed there, and any condemning before those. Your own changes don't count as missed, even from another device, unless one condemned the timber.
- A lead can set out a king post barn of 2 to 8 bents, or load any frame from a timber list, which README.md explains. Neither can be edited afterward.
- A list's faults are shown together, in row order, up to 20. A repeat is the later row's fault, and too many timbers or lifts is the fault of the first row that's over. A row with a fault still counts as a timber, so a tenon into it isn't another fault.
- A tenon that's out of reach is its own row's fault, which names both marks. That's left out if the tenon has another fault, if that end's numbers or the other timber's can't be read, or if that timber has no length. If a mark is repeated, a tenon only has to reach one of its timbers.
- A missing column, or a quote that isn't closed, hides only the faults that can't be judged without it. A file that's too large or isn't UTF-8 has just that fault.
- The headings are the first row that isn't empty. A row with nothing in the thirteen columns is empty, and a short row's missing cells are blank. Lines that are inside a cell's quotes aren't rows, even if the quotes are a slip. A number may have an exponent, as in 1.4E-14, but no unit or fraction. A timber's length is judged after rounding.
- A lift is drawn from the end if its own timbers' ends span at most 12 inches in y, or else from above if they do in z, or else from the side with its walls apart. It's scaled to fill its card. Another lift's timber is shown only near the joints that this lift has with it. Walls that are closer than an eighth of the lift's width aren't parted.
- Lamps that would hide each other slide along their tenons' timbers, or move aside, and lose their halos. If that isn't enough, all of that lift's lamps are made smaller. README.md gives the limit. No mark's tag covers a lamp or another tag. It moves aside, and a timber that has no room near it goes without one.
- The wall shows the score, the holdups and every lift without scrolling, on any display from 800 wide and 450 high. With over 15 lifts, its words are smaller, and other screens scroll.
- One barn is on the board at a time. The others keep their work, and a lead can put one back.
- A timber's screen names its barn, which is in its address and in every link to it. While another is on the board it says which, and takes no work, through any changes and reloads. An address with no barn, such as /timbers/20, opens the board's, and then stays with it.
- The sample barn comes with a week of work by a made-up crew, who have no accounts. Their five names are always reserved, since a lead can load it at any time, so a real Ruth Yoder adds an initial. An account that already had one keeps it until its role is changed, and then gets a number.
- A week in the replay is seven days that end with today, by the device's calendar. The lead can step back to earlier ones. A day's steps are those that were recorded in it and still stood at its end.
- If the server's clock was wrong for a while, the replay keeps the log's order, and ends each day where the fewest times disagree. Each of a tap's steps counts as one time, so a tap can outweigh other work, and move it to another day or week.
- The crane's day may be left blank, or be in the past. It never affects the score.
- An invitation belongs to the lead who last sent it. When they're disabled or demoted, it ends as if it were withdrawn, whatever its role, and restoring them doesn't bring it back. People who have accepted stay. Changing an invited person's role, or their asking for a new link, doesn't change its sender.
- An invitation from before senders were saved lasts its week, unless any lead is disabled or demoted, which ends it. Someone who was invited as a lead, and hasn't accepted, doesn't count as one.
- The rules go by account, and leads are trusted to give each person just one.
- A waiting newcomer holds no name. They can join under a carpenter's, since a refusal would tell a stranger who is in the crew. If it's taken when they're let in, they get a number, as in “Ann 2”. So does a second “Lead framer”. Nobody goes back to waiting.
- You can change your name once you've been let in. Names that differ only in case, spacing, the style of their letters or invisible characters count as the same. Lookalike letters, such as a Cyrillic A, count as different. A name is refused if nothing in it shows, or if it has a control character or one that turns text round. A newcomer who already has such a name is let in as “Newcomer”.
