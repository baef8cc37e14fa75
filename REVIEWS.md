# Reviews

Bugs 1, 2 and 4 have since been fixed, as have the tap that recorded more than its button said and the mistyped mark. README.md lists the rest as known limits.

## 2027-01-08, at ca16b23
Three bugs. None loses saved work or gives a wrong score. "The shed" is the list in src/example_lists.tests.

### Bugs, worst first
**1. A phone that's left on a timber turns to another barn's timber, and records work on it.**
- Input: set out Cider house with 2 bents. Ann opens /timbers/20, which is A-01 North plate, and leaves it open. The lead loads the shed, which has only 13 timbers, and then sets out Sugar house with 2 bents. Ann taps Mark all laid out.
- Right: her screen says that another barn is on the board and takes no work, as it does when the shed isn't loaded in between. NOTES.md: a timber's screen "takes no work while another is on the board".
- Seen: it says "This barn has no such timber.", and then by itself shows Sugar house's A-01 North plate, with live buttons. Only the barn's name, in small type, has changed. Her tap saved 4 layouts in Sugar house. Reloading the page after a single change of barn also brings up the new barn's A-01, with no warning.

**2. On a display under 1,024 CSS pixels wide, the wall shows no whole lift.**
- Input: load the sample barn, and open /wall at 960 × 540, which is a 1080p screen at 200% scale.
- Right: all 7 lifts show. NOTES.md: "The wall shows every lift without scrolling." Neither it nor README.md gives a least size.
- Seen: the page is 1,580 pixels tall. Only the tops of three cards show, and Bent 3, where the raising stops, is off the screen. At 1,024 × 576 it fits, and at 1,023 × 576 it doesn't.

**3. A tap is refused for work on joints that it would never have touched.**
- Input: on the shed's P1, Ann lays out the two tenons and Bo the two mortises, so each is offered 2 to check. Both tap Mark all checked, and Ann's arrives first.
- Right: both are saved, since they share no joint, and Bo's own layouts are never among his tap's steps. NOTES.md: "Other work on the timber doesn't stop it."
- Seen: Bo's saves nothing, and he's told "Yours wasn't saved, because this changed first: ann checked the mortise in Post, northwest P1 for Tie beam T1. …". He's still offered the same 2. Likewise, a Mark all cut that was offered for just the tenon into S1 is refused if others have since laid out, checked and cut the mortise for T1.

### For the owner to decide
Each of these was seen, and the notes allow it or leave it open.
- **A tap can record more than its button said.** On P1, Bo is offered 3 to check and 1 to cut. On a slow signal he taps Mark all checked, and then Mark all cut while it still says "1 to cut". That records 4 cuts, and the screen then says so. Should a tap stop at what was offered?
- **Stray quotes in an ignored column can drop a timber with no fault.** Add a notes column to the shed by hand, with a ditto mark (`"`) on L2's row and on B1's. That's valid CSV with a two-line cell, so the preview has 12 timbers and no brace, and the score would never miss it. Should a cell that looks like a row be a fault?
- **A lead who is dismissed can leave a lead behind.** Lead L invites a viewer. Lead M makes that invitation a lead's, and L then disables M. The link still works, and gives a lead. Should raising an invitation's role make you its sender?
- **Anyone who is let in can look like the lead.** The wall's viewer account renamed itself "Leаd framer", with a Cyrillic а.
- **One tap under a wrong clock can move other work out of the replay's week.** Record 3 steps, tap P1's 4 layouts with the server's clock ten days slow, mend the clock, and record 3 more. Today has 3 steps, though 6 were rightly stamped today, since the tap counts as 4 stamps.
- **Marks that a spreadsheet has made into dates load with no warning.** A king post barn's download with 1-01 changed to 1-Jan, and so on, passes the preview. README.md warns of this, but the download button doesn't.

### Tried, and found right
- On the built server: 15 kinds of call as a visitor, a viewer and a carpenter, and two leads dismissing each other at once. Six callers made about 5,900 random taps, steps, take-backs, condemnings and moves through three kills. None got a 500, and the log replayed to the board.
- Some 50 timber lists: other line endings and encodings, inch marks, open quotes, a file cut short or given twice, and odd numbers.
- In scenes: a tap with a lost request, a lost reply, a restart or a condemning in between, the wall going offline, and crane days in the years 1 and 9999.
- In Chromium: the wall at seven sizes from 1,024 × 768 up, and the sample's replay in three time zones. No lamp was hidden in any lift of four barns, on a desk or a phone. With 400 timbers and 5,590 steps, each screen opened in under a second.

## 2027-01-08, at 087a490
A second look at the same code, where the first didn't go. Three more bugs, all small: none loses work or gives a wrong score. They're numbered on from those above, which are still open.

### Bugs, worst first
**4. In a wide bent with a center post, lamps hide each other, so the drawing is all green with a joint unfitted.**
- Input: load this 40-foot bent, cut everything, and test-fit every joint but B2 into P2. Open the lift's screen.

      lift,mark,name,width,depth,x1,y1,z1,into1,x2,y2,z2,into2
      Bent,P1,Post,8,8,0,0,0,,0,0,120,
      Bent,P2,Post,8,8,240,0,0,,240,0,120,
      Bent,P3,Post,8,8,480,0,0,,480,0,120,
      Bent,T1,Tie,8,8,0,0,108,P1,240,0,108,P2
      Bent,B1,Brace,3,5,0,0,84,P1,24,0,108,T1
      Bent,B2,Brace,3,5,240,0,84,P2,216,0,108,T1
      Bent,T2,Tie,8,8,240,0,108,P2,480,0,108,P3
      Bent,B3,Brace,3,5,240,0,84,P2,264,0,108,T2
      Bent,B4,Brace,3,5,480,0,84,P3,456,0,108,T2

- Right: 12 lamps show, and one is yellow. SPEC.md has the joints "lighting up as they pass", and NOTES.md says that lamps that would hide each other slide "where there's room".
- Seen: 11 lamps, all green. B2's is exactly under B3's. The count, the holdups and the red post are right.
- It also happens where there's plenty of room. Make the braces' legs 18 inches and not 24, and leave just T1 into P2 unfitted. Its lamp slides to under that of B2 into T1, and only a sliver shows, though most of the 20-foot tie is bare. Of 48 such frames, with 2 to 6 spans of 12 to 20 feet and braces of 18 to 36 inches, 20 had a lamp wholly hidden. None with 36-inch braces did.

**5. In the replay, the link to the rest of the holdups doesn't lead to them.**
- Input: load the sample barn, and open Replay. It says "14 pieces holding up Bent 1", and shows six. Press "8 more not shown".
- Right: the other 8 pieces that held up Bent 1 at that moment. NOTES.md: "Other screens show six, and link to the rest."
- Seen: it leaves the replay for today's Bent 1, which lists no holdups and says "Every joint has been test-fitted." The replay has no other way to list those 8, or who had them.

**6. A change of role renames someone who already had a name of the sample's crew.**
- Input: on a build of 235df5a, from before those names were reserved, invite Ruth Yoder as a carpenter, and have her accept and record a step. Start today's build on that data, and make her a lead.
- Right: she's still Ruth Yoder. NOTES.md: "An account that already had one keeps it."
- Seen: she keeps it through the upgrade, but the new role makes her "Ruth Yoder 2", on her earlier work too, with no warning. Only data from that early can have such an account.

### For the owner to decide
- **A mistyped mark in into1 or into2 makes a joint between timbers that don't touch.** In the shed, change T1's into2 from P2 to P4, which is ten feet away. There's no fault. The joint moves to East bent, so West bent no longer waits for a mortise in P2 for its tie, or for that test fit. The preview's joint counts and "hangs on" change, but a frame can't be mended once it has work. Should a tenon that's far from its timber be a fault?
- **Someone who has been disabled keeps their timbers.** Ann has S1, which is checked and holds up Sills, and is then disabled. The wall still says that Ann has it, and it's in none of My work's lists, so nobody is sent to cut it. Should her timbers go back on the stack?
- **A move that's under way isn't refused when another lead reorders.** In a 4-bent barn, L picks up Bent 3 by keyboard and moves it up one, to just behind Bent 2. M moves Bent 4 to the front, and L lets go. L's list has shifted in the meantime, and Bent 3 is saved ahead of Bent 2, with no message. Does that count as L having seen the new order?

### Tried, and found right
- In scenes: refusals that arrive after the carpenter has left the screen, several presses waiting on a slow signal with a condemning or a new barn in between, and an Undo that's overtaken. Also a barn set out through a lost reply and a restart, two leads editing one barn, and a demotion or a disabling with a screen open.
- The replay across a change of the clocks, in New York and at Havana's missing midnight, and with the barn changed as it plays.
- On the built server: 400 random lists with quotes, commas and odd spaces in their words, each loaded and downloaded. Also bad and repeated invitations, ADMIN_EMAIL set to a demoted lead, a carpenter and an invited person, and the rest of the upgrade from 235df5a.
- In Chromium: the wall with 15 and 30 lifts and in portrait, the three buttons at 320 × 568 and 844 × 390, floors and roofs of up to 166 joints, and the search under Timbers. A tap from a screen whose browser now has another person's session saves nothing. A week of 5,600 steps on 400 timbers plays in about 20 seconds.
