# Reviews

## 2027-01-08, at ca16b23
Three bugs. None loses saved work or gives a wrong score. "The shed" is the list in src/example_lists.tests.

### Bugs, worst first
**1. A phone that's left on a timber turns to another barn's timber, and records work on it.**
- Input: set out Cider house with 2 bents. Ann opens /timbers/20, which is A-01 North plate, and leaves it open. The lead loads the shed, which has only 13 timbers, and then sets out Sugar house with 2 bents. Ann taps Mark all laid out.
- Right: her screen says that another barn is on the board and takes no work, as it does when the shed isn't loaded in between. NOTES.md: a timber's screen "takes no work while another is on the board".
- Seen: it says "This barn has no such timber.", and then by itself shows Sugar house's A-01 North plate, with live buttons. Only the barn's name, in small type, has changed. Her tap saved 4 layouts in Sugar house. Reloading the page after a single change of barn also brings up the new barn's A-01, with no warning.

**2. On a display under 1,024 CSS pixels wide, the wall shows no whole lift.**
- Input: load the sample barn, and open /wall at 960 × 540, which is a 1080p screen at 200% scale.
- Right: all 7 lifts show. NOTES.md: "The wall shows every lift without scrolling." Neither it nor README.md gives a least size.
- Seen: the page is 1,580 pixels tall. Only the tops of three cards show, and Bent 3, where the raising stops, is off the screen. At 1,024 × 576 it fits, and at 1,023 × 576 it doesn't.

**3. A tap is refused for work on joints that it would never have touched.**
- Input: on the shed's P1, Ann lays out the two tenons and Bo the two mortises, so each is offered 2 to check. Both tap Mark all checked, and Ann's arrives first.
- Right: both are saved, since they share no joint, and Bo's own layouts are never among his tap's steps. NOTES.md: "Other work on the timber doesn't stop it."
- Seen: Bo's saves nothing, and he's told "Yours wasn't saved, because this changed first: ann checked the mortise in Post, northwest P1 for Tie beam T1. …". He's still offered the same 2. Likewise, a Mark all cut that was offered for just the tenon into S1 is refused if others have since laid out, checked and cut the mortise for T1.

### For the owner to decide
Each of these was seen, and the notes allow it or leave it open.
- **A tap can record more than its button said.** On P1, Bo is offered 3 to check and 1 to cut. On a slow signal he taps Mark all checked, and then Mark all cut while it still says "1 to cut". That records 4 cuts, and the screen then says so. Should a tap stop at what was offered?
- **Stray quotes in an ignored column can drop a timber with no fault.** Add a notes column to the shed by hand, with a ditto mark (`"`) on L2's row and on B1's. That's valid CSV with a two-line cell, so the preview has 12 timbers and no brace, and the score would never miss it. Should a cell that looks like a row be a fault?
- **A lead who is dismissed can leave a lead behind.** Lead L invites a viewer. Lead M makes that invitation a lead's, and L then disables M. The link still works, and gives a lead. Should raising an invitation's role make you its sender?
- **Anyone who is let in can look like the lead.** The wall's viewer account renamed itself "Leаd framer", with a Cyrillic а.
- **One tap under a wrong clock can move other work out of the replay's week.** Record 3 steps, tap P1's 4 layouts with the server's clock ten days slow, mend the clock, and record 3 more. Today has 3 steps, though 6 were rightly stamped today, since the tap counts as 4 stamps.
- **Marks that a spreadsheet has made into dates load with no warning.** A king post barn's download with 1-01 changed to 1-Jan, and so on, passes the preview. README.md warns of this, but the download button doesn't.

### Tried, and found right
- On the built server: 15 kinds of call as a visitor, a viewer and a carpenter, and two leads dismissing each other at once. Six callers made about 5,900 random taps, steps, take-backs, condemnings and moves through three kills. None got a 500, and the log replayed to the board.
- Some 50 timber lists: other line endings and encodings, inch marks, open quotes, a file cut short or given twice, and odd numbers.
- In scenes: a tap with a lost request, a lost reply, a restart or a condemning in between, the wall going offline, and crane days in the years 1 and 9999.
- In Chromium: the wall at seven sizes from 1,024 × 768 up, and the sample's replay in three time zones. No lamp was hidden in any lift of four barns, on a desk or a phone. With 400 timbers and 5,590 steps, each screen opened in under a second.
