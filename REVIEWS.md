# Reviews

## 2027-01-09, at b59aef0

### What was tried
- The built server, with 300 guests and 20 sights: about 8,500 random changes from 8 callers at once, and then a kill and a restart. Nothing was lost, every line led to a guide, no limit was passed, and each guest's plan agreed with the guide's. The slowest query that was timed took 18 ms.
- Scenes with a stranger, a screen left open over dawn, two people changing one name or stay, a lost reply, a double click, a restart while a save was waiting, a lesson undone while it was being confirmed, changes of role, and odd time zones.
- The page in Chromium, at a desk's size and a phone's, in red light, and with names that were the same, long, invisible, markup, emoji or written right to left.

### Bugs
**1. Teacher and learner are shown the wrong way round when both names are written right to left.**
- Input: the guide Noor marks a guest called ليلى (Layla) as taught Vega. A guest called عمر (Omar) wishes for it, and is paired with her. Noor opens Tonight. Then Omar confirms the lesson, and opens Vega.
- Right answer: each arrow points from the teacher to the learner, as it does for other names. SPEC.md has the app draw the line through which a sight was passed down.
- What it did: under "Guests teaching guests", Noor sees Omar's name, then →, then Layla's. Omar's "Your line" reads Noor → Omar → Layla, though the drawing above it has Noor, Layla, Omar. So the guide is told that the learner is the teacher, and Omar that he learned from the guide. Hebrew names do the same. It shows only in a browser's layout: the page's text and the saved lessons are right.

**2. Equal teachers don't always take turns, and one can be given every lesson.**
- Input: Ann and Ben leave on the same day, and each has a limit of 4. The guide has taught both of them Vega, Mars, Deneb and Sirius. Cy, Di, Ed and Flo each wish for a different one of those.
- Right answer: two lessons each. NOTES.md says that wishes are served "one at a time, over all sights", and that teachers who leave on the same day and are as near the guide "take turns".
- What it did: it sent all four to Ben, who was then full, and nobody to Ann.
- It happens with one sight too. If Cy, then Sam, who is only expected, and then Di wish for a sight that Ann and Ben both know, Cy and Di are both sent to Ben.

### For the owner to decide
Each was tried. None is counted as a bug, since NOTES.md allows it or nothing rules it out.
1. **A guide who learned a sight as a guest can't change her own name.** She's told that it's "from a stay that's over". NOTES.md says that lasts until she's checked in again, but a guide can't be checked in. An admin would have to make her a guest for a while. The ticket says "anyone who is signed in".
2. **A rude name can stay in a drawing for good.** A guest who has had a lesson takes one, and the guide disables them. She's then refused when she corrects it, and every later guest sees it. A leaver's misspelled name is stuck in the same way. Mending either takes a new date and a check-in, with the account enabled.
3. **Marking the wrong guest can't be undone if they've left.** The guide's picker offers those who left in the past week, and doesn't ask her to confirm. The false lesson stays, and their name can then no longer be changed.
4. **An admin can change a guide's name,** despite rule 19, by inviting her again before she accepts. If she hasn't been in a drawing, the admin can also make her a guest, rename her, and make her a guide again.
5. **Setting the time zone during a night can upset two nights' limits.** At 09:00 UTC, Ann has a limit of 1 and has given a lesson. The guide chooses America/Phoenix, where it's 2 in the morning. Ann has now given 0, and is suggested again. On the next night she starts at 1, and is full.
6. **A name can be invisible.** A lone U+200E or U+3164 is accepted as not blank.
7. **A well-taught sight's screen gets very long.** With 238 lessons, the drawing was 14,500 pixels high at a desk, and the form for marking or confirming was below it: 18 screens down, or 6 on a phone. Leavers stay in it, so it only grows.

## 2027-01-09, a second review, at 25fa224
The code is the same as above, so those findings still stand.

### What was tried
- Data saved by two earlier releases (f228315 and 29247e4), opened by this one. Its sessions, stays, lessons and wishes came through as NOTES.md says.
- Accounts: a guide re-inviting or withdrawing an admin, joining with an invited or taken address, codes typed carelessly, screens left open while their user is disabled or demoted, and two admins demoting each other at once, 150 times. An admin was always left.
- Mail queued while the relay was down arrived after a restart. The server refused to start on a log that was cut short, or on a folder that another was using.
- 2,000 guests and about 8,000 lessons, in lines up to 21 long. The slowest query that was timed took 19 ms, and both pickers found guests beyond their first 100.
- The built page in Chromium: the forms for joining, a stay, a sight and an invitation, the pickers with two Sams and with a name changed after the pick, full names and long spots, and an outage in red light.
- The gaps that NOTES.md names and the first review didn't list, which are below.
- Not tried: `stet deploy docker` and out/backup, since the tool that writes them isn't installed here.

### Bugs
All three are small. No lost data or leak was found, beyond what NOTES.md allows.

**1. The guide's Tonight cuts off where to find the guests who are waiting for her.**
- Input: a guest enters the form's own example, "By the fire pit, in a green scarf", and wishes for a sight that no guest knows. Another enters "Behind the dining tent, at the second telescope". The guide opens Tonight.
- Right answer: she can read each spot, as a paired guest can. It's there so that she can find them in the dark, and may have 120 characters.
- What it did: on a phone 390 pixels wide, they read "By the fire pit, in a green…" and "Behind the dining tent, a…". A window 1,200 wide shows less. The rest isn't in a tooltip, so she has to look each one up under Guests.

**2. On a phone, full names in a drawing are written over each other.**
- Input: the guide Mohammed Al-Mansouri teaches Mohammed Hassan, who teaches Margaret Thompson. Open that sight on a phone 390 pixels wide.
- Right answer: three separate labels, as at a desk. SPEC.md has the app draw these people, and TICKET.md asks that they can add surnames.
- What it did: each label runs into the next, as "Mohammed HassMargaret Thom…", and the edge of the drawing cuts off the guide's first letter. The list of lessons is right.

**3. A new time zone can bring back a guest who was disabled or made a guide, with no check-in.**
- Input: the lodge's clock is still UTC. Ann knows Vega and leaves on March 2, and Cy has wished for it. At 07:00 UTC on March 2, the guide disables Ann, enables her again, and then sets America/Phoenix, where it's midnight.
- Right answer: Ann stays away, as she does if she's disabled two hours sooner. NOTES.md says that a disabled guest is checked out, that those who "were disabled or made a guide stay away" when the zone changes, and in rule 4 that only a new date and a new check-in bring them back.
- What it did: Ann is here again, and Cy is sent to her. The same happens if she's made a guide and then a guest.

### For the owner to decide
Each was tried. None is counted as a bug, since NOTES.md allows it or nothing rules it out.
1. **A guest can collect others' spots and dates, even after going home.** Mal, checked in for one night, moved his own date 180 days on, and was still here with no new check-in. He wished for Vega and kept asking for another teacher, which showed him all five teachers' tents and departure dates. The stay form tells them that only guides and "the guests you're paired with" see those.
2. **A former guest can use up a teacher's night, and leave false lessons for good.** One who had checked out confirmed four sights from Ann. That made her full, and sent her real learner to the queue. Neither Ann, the guide nor the former guest could undo one, and the guide could no longer undo her own mark for Ann. An honest slip by a leaver is as final, and that form doesn't ask first.
3. **The guide can't mark a group from Tonight.** She shows Saturn to Ann, Ben and Cy together, and marks Ann. Ben and Cy are at once paired with Ann, where they have no button, and another guest's "Mark taught" moves under her finger. She has to finish on Saturn's own screen.
4. **Two guests with one name can look the same in a picker.** A learner is offered "Sam (from Noor)" twice, even when one Sam has left. The guide sees two identical choices if they leave on the same day. The one that's clicked is the one that's saved.
5. **Two sights can look as if they have one name,** which would split a drawing. "Orion's Belt" was accepted with both a straight and a curly apostrophe, and "Orion Nebula" with one space and with two.
6. **On a phone, a notice covers the links at the bottom.** "Enter your departure date first, under Tonight" hides Tonight itself, until it's dismissed.
