# Reviews

## 2027-01-09, at b59aef0

### What was tried
- The built server, with 300 guests and 20 sights: about 8,500 random changes from 8 callers at once, and then a kill and a restart. Nothing was lost, every line led to a guide, no limit was passed, and each guest's plan agreed with the guide's. The slowest query that was timed took 18 ms.
- Scenes with a stranger, a screen left open over dawn, two people changing one name or stay, a lost reply, a double click, a restart while a save was waiting, a lesson undone while it was being confirmed, changes of role, and odd time zones.
- The page in Chromium, at a desk's size and a phone's, in red light, and with names that were the same, long, invisible, markup, emoji or written right to left.

### Bugs
**1. Teacher and learner are shown the wrong way round when both names are written right to left.**
- Input: the guide Noor marks a guest called ليلى (Layla) as taught Vega. A guest called عمر (Omar) wishes for it, and is paired with her. Noor opens Tonight. Then Omar confirms the lesson, and opens Vega.
- Right answer: each arrow points from the teacher to the learner, as it does for other names. SPEC.md has the app draw the line through which a sight was passed down.
- What it did: under "Guests teaching guests", Noor sees Omar's name, then →, then Layla's. Omar's "Your line" reads Noor → Omar → Layla, though the drawing above it has Noor, Layla, Omar. So the guide is told that the learner is the teacher, and Omar that he learned from the guide. Hebrew names do the same. It shows only in a browser's layout: the page's text and the saved lessons are right.

**2. Equal teachers don't always take turns, and one can be given every lesson.**
- Input: Ann and Ben leave on the same day, and each has a limit of 4. The guide has taught both of them Vega, Mars, Deneb and Sirius. Cy, Di, Ed and Flo each wish for a different one of those.
- Right answer: two lessons each. NOTES.md says that wishes are served "one at a time, over all sights", and that teachers who leave on the same day and are as near the guide "take turns".
- What it did: it sent all four to Ben, who was then full, and nobody to Ann.
- It happens with one sight too. If Cy, then Sam, who is only expected, and then Di wish for a sight that Ann and Ben both know, Cy and Di are both sent to Ben.

### For the owner to decide
Each was tried. None is counted as a bug, since NOTES.md allows it or nothing rules it out.
1. **A guide who learned a sight as a guest can't change her own name.** She's told that it's "from a stay that's over". NOTES.md says that lasts until she's checked in again, but a guide can't be checked in. An admin would have to make her a guest for a while. The ticket says "anyone who is signed in".
2. **A rude name can stay in a drawing for good.** A guest who has had a lesson takes one, and the guide disables them. She's then refused when she corrects it, and every later guest sees it. A leaver's misspelled name is stuck in the same way. Mending either takes a new date and a check-in, with the account enabled.
3. **Marking the wrong guest can't be undone if they've left.** The guide's picker offers those who left in the past week, and doesn't ask her to confirm. The false lesson stays, and their name can then no longer be changed.
4. **An admin can change a guide's name,** despite rule 19, by inviting her again before she accepts. If she hasn't been in a drawing, the admin can also make her a guest, rename her, and make her a guide again.
5. **Setting the time zone during a night can upset two nights' limits.** At 09:00 UTC, Ann has a limit of 1 and has given a lesson. The guide chooses America/Phoenix, where it's 2 in the morning. Ann has now given 0, and is suggested again. On the next night she starts at 1, and is full.
6. **A name can be invisible.** A lone U+200E or U+3164 is accepted as not blank.
7. **A well-taught sight's screen gets very long.** With 238 lessons, the drawing was 14,500 pixels high at a desk, and the form for marking or confirming was below it: 18 screens down, or 6 on a phone. Leavers stay in it, so it only grows.
