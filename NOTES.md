# Notes

## Open questions
None.

## Who may see and do what
- **A visitor** can join or sign in, and sees nothing else.
- **Anyone who has joined or was invited** sees the sights and their directions, and sets their own name, stay, limit and wishes.
- **A guest who has ever been checked in** also sees each sight's drawing: who taught whom, on which night, and who has left. They confirm the lessons that other guests gave them.
- **A guide** checks guests in, lists the sights, marks the guests she taught, corrects guests' names and departure dates, sets the lodge's time zone, and invites or disables guests. She sees every stay, limit, wish and suggestion. There may be several guides.
- **An admin** is a guide who also gives out roles.

## Rules that always hold
1. Only the learner can confirm a lesson given by another guest. Not even a guide can do it for them.
2. Only a guide can say that she taught someone, and only in her own name.
3. Nobody more than three lessons from the guide is suggested as a teacher. Someone she taught is one lesson from her.
4. A guest who has left is never suggested. Once they've checked out, been disabled or been made a guide, only a new departure date and a new check-in bring them back.
5. A guest who has left stays in the drawing, under the name that they had. If they come back, their lessons from earlier nights stay too.
6. A guest who could teach a wish and still has room is never overlooked for one who leaves later, for the queue, or for the guide.
7. Every line leads back to a guide: nobody passes on a sight that they haven't learned, and a lesson that has been passed on can't be undone.
8. A lesson is never rewritten. Only its learner can undo a guest's lesson, and only a guide can undo a guide's. So a guide can't remove a guest's lesson, even a false one whose account she has disabled.
9. Only a guide changes the sights or the lodge's time zone.
10. Only a guest or a guide changes that guest's stay, and only the guest changes their limit. Nobody makes a wish for someone else.
11. Nobody is left waiting for a sight that they've already learned.
12. A guest's departure date and where to find them are shown only to them, to guides, and to guests they're paired with tonight. A wish is shown only to its guest, to guides, and to its suggested teacher, so a queued one is shown to no other guest. A limit is shown only to its guest and to guides, and a queued learner isn't shown who is full or who is ahead.
13. Nobody is paired unless a guide has checked them in for this stay.
14. Someone who has never been checked in is never shown another guest's name, date or whereabouts. They can't confirm a lesson, or be marked as taught.
15. Undoing a lesson brings back only a wish that its guest made.
16. A guide who is in a drawing never loses her name there.
17. Nobody is suggested for more lessons than their limit leaves after those they've given tonight.
18. Every in-season wish of a guest who is here is in exactly one of the guide's three lists: her own, the queued and the paired.
19. A guest can change nobody's name but their own. Nobody changes a guide's or an admin's name for them.
20. Changing a name changes no lesson, no pair and no place in the queue.
21. Wherever a screen shows who teaches whom, it shows them the right way round. No name rearranges the words around it, whichever way it's written.

## Other rules
- A guest who enters a stay is only expected until a guide checks them in. Until then they're in no count of guests who are here or waiting. Their wishes are kept, and are paired from check-in.
- The guide's Tonight screen lists the expected guests, beginning with whoever leaves soonest. They're above her three lists when there are any. Anyone who is disabled, or whose date has come, is off that list and can't be checked in.
- A check-in lasts until the guest leaves, however their date is moved before then. It can't be undone, though a guide can check them out or disable them.
- A guest who has left and is given a new date, by anyone, is expected again. Until check-in they still count as having left, though they can make wishes. They come back on the night of that check-in.
- A stay that was saved before there were check-ins counts as checked in.
- A sight can't be given another's name. Two names are the same if they differ only in capitals, in invisible characters, or in the kind or number of spaces between words. A sight that has been taught may be renamed, and keeps its drawing.
- A new name, a person's or a sight's, is refused with a reason if it has a line break, a control character or a direction override, or nothing visible. A tab is a control character, and Unicode's embeddings and isolates count as overrides. The joiners that Persian names and emoji use are allowed.
- A name that's already saved stays as it is, even if it would now be refused, and stops nothing from working. It's only checked when it's changed.
- A name that's too wide for its place in a drawing ends in "…". The list of lessons has it in full.
- A sight's form for marking or confirming, and "Your line", are above its drawing, so they don't sink as it grows. The form for inviting someone is above the list of accounts.
- Two people may have the same name, even a guest and a guide.
- A name isn't blank, and has at most 100 characters, whether it's given on joining or later. People change their own under "Your account", and a guide changes a guest's in her list of guests, even one who is expected or disabled.
- The name of a guest who has left, and is in a drawing, can't be changed by them or by a guide until they're checked in again. That includes a guest who learned a sight and was then made a guide, since that checks her out.
- A guide who changes her own name is drawn under the new one. Once she has taught, nobody else can change it, even if she has since become a guest.
- A new name replaces the old one everywhere, including earlier lessons and screens that are open. Nothing else about the person changes, and they stay signed in.
- Until an invitation is accepted, sending it again replaces the name on it, whatever its role.
- A sight that anyone has learned can't be removed. It can be marked as out of season.
- A departure date is between tonight's date and 180 days ahead. Entering tonight's checks the guest out. From midnight until 6 that's yesterday's date, so the dialogs name it. A guest who returns enters a new one and keeps their lessons.
- A guest has left at 6 in the morning of their departure date, by the lodge's clock. That's UTC until a guide sets its time zone.
- If a new time zone makes it a night earlier, guests whom the old clock had sent away too soon are here again until dawn. Those who checked out, or were disabled or made a guide, stay away, and their departure date moves back to match.
- A guide has no stay. A guest who is disabled or made a guide is checked out, even if their departure date has already come.
- The guide's list of guests has those who are expected too, after those who are here. It keeps each one for a week after their departure date.
- A lesson counts even if its teacher wasn't suggested. A learner may name any guest who knows the sight, even one who is four lessons out.
- Each guest learns a sight once, so a second lesson from the guide doesn't bring them closer to her.
- A lesson can be recorded after its learner or teacher has left, and is dated by the night on which it's recorded.
- A lesson can be undone only while its learner is here, and not if they've left and come back on a later night. That includes a guest who extends their stay after dawn on their departure date, or who was checked out by mistake.
- Undoing a lesson brings back the wish that it ended, with the same age and the same teachers passed over. If it ended no wish, or was saved before lessons kept their wishes, none comes back.
- Each guest chooses a limit of 1 to 20 lessons a night, over all sights. It starts at 4, also for a stay that was saved before there were limits, and is kept if they return. Guides have none.
- A guest's room is their limit, less the lessons from them that are dated tonight, less those they're suggested for. With none left they're full. Undoing one of tonight's lessons gives its place back. If they were a guide earlier that night, those lessons count too.
- A limit governs only suggestions. A learner can confirm a lesson from a full teacher, and a guest can lower their limit below what they've given.
- Wishes are served one at a time, over all sights: first those of the learners who leave soonest, and then the older wish. Nobody is moved aside for a wish that's served later.
- A wish keeps its age when its guest asks for another teacher or starts over. One that's dropped and made again is new. Those saved before wishes had ages are older than any other.
- Each wish gets a teacher who has room and leaves soonest. Of those who leave on the same day, the nearest to the guide are suggested, and they take turns. Turns are counted for each sight as wishes are made, so they can be uneven, and one teacher may get them all. Evening them out would move pairs who are already looking for each other. A full teacher's turns are spread among the rest.
- Confirming a suggested lesson changes nobody else's pair, except by making its learner a teacher.
- If some guest could teach a wish, but all of them are full, it's queued. On its learner's final night it goes to the guide instead, as does a wish that no guest could teach. A teacher who was passed over isn't one who could.
- The guide sees the queue in serving order, and can mark any wish in it as taught.
- Her Tonight shows the whole name, sight and spot of anyone who is waiting or queued, on a phone too.
- A guest's Tonight counts the lessons that they've given against their limit, unless they've turned teaching off and given none. It has one card for each sight that they're to teach.
- The guide's warning that a sight's teachers all leave in the morning counts those who are full.
- A guest who has turned teaching off isn't suggested.
- Nobody is paired for a sight that's out of season, or for the wish of a guest who has left. Those wishes are kept.
- A learner can ask for another teacher. The one they pass over isn't told, and isn't offered for that wish until they start over.
- Every guest sees how many people are waiting for each sight, including the queued, but not who.
- Rule 12 limits what's shown, and not what a checked-in guest may work out. A learner who keeps asking for another teacher sees each one's date and spot in turn. Being sent to one teacher says that the rest leave no sooner or are full, and being queued or moved can say who is full. In a small lodge, a count of those waiting can give away whose wish it is.
