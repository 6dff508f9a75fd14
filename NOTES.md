# Notes

## Rules that always hold
"A guide" includes an admin. A guest is *here* from their check-in until they leave.

1. Only the learner confirms or undoes a lesson from another guest. A guide can't, even if it's false and she has disabled them. Only a guide marks or undoes a guide's lesson, and she marks only in her own name.
2. Every line leads back to a guide. Nobody passes on a sight that they haven't learned, no lesson is rewritten, and one that has been passed on can't be undone.
3. Nobody is paired unless they're here. Once a guest has checked out, been disabled or been made a guide, only a new departure date and a new check-in bring them back.
4. Nobody is suggested as a teacher who is more than three lessons from the guide, or for more lessons than their limit leaves tonight. Someone she taught is one lesson from her.
5. A guest who could teach a wish and still has room is never overlooked for one who leaves later, for the queue, or for the guide.
6. Every in-season wish of a guest who is here is in exactly one of the guide's three lists: her own, the queued and the paired.
7. Nobody waits for a sight that they've learned. Nobody makes a wish for someone else, and undoing a lesson brings back only a wish that its guest made.
8. Nobody in a drawing loses their place or their name there. A guest who has left stays under the name that they had, and keeps their earlier lessons if they come back.
9. Only a guide changes the sights or the time zone, or checks a guest in. Only a guest or a guide changes that guest's stay or name, and only the guest changes their limit. Nobody changes a guide's name for her.
10. Changing a name changes no lesson, no pair and no place in the queue.
11. A visitor sees only how to join or sign in. Someone who has never been checked in sees the sights, but never a drawing or another guest's name, date or spot. They can't confirm a lesson or be marked as taught.
12. Guides see every stay, limit, wish and suggestion. Apart from them, a guest's date and spot are shown only to the guests they're paired with tonight, a wish only to its suggested teacher, and a limit to nobody else. A queued learner isn't shown who is full or who is ahead.
13. Wherever a screen shows who teaches whom, it shows them the right way round. No name rearranges the words around it, whichever way it's written.

## Other rules

### Stays
- A guest who enters a stay is *expected* until a guide checks them in, and so is one who has left and is given a new date by anyone. They can make wishes, which are paired from check-in, but they're in no count of those here or waiting. One who is returning counts as having left until the night of that check-in.
- A check-in lasts until the guest leaves, however their date is moved before then, and can't be undone. Someone who is disabled, or whose date has come, isn't expected and can't be checked in.
- A departure date is between tonight's date and 180 days ahead. A guest has left at 6 that morning by the lodge's clock, which is UTC until a guide sets its time zone.
- Entering tonight's date checks a guest out. From midnight until 6 that's yesterday's date, so the dialogs name it. Disabling a guest or making them a guide checks them out too, even if their date has come. A guide has no stay.
- If a new time zone makes it a night earlier, guests whom the old clock sent away too soon are here again until dawn. Those who were checked out stay away, and their date moves back to match.

### Wishes and pairs
- Wishes are served one at a time, over all sights: first those of the learners who leave soonest, and then the older wish. Nobody is moved aside for a wish that's served later. A wish that's dropped and made again is new.
- Of the teachers with room who leave on the same day, the nearest to the guide are suggested, and they take turns. A full teacher's turns are spread among the rest. Turns are counted for each sight as wishes are made, so one teacher may get them all. Evening them out would move pairs who are already looking for each other.
- Confirming a suggested lesson changes nobody else's pair, except by making its learner a teacher.
- A guest who has turned teaching off isn't suggested. Nor is one whom the learner has passed over for that wish, until the learner starts over. That teacher isn't told, and the wish keeps its age.
- If some guest could teach a wish, but all of them are full, it's queued. On its learner's final night it goes to the guide instead, as does a wish that no guest could teach.
- A wish is kept, but not paired, while its sight is out of season or its guest has left.
- Each guest chooses a limit of 1 to 20 lessons a night, over all sights. It starts at 4, and is kept if they return. Guides have none.
- A guest's *room* is their limit, less the lessons from them that are dated tonight (even those they gave as a guide), less those they're suggested for. With none left they're *full*. That governs only suggestions, so a learner can confirm a lesson from a full teacher, and a guest can lower their limit below what they've given.

### Lessons and sights
- A learner may name any guest who knows the sight, even one who wasn't suggested or is four lessons out. Each guest learns a sight once, so a second lesson from the guide doesn't bring them closer to her.
- A lesson can be recorded after its learner or teacher has left, and is dated by the night on which it's recorded.
- A lesson can be undone only while its learner is here, and not if they've left and come back on a later night. That includes a guest who extends their stay after dawn on their departure date, or who was checked out by mistake.
- Undoing a lesson brings back any wish that it ended, with the same age and the same teachers passed over. If it was tonight's, its teacher gets the room back.
- A sight that anyone has learned can't be removed. It can be marked as out of season, or renamed, and keeps its drawing.

### Names
- A person's name has at most 100 characters. A new name, a person's or a sight's, is refused with a reason if it has nothing visible, or has a line break, a control character (such as a tab) or a direction override (including Unicode's embeddings and isolates). The joiners that Persian names and emoji use are allowed.
- Two people may have the same name, even a guest and a guide.
- People change their own name under "Your account". A guide changes a guest's in her list of guests, even one who is expected or disabled, unless that guest once taught as a guide. The new name replaces the old everywhere, including earlier lessons and open screens.
- Nobody can change the name of someone who has learned a sight and isn't here. That includes a guest who was then made a guide.
- Until an invitation is accepted, sending it again replaces the name on it, whatever its role.

### Screens
- The guide's Tonight lists the expected guests, beginning with whoever leaves soonest, and puts them above her three lists when there are any. She sees the queue in serving order, and can mark any wish in it as taught. She's shown the whole name, sight and spot of anyone who is waiting or queued, on a phone too. She's warned when all of a sight's teachers, full or not, leave in the morning.
- Her list of guests has those who are here and then those who are expected. It keeps each one for a week after their departure date.
- A guest's Tonight has one card for each sight that they're to teach. It counts the lessons that they've given against their limit, unless they've turned teaching off and given none.
- Every guest sees how many people are waiting for each sight, including the queued, but not who.
- A drawing says who taught whom, on which night, and who has left. A name that's too wide for its place ends in "…", and is whole in the list of lessons.
- A sight's forms and "Your line" are above its drawing, and the form for inviting is above the list of accounts, so that they don't sink as those grow.
- Rule 12 limits what's shown, and not what a checked-in guest may work out. Being sent to one teacher says that the rest leave no sooner or are full, and being queued or moved can say who is full. In a small lodge, a count of those waiting can give away whose wish it is.

### Older data
- A stay from before there were check-ins counts as checked in, and one from before there were limits has a limit of 4.
- A wish from before wishes had ages is older than any other. Undoing a lesson from before lessons kept their wishes brings none back.
- A saved name that would now be refused goes on working, and is only checked when it's changed.
