# Pass the Sky Along

A desert lodge's guide can't stand beside everyone, so guests teach each other to find things in the night sky. The guide lists the sights, and marks the guests she has taught. Guests say when they leave, what they'd like to learn and how many lessons they'll give in a night, and she checks them in as they arrive. The app suggests a teacher for each wish, using those who leave soonest first, and queues the wishes whose teachers are all full. It draws the line of people through whom each sight has been passed down. Its red light keeps a phone from spoiling anyone's night vision.

    ADMIN_EMAIL=you@example.com ADMIN_PASSWORD=choose-one stet run --watch    # http://127.0.0.1:8081
    stet test
    stet prove

Sign in as that admin, who is called Admin until you change that under Your account. Under Guests, set the lodge's time zone, and invite the guide by her own name, since the drawings show it. Guests create their own accounts, and `stet run` prints the mail that it would send. Once one has entered a stay, check them in under Tonight. An admin can demote or disable any other admin. The tests and `--watch` need Node 22.15 or later.

NOTES.md has the rules. In the code, start with src/matching.stet, which suggests teachers, src/rules.stet, which every change has to pass, and src/access.stet, which says who sees what. The page starts in site/src/app.stet.

## What's proved
The proofs take the store's word for how its tables work, and say nothing of a call that panics. Each takes the night's date as given, and the caller and their role as the sign-in code reports them.

For every mutation, including any that's added later (src/rules.stet):
- Only a guide checks a guest in, and only before their departure date has come. A new stay needs a check-in, and so does a new date for a guest who has left. No other change of date ends one.
- No lesson is recorded for someone who has never been checked in.
- Only the learner confirms or undoes a lesson from another guest. Only a guide marks or undoes a guide's lesson, and she marks only in her own name.
- Every line leads back to a guide's lesson, one step at a time, with no gap or loop.
- No lesson is rewritten. None is removed once it has been passed on, while its learner is away or expected, or after they've been checked in again on a later night than its own. Nor is its sight.
- A guest who is in a drawing never loses their name, and it can't be changed while they're away. A guide's is never removed while she's in one, and only she can change it then. Inviting and withdrawing keep both by checking on every call.
- A guest whose departure date is moved to one that has already come is checked out, and no change of time zone brings them back.
- Only a guide changes the sights or the time zone. A guest can't change another's name, stay or wishes, and nobody makes a wish for someone else.
- Nobody but the guest changes their limit, not even a guide.
- A wish keeps its age while it's open, and a new one is newer than any made before it.
- A lesson keeps the wish that it ended, exactly as it was. Undoing it brings back that wish, and no other.
- Nobody has a wish for a sight that they've learned.

Rows that another release saved aren't covered: a start checks their lines, sights and wishes. A stay from before there were check-ins counts as checked in, and one from before there were limits has a limit of 4.

For what tonight's screens are sent (src/plans.stet and src/matching.stet):
- Nobody is paired, as teacher or learner, unless they're checked in for this stay.
- No suggested teacher has left, is more than three lessons from the guide, has turned teaching off, or has been passed over for that wish.
- Nobody is suggested for more lessons than their limit leaves after those from them that are dated tonight.
- Wishes are served by their learners' departures, and then by age. A guest who could teach a wish, and has room when it's served, is never overlooked for one who leaves later, for the queue, or for the guide. So no place is held back for a later wish.
- A wish with no teacher is queued just if some guest could teach it and it isn't its learner's final night. Otherwise it goes to the guide.
- Every wish of a guest who is checked in and hasn't left, for a sight in season, is in their plan, in its teacher's, and in exactly one of the guide's three lists.
- A guest's plan has only meetings that they're in, each with the saved names and dates, so it has nobody else's queued wish. It doesn't mark another learner as having passed someone over.

For a drawing (src/lineage.stet and site/src/chart.stet):
- To a guide, or anyone who has ever been checked in, the server sends every lesson of the sight, and no other, with its saved teacher, names and night, and whether its learner is here.
- The page's chart has a named star for each lesson that it's given.

For secrets (src/privacy.stet):
- A guest who has never been checked in is sent an empty plan, and nothing of any drawing.
- Where to find a guest makes no difference to another guest's plan unless they're paired, or to anyone else's drawings, list of sights or own stay. Only one function can read it.
- A wish that's still open makes no difference to a drawing.

For changing a name (src/account.stet, src/lodge.stet and src/matching.stet):
- It changes that one name, and no stay, lesson, wish or sight. Tonight's pairs, which wishes are queued, and the order that they're served in don't depend on anyone's name.
- Changing your own succeeds unless you're in a drawing as a guest who isn't here, or the name has changed since the form showed it.
- A guide's change to someone else's is also refused if they're a guide or an admin, or are in a drawing as a guide, and otherwise succeeds.

Marking, confirming, undoing and wishing succeed whenever they should, and leave the lesson or the wish as was asked. So does checking in a guest whose account allows it. A departure date passes its check just when it's from tonight's date to 180 days ahead.

## What's only tested
- Working out the night's date from the clock and the time zone.
- How the matcher breaks ties, that equal teachers take turns, the order of each list on a screen, and that nothing is twice in one list.
- That confirming a suggested lesson changes nobody else's pair, except by making its learner a teacher. It's tried on generated nights.
- The count of lessons given that a teacher is shown, that a sight's count includes the queued, and that the warning about a sight's last teachers counts full ones.
- That the other mutations do what they're asked. Generated nights compare changing a name, a stay, a limit or the time zone, dropping a wish and passing a teacher over with a plain model.
- That a plan's work grows in step with the number of guests. The test goes by memory, and no wish in it has passed anyone over. The work grows faster than that if hundreds of teachers leave on one day.
- The guide's list of expected guests, and that no count of those here or waiting includes them.
- That a guest who is disabled or made a guide stays checked out and can't be checked in, and that a disabled account is refused.
- That a blank or overlong name is refused, that open screens show a new name, and that its owner stays signed in and signs in as before.
- That a guide keeps her name until she has taught, and that the page draws it.
- That no other route gives a guest's name, date or spot to someone who has never been checked in.
- That no count, order or refusal gives away a departure date, a limit, a wish, even one that's queued or that a lesson ended, whom a learner passed over or an email address, and that no mutation gives away a spot. Each is tried in one scene against every route, except that a queued wish's teachers don't change their stays, since raising a limit pairs them with it. NOTES.md says what a checked-in guest can still work out.
- Signing in, and which routes are only for guides or admins.
- Races and crashes.
- The rest of the page, including the drawing's lines and where its stars go.

## Parts
The page uses Stet's look, data_table, zoomable, combobox, dialog, menus, toasts, tooltips, avatar and icons. The drawing is its own SVG and not extra/tree_view, which is an outline whose branches fold, where this should show everyone at once. widgets/tabs isn't used, since each screen has its own address.

## Putting it online
Stet's pages are experimental, and `stet doc KNOWN.pages` lists their known bugs.

For a hosting service, run `stet release --verify --target x86_64-linux-gnu` and then `stet deploy docker`, which adds a Dockerfile and out/backup. Ship everything in out/, and give it these settings. `stet doc DEPLOY BACKUPS` has the rest.
- HOST=0.0.0.0 serves other machines, and PORT is 8080 by default. HOSTS lists the names that people call it by, separated by commas, such as notes.example.com or a router's nas.lan or nas.fritz.box. The server refuses any other, apart from an address or a local name such as localhost.
- STET_BEHIND_PROXY=https says that a proxy in front of it handles TLS. With no proxy, as on a local network, set it to `none`. Passwords and cookies then travel unencrypted.
- DATA is the folder that it saves in, which has to be on a disk that lasts. After the first start, set DATA_THERE=1, so that it won't start empty if that disk is missing. Back it up with `out/backup --from FOLDER --to NEW_FOLDER`, and never with cp.
- ADMIN_EMAIL and ADMIN_PASSWORD add an admin. Use an address that's yours, since its mail can reset the password. If no admin can sign in, a new address adds another.
- SMTP is the mail relay's HOST:PORT, and SMTP_LOGIN is user:password@HOST if it needs a login. MAIL_FROM is the sender's address, and SITE_URL is where a mail's links lead.
