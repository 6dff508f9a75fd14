# Pass the Sky Along

A desert lodge's guide can't stand beside everyone, so guests teach each other to find things in the night sky. The guide lists the sights, and marks the guests she has taught. Guests say when they leave, what they'd like to learn and how many lessons they'll give in a night, and she checks them in as they arrive. The app suggests a teacher for each wish, using those who leave soonest first, and queues the wishes whose teachers are all full. It draws the line of people through whom each sight has been passed down. Its red light keeps a phone from spoiling anyone's night vision.

    ADMIN_EMAIL=you@example.com ADMIN_PASSWORD=choose-one stet run --watch    # http://127.0.0.1:8081
    stet test
    stet prove

Sign in as that admin, who is called Admin until you change that under Your account. Under Guests, set the lodge's time zone, and invite the guide by her own name, since the drawings show it. Guests create their own accounts, and `stet run` prints the mail that it would send. Once one has entered a stay, check them in under Tonight. An admin can demote or disable any other admin. The tests and `--watch` need Node 22.15 or later.

NOTES.md has the rules. In the code, start with src/matching.stet, which suggests teachers, src/rules.stet, which every change has to pass, and src/access.stet, which says who sees what. The page starts in site/src/app.stet.

## Limits that a guide should know
- Set the time zone in the daytime. Changing it during a night can upset two nights' limits.
- To mark a group, use the sight's own screen. On Tonight, marking the first pairs the rest with them, and another guest's button takes that place.
- Marking a guest who has left can't be undone, and the form doesn't ask first.
- A guest who has left can still confirm lessons. A false one counts against its teacher's limit, and nobody can undo it.
- Correct a name before its guest leaves or is disabled, since it's then fixed in any drawing. A guide who learned a sight as a guest can't change hers, and an admin has ways to change that of a guide who hasn't taught.
- A guest who is here can extend their own stay with no new check-in. By asking for another teacher again and again, they can see each teacher's spot and departure date.
- Equal teachers' turns can be uneven.
- Two guests with one name can look the same in a picker.
- Two sights can't be given names that differ only in capitals, invisible characters or spacing. Other look-alikes aren't caught, such as a straight and a curly apostrophe, or a Latin and a Cyrillic "a".
- On a phone, a notice covers the links at the bottom until it's dismissed.

## What's proved
The proofs trust the store and the sign-in code, and say nothing of a call that panics. They take tonight's date as given. A guest is *here* from their check-in until they leave, and "a guide" includes an admin.

Every change to the saved data keeps these rules, including any kind of change that's added later (src/rules.stet):
- Only a guide checks a guest in, and only before their departure date has come. A first stay needs a check-in, and so does a new date for a guest who has left. Extending a stay before it ends doesn't.
- No lesson is recorded for someone who has never been checked in.
- Only the learner confirms or undoes a lesson from another guest. Only a guide marks or undoes a guide's lesson, and she marks only in her own name.
- Every line leads back to a guide's lesson, one step at a time, with no gap or loop.
- No lesson is rewritten. It can't be undone once it has been passed on, while its learner isn't here, or after they've left and come back on a later night.
- A sight that anyone has learned stays on the list.
- Nobody in a drawing has their name removed. A learner's can be changed only while they're here, and that of someone who taught as a guide only by her. Inviting someone and withdrawing an invitation keep this rule by checking it on every call.
- A guest whose departure date is moved to one that has already come is checked out. A check-out lasts until they're given a later date, and no change of time zone brings them back.
- A new name, a person's or a sight's, has passed the check for control characters and for having nothing visible. A sight's new name isn't the same as another's, as the app compares them. Which characters those two go by is only tested.
- Only a guide changes the sights or the time zone. A guest can't change another's name, stay or wishes, and nobody makes a wish for someone else.
- Nobody but the guest changes their limit, not even a guide.
- A wish keeps its age while it's open, and a new one is newer than any made before it.
- Undoing a lesson brings back the wish that it ended, exactly as it was, and no other.
- Nobody has a wish for a sight that they've learned.

That doesn't cover data that another release saved, though the server checks its lines, sights and wishes on starting. A stay from before there were check-ins counts as checked in, and one from before there were limits has a limit of 4.

For the pairs that the server sends to Tonight (src/plans.stet and src/matching.stet):
- Nobody is paired, as teacher or learner, unless they're here.
- A suggested teacher is one who *could teach* the wish: they're here, know the sight, are at most three lessons from the guide, have teaching turned on, and haven't been passed over for it.
- Nobody is suggested for more lessons than their limit leaves, after those that they've given tonight. That goes by each lesson's date, and giving a lesson the right date is only tested.
- Wishes are served one at a time: first those of the learners who leave soonest, and then the older wish. A guest who could teach a wish, and has room when it's served, is never overlooked for one who leaves later, for the queue, or for the guide. Which of those who leave on the same day is chosen isn't proved.
- A wish with no teacher is queued if some guest could teach it and it isn't its learner's final night. Otherwise it goes to the guide.
- If a guest is here and wishes for a sight in season, that wish is sent to them, to its teacher if it has one, and in exactly one of the guide's three lists.
- A guest is sent only their own wishes and those that they're to teach, with the saved names and dates. They aren't told whether another learner has passed someone over.

For a drawing (src/lineage.stet and site/src/chart.stet):
- A guide, or anyone who has ever been checked in, is sent every lesson of the sight and no other. Each has its saved teacher, names and night, and says whether its learner is here.
- The page's layout has a star for the learner of each lesson that it's sent.

For secrets (src/privacy.stet):
- A guest who has never been checked in is sent no pairs, and nothing of any drawing.
- Where to find a guest isn't given away by the pairs that another guest is sent, unless the two are paired. Nor is it by a drawing, the list of sights or another's stay. Only one function can read it.
- A drawing gives away nothing about a wish that's still open.

For changing a name under Your account, or in the guide's list of guests (src/account.stet, src/lodge.stet and src/matching.stet):
- It changes that one name, and no stay, lesson, wish or sight. Tonight's pairs, which wishes are queued, and the order that they're served in don't depend on anyone's name.
- You can change your own to any valid name, unless it has changed since the form showed it, or you've learned a sight and aren't here. That shuts out a guide who learned one as a guest, since a guide has no stay.
- A guide can change a guest's on the same terms, unless they once taught as a guide. She can't change a guide's. This doesn't cover invitations: sending one again, before it's accepted, replaces even a guide's name.

Disabling a guest or making them a guide checks them out, even if their date has already come (src/people.stet). So by the rules above, only a new date and a new check-in bring them back, so long as the server's own clock isn't set back.

Marking, confirming, undoing, wishing and checking in succeed whenever they're allowed, and do what was asked. Deciding whose account may be checked in is only tested.

The check on a departure date accepts just those from tonight's date to 180 days ahead. That each new date goes through it is only tested.

Nothing is proved about what a screen shows, including the drawing's lines, its guides and its labels.

## What's only tested
- Working out the night's date from the clock and the time zone.
- How the matcher breaks ties, the order of each list on a screen, and that nothing is twice in one list. Equal teachers are tested to take turns at one sight's wishes, though turns can be uneven.
- That confirming a suggested lesson changes nobody else's pair, except by making its learner a teacher. It's tried on generated nights.
- The count of lessons given that a teacher is shown, that a sight's count includes the queued, and that the warning about a sight's last teachers counts full ones.
- That the other mutations do what they're asked. Generated nights compare changing a name, a stay, a limit, a role or the time zone, dropping a wish and passing a teacher over with a plain model.
- That a plan's work grows in step with the number of guests. The test goes by memory, and no wish in it has passed anyone over. The work grows faster than that if hundreds of teachers leave on one day.
- The guide's list of expected guests, and that no count of those here or waiting includes them.
- That someone who is disabled or is a guide can't be given a date or checked in, that a disabled account is refused, and that a guest whom an earlier release left disabled or a guide stays away.
- Which characters count as invisible, as spaces or as controls (src/naming.stet), and that names which an earlier release saved go on working.
- That a blank or overlong name is refused, that open screens show a new name, and that its owner stays signed in and signs in as before.
- That a guide keeps her name until she has taught, and that the page draws it.
- That no other route gives a guest's name, date or spot to someone who has never been checked in.
- That no count, order or refusal gives away a departure date, a limit, a wish, even one that's queued or that a lesson ended, whom a learner passed over or an email address, and that no mutation gives away a spot. Each is tried in one scene against every route, except that a queued wish's teachers don't change their stays, since raising a limit pairs them with it. NOTES.md says what a checked-in guest can still work out.
- That arrows point from teacher to learner with Arabic and Hebrew names, as Chromium lays them out, and that each screen sets a name apart from the words around it.
- That the longest names and spots are whole, outside a drawing, at widths of 390 and 1,200 pixels.
- At the same widths, that a drawing's labels are apart and inside it, and that a sight's forms, "Your line" and the form for inviting don't sink as guests come. Only Chromium has been tried.
- Signing in, and which routes are only for guides or admins.
- Races and crashes.
- The rest of the page, including the drawing's lines and where its stars go.

## Parts
The page uses Stet's look, data_table, zoomable, combobox, dialog, menus, toasts, tooltips, avatar and icons. The drawing is its own SVG and not extra/tree_view, which is an outline whose branches fold, where this should show everyone at once. widgets/tabs isn't used, since each screen has its own address.

## Putting it online
Stet's pages are experimental, and `stet doc KNOWN.pages` lists their known bugs.

For a hosting service, run `stet release --verify --target x86_64-linux-gnu` and then `stet deploy docker`, which adds a Dockerfile and out/backup. Ship everything in out/, and give it these settings. `stet doc DEPLOY BACKUPS` has the rest.
- HOST=0.0.0.0 serves other machines, and PORT is 8080 by default. HOSTS lists the names that people call it by, separated by commas, such as notes.example.com or a router's nas.lan or nas.fritz.box. The server refuses any other, apart from an address or a local name such as localhost.
- STET_BEHIND_PROXY=https says that a proxy in front of it handles TLS. With no proxy, as on a local network, set it to `none`. Passwords and cookies then travel unencrypted.
- DATA is the folder that it saves in, which has to be on a disk that lasts. After the first start, set DATA_THERE=1, so that it won't start empty if that disk is missing. Back it up with `out/backup --from FOLDER --to NEW_FOLDER`, and never with cp.
- ADMIN_EMAIL and ADMIN_PASSWORD add an admin. Use an address that's yours, since its mail can reset the password. If no admin can sign in, a new address adds another.
- SMTP is the mail relay's HOST:PORT, and SMTP_LOGIN is user:password@HOST if it needs a login. MAIL_FROM is the sender's address, and SITE_URL is where a mail's links lead.
