# Pass the Sky Along

A desert lodge's stargazing guide can't stand beside everyone, so guests teach each other. This web app pairs the guests who have just learned to find something in the sky with those who still want to, before the first ones leave.

The guide lists the sights, checks guests in, and marks those whom she has taught. Guests say when they leave, what they'd like to learn and how many lessons they'll give in a night. The app suggests a teacher for each wish, using those who leave soonest first, and queues a wish whose teachers are all busy. It draws the line of people through whom each sight has been passed down. Its red light keeps a phone from spoiling anyone's night vision.

## Try a night
Start the server from this folder. It saves what you do in data/.

    ADMIN_EMAIL=you@example.com ADMIN_PASSWORD=choose-one stet run

Once it prints `ready 8080`, open http://127.0.0.1:8080. You'll play three people, and a browser keeps only one of them signed in. So use three browsers or profiles, or sign out and in again, from the round button at the top right.

1. **Be the guide.** Sign in as you@example.com, with the password choose-one. You're called Admin, so open Your account from the round button, type Noor as your name, and press Change name. Under Sights, press Add a sight, choose Polaris from the classics, and press Close.
2. **Join as Ann.** Press Create an account, enter ann@example.com, Ann and the password choose-one, and press Join. The page asks for a code. No mail is sent, so look in the server's terminal for lines like these:

       mail: not sent, to "ann@example.com": "Your code to join"
       mail:   3uy2-6es8-j9yg

   Type your own code, and press Join again. Choose a departure date a few days from now, and press Start stargazing. Ann is told to ask the guide to check her in.
3. **Join as Ben** in the same way, with ben@example.com. Then go to Sights, and press "I'd like to learn" on Polaris.
4. **Give the first lesson.** Noor's Tonight screen lists both under Expected guests. Press Check in for each, and "Ben: Polaris" appears under "Only you can show these". She shows Ann first. Open Polaris under Sights, pick Ann in the Guest field, and press "Mark as taught by me".
5. **See the suggested pair.** Noor's Tonight now has "Ann → Ben" under "Guests teaching guests". Ann's says "Show Ben", and Ben's says "Ask Ann".
6. **Confirm the lesson as Ben.** Press Confirm lesson, and then "Yes, I can find it". Open Polaris, under "You can find". Its drawing has three joined stars, and above them is "Your line: Noor → Ann → Ben".

At a real lodge, also set the time zone under Guests, since a guest counts as gone at 6 in the morning by that clock. There may be several guides, and any of them can invite or disable guests under Accounts. An admin is a guide who also gives out roles, and can demote or disable any other admin. Invite each guide by her own name, since the drawings show it.

## Limits that a guide should know
- Set the time zone in the daytime. Changing it during a night can upset two nights' limits.
- To mark a group, use the sight's own screen. On Tonight, marking the first pairs the rest with them, and another guest's button takes that place.
- Marking a guest who has left can't be undone, and the form doesn't ask first.
- A guest who has left can still confirm lessons. A false one counts against its teacher's limit, and nobody can undo it.
- Correct a name before its guest leaves or is disabled, since it's then fixed in any drawing. A guide who learned a sight as a guest can't change hers, and an admin has ways to change that of a guide who hasn't taught.
- A guest who is here can extend their own stay with no new check-in. By asking for another teacher again and again, they can see each teacher's spot and departure date.
- Equal teachers' turns can be uneven.
- Two guests with one name can look the same in a picker.
- Two sights can't be given names that differ only in capitals, invisible characters or spacing. Other look-alikes aren't caught, such as a straight and a curly apostrophe, or a Latin and a Cyrillic "a".
- On a phone, a notice covers the links at the bottom until it's dismissed.

## What's proved
`stet prove` checks these for every input. The proofs trust the store and the sign-in code, take tonight's date as given, and say nothing of a call that panics. They don't cover data that another release saved. A guest is *here* from their check-in until they leave, and "a guide" includes an admin.

**The suggestions are right** (src/matching.stet and src/plans.stet). Only guests who are here are paired. A suggested teacher knows the sight, is at most three lessons from the guide, is willing, hasn't been passed over, and isn't sent more lessons than their limit leaves. Wishes are served by departure and then by age, and a teacher with room is never overlooked for one who leaves later, for the queue or for the guide. If a guest is here, each of their wishes for a sight in season is in exactly one of the guide's three lists.

**Every change to the saved data keeps the rules in src/rules.stet.** Only the learner confirms or undoes a lesson from another guest, and only a guide marks or undoes a guide's lesson, checks a guest in, or changes the sights or the time zone. Every line leads back to a guide, and no lesson is rewritten. A learner who has left keeps their place and their name in the drawing. A guest can't change another's name, stay or wishes, and nobody else changes their limit. No change of time zone brings back a guest who was checked out. Inviting someone and withdrawing an invitation keep the rule on names by checking it on every call.

**The main actions work.** Marking, confirming, undoing, wishing and checking in succeed whenever they're allowed. Disabling a guest or making them a guide checks them out. Changing a name under Your account or Guests changes no stay, lesson, wish or pair. Whoever may see a drawing is sent every lesson in it, and the page's layout has a star for each learner.

**Some secrets are kept** (src/privacy.stet). Someone who has never been checked in is sent no pair and nothing of a drawing. A guest is sent only the pairs that they're in, and those give away nobody's spot but a partner's. A drawing gives away no other guest's spot, and no open wish.

## What's only tested
`stet test` runs the tests, which need Node 22.15 or later. Some use Chromium, and no other browser has been tried. Take anything that isn't named above as only tested. These matter most:
- Nothing is proved about what a screen shows, including a drawing's lines and labels, long names and right-to-left names. The night above is tested step by step.
- Working out tonight's date is only tested. So are giving a lesson that date, which limits go by, and holding each new departure date to 180 days.
- The choice among teachers who leave on the same day is only tested, and so is that confirming a lesson moves nobody else's pair. The test that the work grows in step with the number of guests goes by memory. It grows faster if hundreds of teachers leave on one day.
- Signing in, which routes are for guides or admins, and whose account may be checked in are only tested. So is that no count, order or refusal gives away a date, a limit, a wish or an email address.
- Which characters a name may have, and which make two sights' names the same, are only tested.
- The other changes, races, crashes and older data are only tested. Generated nights compare many of those changes with a plain model.

NOTES.md has the rules in full, and AGENTS.md says where things are in the code.

## Parts
The page uses Stet's look, data_table, zoomable, combobox, dialog, menus, toasts, tooltips, avatar and icons. The drawing is its own SVG and not extra/tree_view, which is an outline whose branches fold, where this should show everyone at once. widgets/tabs isn't used, since each screen has its own address.

## Putting it online
Stet's pages are experimental, and `stet doc KNOWN.pages` lists their known bugs.

For a hosting service, run `stet release --verify --target x86_64-linux-gnu` and then `stet deploy docker`, which adds a Dockerfile and out/backup. Ship everything in out/, and give it these settings. `stet doc DEPLOY BACKUPS` has the rest.
- HOST=0.0.0.0 serves other machines, and PORT is 8080 by default. HOSTS lists the names that people call it by, separated by commas, such as notes.example.com or a router's nas.lan or nas.fritz.box. The server refuses any other, apart from an address or a local name such as localhost.
- STET_BEHIND_PROXY=https says that a proxy in front of it handles TLS. With no proxy, as on a local network, set it to `none`. Passwords and cookies then travel unencrypted.
- DATA is the folder that it saves in, which has to be on a disk that lasts. After the first start, set DATA_THERE=1, so that it won't start empty if that disk is missing. Back it up with `out/backup --from FOLDER --to NEW_FOLDER`, and never with cp.
- ADMIN_EMAIL and ADMIN_PASSWORD add an admin. Use an address that's yours, since its mail can reset the password. If no admin can sign in, a new address adds another.
- SMTP is the mail relay's HOST:PORT, and SMTP_LOGIN is user:password@HOST if it needs a login. MAIL_FROM is the sender's address, and SITE_URL is where a mail's links lead.
