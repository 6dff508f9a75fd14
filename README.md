# Pass the Sky Along

A desert lodge's guide can't stand beside everyone, so guests teach each other to find things in the night sky. The guide lists the sights, and marks the guests she has taught. Guests say when they leave and what they'd like to learn. The app suggests a teacher for each wish, using those who leave soonest first, and draws the line of people through whom each sight has been passed down. Its red light keeps a phone from spoiling anyone's night vision.

    ADMIN_EMAIL=you@example.com ADMIN_PASSWORD=choose-one stet run --watch    # http://127.0.0.1:8081
    stet test
    stet prove

Sign in as that admin. Under Guests, set the lodge's time zone, and invite the guide by her own name, since the drawings show it. Guests create their own accounts, and `stet run` prints the mail that it would send. An admin can demote or disable any other admin. The tests and `--watch` need Node 22.15 or later.

NOTES.md has the rules, and the questions that the brief leaves open. In the code, start with src/matching.stet, which suggests teachers, src/rules.stet, which every change has to pass, and src/access.stet, which says who sees what. The page starts in site/src/app.stet.

## What's proved
For every mutation, including any that's added later:
- Only the learner confirms or undoes a lesson from another guest. Only a guide marks or undoes a guide's lesson, and she marks only in her own name.
- A lesson from a guest is one step further from the guide than that guest's own.
- No lesson is rewritten, and none is removed once it has been passed on or its learner has left.
- Only a guide changes the sights or the time zone, and a guest can't change another's stay or wishes.
- Nobody has a wish for a sight that they've learned.

For the matcher, given the night's date:
- No suggested teacher has left, or is more than three lessons from the guide.
- Asked about a wish, it names a teacher whenever a guest could teach it, and nobody who could leaves sooner. That leaves out guests who have turned teaching off, or whom the learner has passed over.

## What's only tested
- Working out the night's date from the clock and the time zone.
- That every wish reaches the matcher, how it breaks ties, and that the calls which should succeed do.
- Who sees a departure date, a wish or where to find a guest. For the last, it's proved that only one function can read it, but what that function is told about the caller is only tested.
- Everything on the page, including the drawing.

## Parts
The page uses Stet's look, data_table, zoomable, combobox, dialog, menus, toasts, tooltips, avatar and icons. The drawing is its own SVG and not extra/tree_view, which is an outline whose branches fold, where this should show everyone at once. widgets/tabs isn't used, since each screen has its own address.

## Putting it online
Stet's pages are experimental, and `stet doc KNOWN.pages` lists their known bugs.

For a hosting service, run `stet release --verify --target x86_64-linux-gnu` and then `stet deploy docker`, which adds a Dockerfile and out/backup. Ship everything in out/, and give it these settings. `stet doc DEPLOY BACKUPS` has the rest.
- HOST=0.0.0.0 serves other machines, and PORT is 8080 by default. HOSTS lists the names that people call it by, separated by commas, such as notes.example.com or a router's nas.lan or nas.fritz.box. The server refuses any other, apart from an address or a local name such as localhost.
- STET_BEHIND_PROXY=https says that a proxy in front of it handles TLS. With no proxy, as on a local network, set it to `none`. Passwords and cookies then travel unencrypted.
- DATA is the folder that it saves in, which has to be on a disk that lasts. After the first start, set DATA_THERE=1, so that it won't start empty if that disk is missing. Back it up with `out/backup --from FOLDER --to NEW_FOLDER`, and never with cp.
- ADMIN_EMAIL and ADMIN_PASSWORD add an admin. Use an address that's yours, since its mail can reset the password. If no admin can sign in, a new address adds another.
- SMTP is the mail relay's HOST:PORT, and SMTP_LOGIN is user:password@HOST if it needs a login. MAIL_FROM is the sender's address, and SITE_URL is where a mail's links lead.
