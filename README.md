# Precedent Guide

This is a ruling book for a community's volunteer moderators. It helps them to treat like cases alike, whoever is on duty.

An administrator writes a *guide*, which has the factors that make misconduct more serious, and a ladder of responses from a warning to a ban. A moderator rates a report on those factors. The app then finds the earlier cases that were no worse or no milder, and shows the *range* of responses that would be consistent with them.

**Its main promise, which is proved, is that nobody is treated more harshly than in a case that was at least as bad and still stands, unless the moderator writes down why.** [What's proved](#whats-proved) has the exact words.

## Starting it
It's a web page and its server, written in Stet, and needs Node 22.15 or later. Run this in the project's folder:

    ADMIN_EMAIL=you@example.com ADMIN_PASSWORD=a-long-password stet run --watch

Then open http://127.0.0.1:8081, and sign in with that address and password. The server starts without those two settings too, but nobody can sign in until it has been given an administrator.

## Making a ruling
This example starts from an empty book. It rates only Harm, and the factors that are left unknown count as mildest.

1. Press "Set up the guide", and then "Publish", to take the guide that it suggests.
2. Under "New ruling", type `Spoilers` as what was reported. Choose "Nuisance" for Harm and "Warning" as the response, and press "Record the ruling". That's case 1.
3. Record `Threats` in the same way, with "Frightening" and "One-day mute". That's case 2.
4. Begin a third ruling, `Insults`, and choose "Hurtful". It lies between the other two, so its range is **Warning to One-day mute**.
5. Choose "Ban", and press "Record the ruling". It's refused, with a message that begins: Case 2 was at least as bad, and got “One-day mute”.
6. Type `They were evading a ban.` as the reason, and press the button again. It's saved as case 3, and marked "Harsher" and "In review".
7. Under "New ruling", choose "Hurtful" again. Case 3 guides while it waits for review, so the form now says **Earlier rulings disagree**.
8. Under "Review", open "Insults". Type `It was a different member.` as your reason, and press "Overturn" and then "Overturn it".
9. Go back to "New ruling". An overturned case no longer guides, so the range is **Warning to One-day mute** again.

src/screens/walkthrough.tests takes those same steps.

## What else it does
- **The form says what's worth finding out.** Those are the unknown factors that could move the range.
- **An administrator reviews rulings.** One that's outside its range goes to her, and she upholds or overturns it. An overturned report can be ruled on again.
- **She can mark a ruling as an exception,** if it's right for reasons that the guide doesn't capture. It then sets no range. "Rulings that disagree", under Review, helps her to find those.
- **"Same again" helps in a raid.** On a case's screen, it gives that case's ratings and response to one new report after another.
- **She invites the team under People.** With no mail settings, each invitation's link is printed in the terminal. Administrators can demote or disable each other.

## What's proved
The compiler proves what's in this section for every input. The next section has what is only tried on examples.

### The main promise
No ruling is saved without a reason if it's harsher than one for a case that was at least as bad on every factor in use. It's compared with every ruling that isn't overturned at the moment of saving, so that includes exceptions, and whatever colleagues saved after the moderator opened her screen. Unknown factors count as mildest.

This is proved for every change that the server can make, and checked again as each one is saved. The check that a reason has a letter or a digit in it is only tested.

### Every change to the book
These are proved for every change that the server can make, and checked again as each one is saved.
- A new ruling is by the latest edition, uses only what that offers, and is saved with its true range and fit, which no exception has a part in. It starts out waiting for review just if it's outside that range or replaces an overturned ruling.
- Only an administrator upholds or overturns a ruling, and overturning is final. "Rule on it again" replaces an overturned case at most once.
- Only an administrator makes or unmakes an exception, and her explanation is saved among the case's remarks. No ruling begins as one. Marking a ruling that's waiting for review upholds it. Apart from that, marking and unmarking leave its status alone. An exception ends only when it's unmarked or overturned.
- A ruling's status changes only along with a remark, and each remark says what really happened. Overturning and asking for a review each have a written reason.
- Only an administrator changes the guide. A new edition has a factor to rate, two levels for each factor and two responses to choose from, repeats no name in a list and no id, and keeps all that rulings have used.
- Each ruling, remark and edition is saved under the account that sent it, with the time of saving. None is ever removed or changed, apart from a ruling's status and its mark as an exception.
- Only an administrator adds a name to the team, removes one, or changes someone else's. Every new name is put through the checks that it has a letter or a digit, doesn't set the direction of text, isn't a colleague's, and doesn't mix Latin, Greek and Cyrillic letters. The checks themselves are only tested, and lookalikes pass them: see "Limits".
- Whoever adds someone else to the team is saved as their inviter, and nobody is saved as an inviter by another's change.

### The calls that the page makes
- A ruling is accepted just if all of these hold:
  - It's by the edition in force, and uses only what that offers: one response, and at most one level for each factor.
  - If it replaces a case, that case is overturned and hasn't been replaced yet.
  - If a case that was at least as bad got less, it has a reason, and the page says that its moderator knew of such a case. Knowing of an exception is enough only if all such cases are exceptions.
- An accepted ruling is saved as it was sent, as a new case. It goes for review if it contradicts a ruling that's neither overturned nor an exception, and otherwise only if it's a replacement.
- A case that's recorded by "Same again" has the old case's response, and its ratings for just the factors in use. Those are what the server offers the page. It has just the title, details and reason that were sent, and is by the edition that the page named. The old case stays as it was.
- "Same again" is refused if the old case is overturned, its response is retired, or the page sends other ratings or another response. Otherwise it's accepted just when the same ruling would be from the form, so it can need a reason.
- A note, a request for a review, an upholding, an overturning, and making or unmaking an exception are each accepted just when the state of the case and the sender's role allow it, and their words are saved. A decision also needs the administrator's screen to have had the case's latest count of remarks.
- A guide is saved as it was sent. It's accepted if it's usable, keeps what rulings have used, and was edited from the one in force.
- The range that a moderator is sent for her ratings is worked out as below, from the guide in force and every saved ruling. So is the exception that can call for a reason.
- The call to join without an invitation is always refused.

### The range, and the need for a reason
- The range starts at the harshest response to a case that was no worse, and ends at the mildest to one that was at least as bad. It leaves out exceptions and overturned rulings, and cites the cases that set its ends.
- Of the exceptions that were at least as bad, the one that's picked got the mildest response, and is the newest on a tie.
- A response needs a reason only when a case that was at least as bad really got less.
- A response in the range never gives a milder case more than a worse one, leaving aside exceptions and overturned rulings.
- A response that needs no reason while some of the new report's factors are unknown would need none whatever those turned out to be.

The compiler also checks that reports and notes are opened only by the rules, and by one function that takes a signed-in user. It checks that no change skips the rules' proofs, and that only the files for accounts and routes look up an account, which has its email address.

### Where the proofs stop
- They take the word of Stet's libraries for the store, and for who sent a call and in what role.
- They're about changes. Rows that an earlier release saved aren't checked again.
- They say nothing of a call that panics, which saves nothing. So "accepted" means that it isn't refused, and that it doesn't crash is only tested.
- They rest on four checks of text that are only tested: what counts as written, which names can be read, which count as the same, and which mix alphabets. src/person_names.tests and share/guide.tests try those for names with every character.

## What's only tested
- Everything on the page is only tested, including that a half-written ruling leaves the device at a sign-out.
- Tests check that a refusal is in sight and its words are true, that the longest names fit a phone, and that typed text doesn't reorder what's around it. They see where things are drawn only in Chromium, and with no keyboard on the screen.
- Tests check that "Same again" shows what it will record. That includes the list of factors and levels that the server sends it, drawing the ratings and the response, sending them back, and naming the edition that she opened it by or was stopped for.
- It's only tested which case a moderator last knew of, and what she is told when a newer one stops her. The page notes it as she begins and at each stop, and the server takes its word.
- A saved case as the server sends it is only tested. So are the ranges under "Worth finding out", the exceptions that the form lists, the rulings that disagree, and all other lists, counts and searches. src/model.tests compares most of them with a plain model.
- Inviting, withdrawing, roles, disabling and passwords are only tested, and so is that no other call lets a stranger in. src/invitations.tests compares an invitation's passing to whoever sent it last, and its ending when she is disabled or demoted, with a plain model.
- Tests check that visitors and disabled accounts learn nothing, that only administrators see email addresses, and that reports stay out of the log.
- Tests have several people act at once, mostly in src/races.tests. They also lose replies, and crash and restart the server.
- Speed is only measured. Each comparison reads every ruling. With 20,000 cases and six factors, the slowest query took 60 ms. test/large_book.mjs tries 2,000, or the number that it's given. test/many_disagreements.mjs has 5,000 by the suggested guide, and slow/many_disagreements.sh has 10,000, whose list of disagreements took 13 to 25 ms. That list compares every two kinds of ruling, so it's slower with a guide that has many more factors. slow/long_case.sh puts 40,000 notes on one case.
- slow/upgrade.sh checks that cases from before there were exceptions still open, and that names which are now refused still work.

## Limits
- A name can still look like a colleague's. "Adrnin" passes beside "Admin", and so does an all-Cyrillic "Аԁа" beside "Ada", one that borrows from another script, or one that right-to-left writing draws in the same order, as "12 עדי" beside "עדי 12". A name that was saved under an earlier rule stays, even if it's blank or a colleague's. Only the addresses under People tell them apart.
- An administrator can't change the name of someone who has joined. It stays on his cases and notes even once he's disabled.
- Overturning applies to one case. Its copies by "Same again" still stand, guide, and can be given again, and nothing lists them. Its report can also be typed in afresh, as a new case like any other.
- A copy of an exception isn't one, so it sets ranges until an administrator marks it too.
- One letter is enough for a reason.
- A hand-made call can skip the stop for a colleague's newer case, though not the need for a reason, or the review of a ruling that's harsher than its range.
- A decision whose button came with a colleague's writing, as "Uphold" does with a request for review, is stopped only by later writing.
- The case book's search takes each word as it's typed. "7" finds case 7, but "case 7" and "#7" don't, and quotes and commas count as part of a word.
- Disabling an invited person ends her link for good. After "Enable" she's listed as invited, but has to be invited again.

## Finding your way
SPEC.md is the brief, NOTES.md has the rules, and AGENTS.md has advice for programmers. To check a change, run `stet prove --thorough` and then `stet test --thorough --scripts`. Those don't run the scripts in slow/.

- share/guide.stet compares two cases, src/precedent.stet works out the range, and src/disagreements.stet finds the rulings that disagree.
- src/rulings.stet saves every ruling, including those from "Same again", which is src/repeats.stet. share/stops.stet has the refusals that the page acts on, and site/src/beginning.stet keeps what a moderator knew when she began.
- src/state.stet has the saved data and names its rules, which are in src/rules.stet. src/access.stet says who may do what. src/routes.stet lists the files that export what the page calls.
- share/writing.stet has the kinds of text that people type, and src/person_names.stet has the checks of their names. share/direction.stet keeps typed text from reordering the words around it.
- site/src/ is the page. src/screens/ has the tests that open it, and src/helpers/ has what the tests share.

The page uses Stet's look, data table, sortable lists, dialogs, menus, toasts and tooltips. The comparison under an earlier case is a plain table and not extra/data_table, since it has a few rows in a fixed order, with nothing to sort, filter or select. The rulings that disagree are a plain list too, as the review queue is: they have one order and grow by 25 at a time, where extra/data_table turns pages or scrolls through all of its rows. "Same again" is a card and not a dialog, which would shut her out of the case and its notes, and closes at a stray tap. It gives the new case's number in place and not in a toast, which has no link and goes away.

## Putting it online
For a hosting service, run `stet release --verify --target x86_64-linux-gnu` and then `stet deploy docker`, which adds a Dockerfile and out/backup. Ship everything in out/, and give it these settings. `stet doc DEPLOY BACKUPS` has the rest.
- HOST=0.0.0.0 serves other machines, and PORT is 8080 by default. HOSTS lists the names that people call it by, separated by commas, such as notes.example.com or a router's nas.lan or nas.fritz.box. The server refuses any other, apart from an address or a local name such as localhost.
- STET_BEHIND_PROXY=https says that a proxy in front of it handles TLS. With no proxy, as on a local network, set it to `none`. Passwords and cookies then travel unencrypted.
- DATA is the folder that it saves in, which has to be on a disk that lasts. After the first start, set DATA_THERE=1, so that it won't start empty if that disk is missing. Back it up with `out/backup --from FOLDER --to NEW_FOLDER`, and never with cp.
- ADMIN_EMAIL and ADMIN_PASSWORD add an administrator. Use an address that's yours, since its mail can reset the password. If no administrator can sign in, a new address adds another.
- SMTP is the mail relay's HOST:PORT, and SMTP_LOGIN is user:password@HOST if it needs a login. MAIL_FROM is the sender's address, and SITE_URL is where a mail's links lead.
