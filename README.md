# Precedent Guide

A ruling book for a community's volunteer moderators. An administrator sets out the factors that make misconduct more serious, and a ladder of responses. A moderator rates a report, and sees the earlier cases that were no worse or no milder, the range of responses that they imply, and which unknown factors are worth finding out. A ruling above that range needs a written reason. One outside it goes to the administrator, who can uphold or overturn it.

SPEC.md is the brief, and NOTES.md has the rules and the open questions.

## Starting it
It's a web page and its server, written in Stet, and needs Node 22.15 or later.

    ADMIN_EMAIL=you@example.com ADMIN_PASSWORD=a-long-password stet run --watch

Open http://127.0.0.1:8081, sign in, and publish a guide, starting from the one that it suggests. Then invite moderators under People. With no mail settings, each invitation's link is printed in the terminal. The server starts without those two settings too, but nobody can sign in until it has been given an administrator. Administrators can demote or disable each other.

To check a change, run `stet prove --thorough` and `stet test --thorough --scripts`.

## What's proved
For every change that the server can make:
- No ruling is saved without a reason if it's harsher than one for a case that was at least as bad on every factor in use. That's by the rulings that stand at the moment of saving, with unknown factors as mildest.
- Only an administrator changes the guide, or upholds or overturns a ruling. Overturning is final.
- Each ruling and note is saved under the account that sent it. Neither is ever removed or changed, apart from a ruling's status. Nor is an edition of the guide.

For the function that works out the range:
- It starts at the harshest response to a case that was no worse, and ends at the mildest to one that was at least as bad. It cites such cases, and never one that's overturned.
- It calls a response harsher only when a case that was at least as bad really got less.
- A response in the range never gives a milder case more than a worse one. One that needs no reason while factors are unknown would need none whatever they turned out to be.

The compiler also checks that reports and notes are opened only by the rules, and by one function that takes a signed-in user.

## What's only tested
- Everything on the page, and the lists, counts and searches that the server sends it.
- That an acceptable ruling is saved, with the ratings that the moderator picked, by the latest edition, and goes for review if it's outside its range.
- What counts as a written reason, what makes a guide usable, and which of its parts are offered or in use. Every change is proved to pass these checks, but the checks themselves are only tested.
- That visitors and disabled accounts learn nothing, and that only administrators see email addresses.
- Several people acting at once, stale screens, lost replies, crashes and restarts.
- Size. Each comparison reads every ruling. With 20,000 cases, the slowest query took 55 ms. test/large_book.mjs tries 2,000, or the number that it's given.

## Finding your way
- share/guide.stet compares two cases, and src/precedent.stet works out the range.
- src/state.stet has the saved data and names its rules, which are in src/rules.stet. src/access.stet says who may do what. The other files in src/ export what the page calls.
- site/src/ is the page. src/screens/ has the tests that open it.

The page uses Stet's look, data table, sortable lists, dialogs, menus, toasts and tooltips. The comparison under an earlier case is a plain table and not extra/data_table, since it has a few rows in a fixed order, with nothing to sort, filter or select.

## Putting it online
For a hosting service, run `stet release --verify --target x86_64-linux-gnu` and then `stet deploy docker`, which adds a Dockerfile and out/backup. Ship everything in out/, and give it these settings. `stet doc DEPLOY BACKUPS` has the rest.
- HOST=0.0.0.0 serves other machines, and PORT is 8080 by default. HOSTS lists the names that people call it by, separated by commas, such as notes.example.com or a router's nas.lan or nas.fritz.box. The server refuses any other, apart from an address or a local name such as localhost.
- STET_BEHIND_PROXY=https says that a proxy in front of it handles TLS. With no proxy, as on a local network, set it to `none`. Passwords and cookies then travel unencrypted.
- DATA is the folder that it saves in, which has to be on a disk that lasts. After the first start, set DATA_THERE=1, so that it won't start empty if that disk is missing. Back it up with `out/backup --from FOLDER --to NEW_FOLDER`, and never with cp.
- ADMIN_EMAIL and ADMIN_PASSWORD add an administrator. Use an address that's yours, since its mail can reset the password. If no administrator can sign in, a new address adds another.
- SMTP is the mail relay's HOST:PORT, and SMTP_LOGIN is user:password@HOST if it needs a login. MAIL_FROM is the sender's address, and SITE_URL is where a mail's links lead.
