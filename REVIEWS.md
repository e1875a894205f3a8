# Reviews

## 2027-01-09, after "Same again"
Two bugs, both in people's names. I found none in the rulings, the ranges or "Same again".

### Bugs
Both were seen on the built server, in Chromium.

**1. A moderator can sign as a colleague, or as nobody, with a character that isn't drawn.**
- Input: Ann is on the team. Bo changes his name to `Ann` followed by U+FFFC (in JSON, `"Ann\ufffc"`). Cy changes hers to U+FFFC alone. `"Ann\ufff9"` and `"\ufffb"` do the same.
- Right answer: both are refused, as plain "Ann" is. NOTES.md says that nobody takes a colleague's name, that a name can't be invisible, and that nobody records a ruling or writes a note in someone else's name. This isn't the lookalike from another alphabet that README.md allows: the letters are Ann's own.
- What it did: it accepted both. The case book then gives "Ann" as the moderator of Bo's cases, past ones too, and his note reads "Ann added a note". Only the color of a note's avatar differs. Cy's cases have a blank moderator, and her note reads " added a note".

**2. A name can have direction marks that reorder it into a colleague's.**
- Input: Di is called "Mod 12". Ed changes his name to `"Mod \u200f2\u200f1"`, which is "Mod 21" with a right-to-left mark before each digit.
- Right answer: it's refused. NOTES.md says that a name can't have a character that forces the direction of text, and README.md said that no name is drawn backwards.
- What it did: it accepted it, and the case book gives "Mod 12" as the moderator of both Di's case and Ed's.

### Gaps for the owner to decide
Each is deliberate or already known, and I tried each.
- **An overturned ruling can still be given again through its copy.** Ann uses "Same again" on case 4 (Dangerous, One-week suspension), which makes case 5. Admin overturns case 4. "Same again" on case 5 then makes case 6, in range and standing, with no warning. After a raid, one wrong ruling takes twenty overturnings, and nothing lists its copies: case 4's "Related cases" has case 5, but not case 6. Should a copy keep a link to its original?
- **A copy of an exception spoils the range again.** After "Same again" on the ticket's exception (Dangerous, Warning), a Hurtful report gets "Earlier rulings disagree". The ticket asks for that, and the copy goes for review, but an administrator has to mark each copy.
- **Lookalike names pass.** Bo could become the all-Cyrillic "Аԁа", and also "Adrnin", beside "Admin". Moderators can't see the addresses that tell them apart.
- **One letter is a reason.** "x" was enough for a ban where a worse case got a warning. That ruling goes for review.
- **A hand-made call skips the stop for a colleague's newer case,** by saying that it knew of every case. It still needs a reason.

### What I tried, and found right
- "Same again": typing the next account, closing or leaving while one is on its way, a lost reply, no network, a second tab, and a draft that's put aside over a new case, a new edition or an overturning. Also a factor and a response that were added in the editor, a phone's width, and forged ratings, responses and editions.
- Double clicks in Chromium, 100 to 250 ms apart. None got past the stop for a new edition or a newer case.
- Going back, or a note arriving, while the question "Overturn?" is open. Two administrators renaming, adding, removing and reordering the guide's parts at once.
- A stranger's calls, a moderator making an administrator's, a moderator disabled with a draft open, an expired invitation, and restarts with ADMIN_EMAIL naming a demoted, disabled or invited person.
- One request sent four times at once, and again after a restart, made one case. Killing the server under eight callers lost none of the 373 cases that it had confirmed.
- Searches in Greek, Cyrillic, Turkish, Japanese and Korean, and for links and markup. Odd addresses, and random presses on four screens.
- 10,000 cases with the longest title, details and reason. A search took half a second, and the other lists 20 ms or less.
