# Reviews

The five bugs below have since been fixed. The gaps stay, and README.md gives them under "Limits".

## 2027-01-09, after "Same again"
Two bugs, both in people's names. I found none in the rulings, the ranges or "Same again".

### Bugs
Both were seen on the built server, in Chromium.

**1. A moderator can sign as a colleague, or as nobody, with a character that isn't drawn.**
- Input: Ann is on the team. Bo changes his name to `Ann` followed by U+FFFC (in JSON, `"Ann\ufffc"`). Cy changes hers to U+FFFC alone. `"Ann\ufff9"` and `"\ufffb"` do the same.
- Right answer: both are refused, as plain "Ann" is. NOTES.md says that nobody takes a colleague's name, that a name can't be invisible, and that nobody records a ruling or writes a note in someone else's name. This isn't the lookalike from another alphabet that README.md allows: the letters are Ann's own.
- What it did: it accepted both. The case book then gives "Ann" as the moderator of Bo's cases, past ones too, and his note reads "Ann added a note". Only the color of a note's avatar differs. Cy's cases have a blank moderator, and her note reads " added a note".

**2. A name can have direction marks that reorder it into a colleague's.**
- Input: Di is called "Mod 12". Ed changes his name to `"Mod \u200f2\u200f1"`, which is "Mod 21" with a right-to-left mark before each digit.
- Right answer: it's refused. NOTES.md says that a name can't have a character that forces the direction of text, and README.md said that no name is drawn backwards.
- What it did: it accepted it, and the case book gives "Mod 12" as the moderator of both Di's case and Ed's.

### Gaps for the owner to decide
Each is deliberate or already known, and I tried each.
- **An overturned ruling can still be given again through its copy.** Ann uses "Same again" on case 4 (Dangerous, One-week suspension), which makes case 5. Admin overturns case 4. "Same again" on case 5 then makes case 6, in range and standing, with no warning. After a raid, one wrong ruling takes twenty overturnings, and nothing lists its copies: case 4's "Related cases" has case 5, but not case 6. Should a copy keep a link to its original?
- **A copy of an exception spoils the range again.** After "Same again" on the ticket's exception (Dangerous, Warning), a Hurtful report gets "Earlier rulings disagree". The ticket asks for that, and the copy goes for review, but an administrator has to mark each copy.
- **Lookalike names pass.** Bo could become the all-Cyrillic "Аԁа", and also "Adrnin", beside "Admin". Moderators can't see the addresses that tell them apart.
- **One letter is a reason.** "x" was enough for a ban where a worse case got a warning. That ruling goes for review.
- **A hand-made call skips the stop for a colleague's newer case,** by saying that it knew of every case. It still needs a reason.

### What I tried, and found right
- "Same again": typing the next account, closing or leaving while one is on its way, a lost reply, no network, a second tab, and a draft that's put aside over a new case, a new edition or an overturning. Also a factor and a response that were added in the editor, a phone's width, and forged ratings, responses and editions.
- Double clicks in Chromium, 100 to 250 ms apart. None got past the stop for a new edition or a newer case.
- Going back, or a note arriving, while the question "Overturn?" is open. Two administrators renaming, adding, removing and reordering the guide's parts at once.
- A stranger's calls, a moderator making an administrator's, a moderator disabled with a draft open, an expired invitation, and restarts with ADMIN_EMAIL naming a demoted, disabled or invited person.
- One request sent four times at once, and again after a restart, made one case. Killing the server under eight callers lost none of the 373 cases that it had confirmed.
- Searches in Greek, Cyrillic, Turkish, Japanese and Korean, and for links and markup. Odd addresses, and random presses on four screens.
- 10,000 cases with the longest title, details and reason. A search took half a second, and the other lists 20 ms or less.

## 2027-01-09, a second look
Three bugs, all in what the page shows. I found no wrong range, lost data or leak. The two bugs above are still open.

### Bugs
All were seen on the built server, in Chromium. A phone is its mobile view, at 390 by 844.

**1. On a phone, the stop for a new edition can't be seen, so a ruling is recorded unchecked.**
- Input: the ticket's four cases. Under "New ruling", Ann types a title and chooses Hurtful and Post removed. Admin publishes a change to the guide. Ann presses "Record the ruling".
- Right answer: she sees "The guide has changed since you began this". NOTES.md says that she's stopped so that she can check her ruling against the new edition.
- What it did: the page jumped down past "Earlier cases", and left the message behind the navigation bar, with none of its words showing. The button seems to have failed, and a second press saved case 5. It shows only if she scrolls further down. With 14 cases it was the same at 390 by 664 and 412 by 780, and the button was off the screen too.
- The bar also hid "The server can't be reached" on that form, and the editor's "Two responses are called “Ban”" when "Publish" was just above the bar.
- On a desk, the top bar can do the same. At 1280 by 900, scrolled down by about 300 pixels, "Record the ruling" with no title seems to do nothing, since the field and its message are behind that bar.

**2. A title can make "Same again" show the wrong case number.**
- Input: with 11 cases in the book, use "Same again" with the title `"Spam from \u202egnp.nimda"`. A moderator gets such a title by pasting a raider's name that has a right-to-left override in it.
- Right answer: the confirmation ends with "as case 12". The ticket says that she's told the new case's number.
- What it did: it drew the rest of the sentence backwards, so the link read "21 esac". The case was saved rightly, and the link leads to it.

**3. Long names that are allowed make parts of a screen unreadable on a phone.**
- Input: rename a response to "One-week suspension from all voice channels" (43 of the 60 characters allowed), give it twice with the same ratings, and open the first case.
- Right answer: "Related cases" gives the second case's title, number and moderator, as it does with a short name.
- What it did: the title was drawn one letter to a line, in a column 5 pixels wide. The number and the moderator were cut off.
- At 375 pixels, factors called "Persönlichkeitsrechtsverletzung" and "Wiederholungswahrscheinlichkeit" were drawn over each other on a case's screen, and widened the form's comparison to 456. A request from "María de los Ángeles Fernández-Villaverde" widens Review to 423.

### Gaps for the owner to decide
- **A decision whose button has only just appeared isn't stopped.** Admin has a standing case open. Ann adds a note, and then asks for a review. "Uphold" goes through at the first press, though "Overturn" is stopped once after such a request. "Make it a precedent again" goes through too, just after a colleague's mark. NOTES.md says that any decision is stopped if someone has written since she read the case. Does seeing the new button count as reading it?
- **The book doesn't find a case as the app names it.** "7" finds case 7, but "case 7" and "#7" find nothing. Nor do `"Spam by"` in quotes or `spam,` find "Spam by O’Brien".
- **Nobody can mend a moderator's name but its owner.** People offers only roles and disabling. So an abusive name, or one from the first review's bugs, stays on all of his cases and notes once he's disabled.
- **Disabling an invited person ends her link for good.** After "Enable" she's listed as invited, but the link says that it has been used or has expired.

### What I tried, and found right
- Signing out with a second tab open, with no network, and then going back. No draft or note stayed on the device. Changing a password with a draft open, and the same person or another signing in after a session has ended.
- Two administrators setting up the first guide at once, and demoting each other at once, 200 times. One who is demoted with People open. An invitation whose name is refused sends no mail.
- "Rule on it again" through reloads, while a factor is retired and brought back. Dragging and double clicks in the editor.
- Ten tabs at once, and an open page through a 40-second outage. Notes of the greatest length, with line breaks or emoji. Odd numbers, pages, sorts and filters in the address.
- A journal that's cut short or has one bit changed, a second server on the same folder, and a missing folder with DATA_THERE=1 each stop it with a clear message. A folder behind a link works.
- The list of disagreements with many factors, which README.md calls slower. With 12 factors of five levels, it took 0.4 seconds for 10,000 cases and 1.4 for 20,000.
