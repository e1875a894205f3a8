# Notes

There are no open questions about the spec.

## Rules that always hold
### Who may do what
- A visitor sees nothing of the guide, the cases or the team. Nobody joins without an administrator's invitation, or by one whose sender has since been disabled or demoted.
- A moderator reads the guide and every case, records rulings, adds notes, and asks for reviews.
- An administrator does all that too. Only an administrator changes the guide, upholds or overturns a ruling, makes or unmakes an exception, sees email addresses, and invites or disables people.
- Nobody records a ruling or writes a note in someone else's name. No new name is blank, or differs from a colleague's only by something that can't be seen.

### Rulings
- Nobody is treated more harshly than in a case that was at least as bad on every factor, exception or not, unless the moderator writes down why. That comparison is with every ruling that isn't overturned at the moment of saving, including those that colleagues saved after the screen was opened.
- An unknown factor counts as its mildest level, in the report and in the earlier case, at both ends of the range. So a factor that is added later counts as mildest in every case before it, and a ban with every factor unknown starts every later range at a ban, until it's overturned or marked as an exception.
- A ruling uses only the factors, levels and responses that the guide offers when it is saved, and is saved with its true range by that edition.
- A ruling that's outside its range, or that replaces an overturned one, always goes for review, whoever records it.
- While a ruling is an exception, it never sets a range, and never sends another ruling for review.
- An overturned ruling never guides a later case, and is never given again by "Same again". It stays overturned, since later rulings were made without it.
- A ruling, its report and its notes are never rewritten or deleted, even if they have a member's personal details in them, and the form warns of that. Only its status changes, and whether it's an exception.
- Neither of those changes without a remark that says who changed it, and no remark tells of a change that didn't happen. An exception's explanation stays on record.
- A case that's recorded by "Same again" has just the ratings and the response that its moderator was shown, and the old case stays as it was.

### The stop for a newer case
No ruling is saved as harsher, or as needing a reason, only because of cases that were saved after it was begun, unless its moderator has been stopped and told. She's stopped once, even if she has written a reason.
- On the form, a ruling is begun by its first edit, and after "Start over" by the next. Under "Same again" it's begun when she opens that, and each further one when the last is recorded. A draft that doesn't say when it was begun counts as begun before every case.
- The stop names the mildest of the cases that make it harsher, or if none does, of the exceptions that call for a reason. Being refused for a missing reason counts as the stop for the case that it names.
- She then knows of that case and every earlier one. If it's an exception, she knows only of it and the earlier exceptions. A case that she knew of doesn't stop her by being marked or made a precedent while she writes.
- She's stopped again only if no case that she knows of accounts for her ruling, as when she has changed her response. An exception accounts for needing a reason, but not for being harsher.

### The guide
- A published guide has a factor to rate, two levels for each factor, and two responses to choose from.
- Nothing that a ruling has used is ever removed from the guide.
- Each change to the guide is a new edition, and earlier editions never change.

### What people see
- Whoever is stopped or refused can see why without scrolling, and what she's told is true. On every form, the whole refusal comes into sight, clear of the bars, by the field at fault or the button that was pressed.
- What someone has typed never reorders the words or numbers around it, on any screen or in any message. It's saved as it was typed.

## Other rules that a user would notice
### Making a ruling
- If a range's start is above its end, the form says that earlier rulings disagree. Anything above the end still needs a reason.
- An unknown factor is called worth finding out if it alone would move the range. Two that would only move it together aren't mentioned. If earlier rulings would then disagree, the two responses are named.
- A ruling that is milder than precedent needs no reason, and its moderator is warned that it will go for review.
- A missing reason gets one message at a time, which says whether the ruling will go for review. It suggests a milder response, unless the one that it names and all below it are retired. Under "Same again" it sends her to "New ruling" for that.
- A reason, a title and a name in the guide each have to have a letter or a digit in them, in any script. A title or a name that has only other characters is told so, and one that's empty or too long is told its limit.
- If the guide changes after a ruling was begun, even one that has been put aside or is under "Same again", it is stopped once, so that its moderator can check it against the new edition.
- A half-written ruling stays on the moderator's device until she records it, clears it or signs out. It doesn't outlast her session, since it may name a member and the device may be shared. A session ends 30 days after its sign-in, and opening or reloading the page after that erases the draft.
- Enter in a field doesn't record a ruling or publish the guide. Only their buttons do.

### Same again
- Anyone on the team can use it. She gives a title and any details, with the form's limits, and the case is in her own name. She stays on the screen, is told the new case's number with a link, and finds the fields empty.
- It shows the ratings and the response by today's guide. An unknown factor stays unknown, a retired one is left out, and one that has been added is unknown. The new case has its own range, fit and status, and replaces nothing.
- It warns of a milder ruling as the form does. It asks for a reason just when the new case needs one, afresh each time, and keeps that field while there's something in it.
- It isn't offered on a case that's overturned, or whose response is retired. If either happens while it's open, she's told, and the button to record goes.
- A refusal keeps what she has typed, and "Close" clears it. It's a half-written ruling of its own, apart from the one under "New ruling". If she comes back to it after a new case or edition, it waits behind "Continue here".

### Review
- A ruling also waits for review if a moderator asks about it, even once it has been upheld. Unless it's an exception, a ruling guides while it waits. So a warning for the worst case makes anything more need a reason.
- An administrator may review her own ruling, and may overturn one that has been upheld. Her decision is stopped once if someone has written on the case since she read it.
- A case shows its latest 50 notes and decisions, and earlier ones 50 more at a time.
- After "Rule on it again", the two cases link to each other. The form says that it will go for review, and the queue says which case it rules on again. An overturned report that's typed in afresh has no such link, and doesn't go for review on that account.
- Two rulings disagree if one was no worse and got more, by today's guide, and neither is overturned or an exception. A case lists those that disagree with it under "Related cases".
- The whole team can list the rulings that disagree with any, from Review or from the form's "Earlier rulings disagree". The one that disagrees with most is first, and the newest on a tie. It shows 25, and 25 more at a time, and keeps up with colleagues' changes. With 10,000 cases by the suggested guide, it opens within a second.

### Exceptions
- Any ruling that isn't overturned can be marked as an exception, and made a precedent again. Each is a decision, and appears among the case's notes. An exception can be asked about, upheld and overturned.
- An exception's screen shows its latest explanation, however many notes follow. The case book and the review queue mark exceptions, and the book filters by them.
- An exception isn't counted on the ladder. The form lists comparable ones apart, with their explanations, beginning with the mildest response among those that were at least as bad. If only exceptions are comparable, the form and the saved case say so.
- The ladder shows which responses need a reason because of an exception. If only exceptions call for it, the form and the saved case name one of them.

### The guide
- A factor or a response can be retired, and brought back. A retired factor isn't rated or compared. A retired response can't be chosen, but the cases that got it still guide.
- If levels or responses are reordered or renamed, all cases are compared in today's order, and the range says what they got in today's words. Each case still shows the words and the range that its moderator saw.
- Two factors, two responses, or two levels of one factor can't have the same name. Case, spacing, typeface and invisible characters don't tell these apart, but punctuation and symbols do.
- If a ruling uses something that an administrator has removed but not yet published, her edit is stopped once, and that part is put back in it.
- If two administrators change the same part of the guide, the second is asked whose wording to keep, under "Publish".

### People
- People can change their own name. At a renaming or an invitation, its letter or digit has to show, and may be in any script. A name with right-to-left writing can't have an undrawn character that sets the direction there, such as U+FFFC, though it can have joiners.
- A name is a colleague's if its letters, with their accents, and its digits are the same as hers. Case, typeface, spaces, punctuation, symbols and invisible characters don't tell names apart. Ⓐ and ² are a letter and a digit in another typeface, ™ is a symbol, and a dot that's added above an i isn't an accent.
- A letter counts as Latin, Greek or Cyrillic in any typeface. Other scripts, digits and signs such as № mix freely with any one of those three in a person's name.
- An administrator who is added by ADMIN_EMAIL is called "Admin", or "Admin 2" and so on if that's taken.
- Withdrawing an invitation ends its link, and frees its name and its address. One that has been accepted can't be withdrawn.
- An invitation belongs to whoever sent it last. Disabling or demoting her withdraws it, and People says whose were withdrawn, until that's dismissed. Enabling or promoting her brings none back. Someone who is invited as an administrator doesn't count as one until she has accepted.
- An invitation from before senders were saved ends the next time that any administrator is disabled or demoted. So one whose sender had already been removed works until then, or until it expires within a week, unless it's withdrawn under People.
- An account has no quota. A moderator with a script can fill the server with cases and notes, or keep it computing for 30 seconds with each huge search. The remedy is to disable her.

### On a phone
- Every screen fits, with the longest names. A word that's too long for its place is broken, and no name is cut off, except in a field.
- The range, the ladder and the reason come straight after the ratings, and the earlier cases come last. The comparison with an earlier case has each factor's name above its two levels.
