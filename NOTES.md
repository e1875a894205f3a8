# Notes

## Open questions about the spec
- Should two names be the same if right-to-left writing draws them alike? "12 עדי" is drawn just as "עדי 12" is, though its letters and digits come in another order, and nothing in it is hidden. For now it passes, as other lookalikes do. Ignoring where a number stands in such a name would refuse it.

## Rules that always hold
### Who may do what
- A visitor sees nothing of the guide, the cases or the team. Nobody joins without an administrator's invitation.
- Nobody joins by an invitation whose sender has since been disabled or demoted.
- A moderator reads the guide and every case, records rulings, adds notes, and asks for reviews.
- An administrator does all that too. Only an administrator changes the guide, upholds or overturns a ruling, sees email addresses, and invites or disables people.
- Only an administrator makes or unmakes an exception, and her explanation stays on record.
- Nobody records a ruling or writes a note in someone else's name.

### Rulings
- Nobody is treated more harshly than in a case that was at least as bad on every factor, exception or not, unless the moderator writes down why. Only overturning that case lifts this.
- That comparison is with every ruling that stands at the moment of saving, including those that colleagues saved after the screen was opened.
- No ruling is saved as harsher only because of cases that arrived after it was begun, unless its moderator has been stopped and told. Nor is one that needs a reason only because of such cases.
- While a ruling is an exception, it never sets a range, and never sends another ruling for review.
- An unknown factor counts as its mildest level.
- An overturned ruling never guides a later case, and stays overturned.
- A ruling, its report and its notes are never rewritten or deleted. Only its status changes, and whether it's an exception.
- A ruling uses only the factors, levels and responses that the guide offers when it is saved.
- A ruling is saved with its true range, by the latest edition. One outside that range always goes for review.
- A ruling that replaces an overturned one always goes before an administrator, whoever records it.
- A ruling never changes its status, or becomes or stops being an exception, without a remark that says who changed it, and no remark tells of a change that didn't happen.
- A case that's recorded by "Same again" has just the ratings and the response that its moderator was shown, and the old case stays as it was.
- An overturned ruling is never given again by "Same again".

### The guide
- A published guide has a factor to rate, two levels for each factor, and two responses to choose from.
- Nothing that a ruling has used is ever removed from the guide.
- Each change to the guide is a new edition, and earlier editions never change.

### What people see
- Whoever is stopped or refused can see why without scrolling, and what she's told is true. On every form, the whole refusal comes into sight, clear of the bars, by the field at fault or the button that was pressed.
- What someone has typed never reorders the words or numbers around it, on any screen or in any message. It's saved as it was typed.
- No new name is blank, or differs from a colleague's only by something that can't be seen.

## Other rules that a user would notice
- The range starts at the harshest response for a case that was no worse, and ends at the mildest response for one that was at least as bad. A case that is rated the same counts on both sides. Exceptions are left out.
- If the start is above the end, earlier rulings disagree, and the app says so. Anything above the end still needs a reason.
- An unknown factor is called worth finding out if it alone would move the range. Two that would only move it together aren't mentioned. If earlier rulings would then disagree, the two responses are named.
- On a phone, the range, the ladder and the reason come straight after the ratings, and the earlier cases come last.
- Every screen fits a phone, with the longest names. A word that's too long for its place is broken, and no name is cut off, except in a field. On a phone, the comparison with an earlier case has each factor's name above its two levels.
- A missing reason gets one message at a time, which says whether the ruling will go for review. It suggests a milder response, unless the one that it names and all below it are retired. Under "Same again" it sends her to "New ruling" for that.
- A reason, a title and a name in the guide each have to have a letter or a digit in them, in any script. A title or a name that has only other characters is told so, and one that's empty or too long is told its limit.
- A factor or a response can be retired, and brought back. A retired factor isn't rated or compared. A retired response can't be chosen, but the cases that got it still guide.
- If a ruling uses something that an administrator has removed but not yet published, her edit is stopped once, and that part is put back in it.
- If two administrators change the same part of the guide, the second is asked whose wording to keep, under "Publish".
- Two factors, two responses, or two levels of one factor can't have the same name. Punctuation and symbols do tell these apart.
- Enter in a field doesn't record a ruling or publish the guide. Only their buttons do.
- A half-written ruling stays on the moderator's device until she records it, clears it or signs out, or her session ends.
- If the guide changes after a moderator has begun a ruling, even one that she has put aside, it is stopped once, so that she can check it against the new edition.
- On the form, a ruling is begun by its first edit, and after "Start over" by the next. If every case that makes it harsher was saved after that, it is stopped once, even if it has a reason, and the message names the mildest of them. Being refused for a missing reason counts as that stop for the case that it names.
- After such a stop, a still newer case stops her again only if no case that she knew of makes her ruling harsher, as when she has changed her response. A draft from before this rule counts as begun before every case.
- A ruling waits for review if it's outside its range or replaces an overturned one, or if a moderator asks about it. Unless it's an exception, it guides meanwhile.
- An administrator's decision is stopped once if someone has written on the case since she read it. One whose button came with a colleague's writing is stopped only by later writing. An upheld ruling can be asked about again, or overturned.
- A case shows its latest 50 notes and decisions, and earlier ones 50 more at a time.
- Overturning needs a written reason, and so does asking for a review. An administrator may review their own ruling.
- An overturned report can be ruled on again once, and the two cases link to each other. The form says that it will go for review, and the queue says which case it rules on again. One that was saved as standing before this rule keeps its status.
- People can change their own name. At a renaming or an invitation, a name needs a letter or a digit that shows, in any script. It can't have a character whose job is to set the direction of text. One with right-to-left writing can't have an undrawn character that does the same there, such as U+FFFC, though it can have joiners.
- A name is a colleague's if its letters, with their accents, and its digits are the same as hers. Case, typeface, spaces, punctuation, symbols and invisible characters don't tell names apart. Ⓐ and ² are a letter and a digit in another typeface, ™ is a symbol, and a dot that's added above an i isn't an accent.
- An administrator who is added by ADMIN_EMAIL is called "Admin", or "Admin 2" and so on if that's taken.
- At a renaming or an invitation, a person's name may have letters from only one of the Latin, Greek and Cyrillic alphabets, in any typeface. Other scripts, digits and signs such as № mix freely. Saved names stay, and the guide's names may mix.
- Withdrawing an invitation ends its link, and frees its name and its address. One that has been accepted can't be withdrawn.
- Disabling or demoting an administrator withdraws all of her invitations that haven't been accepted, and People says whose, until that's dismissed. Enabling or promoting her brings none back.
- An invitation belongs to whoever sent it last. One from before senders were saved ends the next time that any administrator is disabled or demoted. Someone who is invited as an administrator doesn't count as one until she has accepted.

### Exceptions
- An administrator can mark any ruling that isn't overturned as an exception, and make it a precedent again. Each is a decision, needs a written explanation, and appears among the case's notes.
- Marking upholds a ruling that was waiting for review. Otherwise neither changes its status. An exception can be asked about, upheld and overturned, and of these only overturning ends it.
- An exception's screen shows its latest explanation, however many notes follow. The case book and the review queue mark exceptions, and the book filters by them. Its four figures count them like any other ruling.
- An exception isn't counted on the ladder. The form lists comparable ones apart, with their explanations, beginning with the mildest response among those that were at least as bad. If only exceptions are comparable, the form and the saved case say so.
- What counts is how things stand at the moment of saving. Saved cases keep their range, fit and status. A case that she knew of doesn't stop a moderator by being marked or made a precedent while she writes.
- A response that's harsher than an exception that was at least as bad needs a reason, and the ladder shows which do. If only exceptions call for it, the form and the saved case name the one with the mildest response, the newest on a tie. The fit comes from the range alone.
- If a ruling needs a reason and every case that calls for it, exception or not, was saved after it was begun, it is stopped once, as a harsher one is.
- Knowing of an exception doesn't lift the stop for a ruling that's harsher only because of newer cases. A stop that names an exception covers that case and earlier exceptions, and no other precedent.

### Disagreements
- Two rulings disagree if one was no worse and got more, by today's guide, and neither is overturned or an exception. "Related cases" goes by that too.
- The whole team can list the rulings that disagree with any, from Review or from the form's "Earlier rulings disagree". The one that disagrees with most is first, and the newest on a tie. It shows 25, and 25 more at a time, and keeps up with colleagues' changes.
- With 10,000 cases by the suggested guide, that list opens within a second.

### Same again
- Anyone on the team can give a case's ruling again from its screen, as a new case in her own name. She gives a title and any details, with the form's limits. She stays there, is told the new case's number with a link, and finds the fields empty.
- It shows the ratings and the response by today's guide. An unknown factor stays unknown, a retired one is left out, and one that has been added is unknown.
- Nothing else is copied. The new case has its own range, fit and status, replaces nothing, isn't an exception, and keeps no link to the old one.
- It warns of a milder ruling as the form does. It asks for a reason only if the new case needs one, and keeps that field while there's something in it.
- Its ruling is begun when she opens it, and each further one when the last is recorded. From then on a new edition stops her once, and so does a newer case that would on the form.
- It isn't offered on a case that's overturned, or whose response is retired. If either happens while it's open, she's told, and the button to record goes.
- A refusal keeps what she has typed, and "Close" clears it. It's a half-written ruling of its own, apart from the one under "New ruling". If she comes back to it after a new case or edition, it waits behind "Continue here".

### Decided by the owner
These were open questions.
- "Same again" asks for a reason just when the new case needs one, afresh each time.
- An unknown factor counts as mildest in the earlier case too, at both ends of the range. So a factor that is added later counts as mildest in every case before it, and a ban with every factor unknown starts every later range at a ban, until it's overturned or marked as an exception.
- A ruling that is milder than precedent needs no reason. The moderator is warned, and it goes for review. Meanwhile it guides, so a warning for the worst case makes anything more need a reason.
- Overturning can't be undone, since later rulings were made without that precedent. The report can be ruled on again, as a new case.
- Nobody can erase a report, even if it has a member's personal details in it. The form warns of that.
- If the administrator reorders or renames levels or responses, all cases are compared in today's order, and the range says what they got in today's words. Each case still shows the words and the range that its moderator saw.
- A half-written ruling doesn't outlast its session, since it may name a member and the device may be shared. A session ends 30 days after its sign-in, and opening or reloading the page after that erases the draft.
- An account has no quota. A moderator with a script can fill the server with cases and notes, which are never deleted, or keep it computing for 30 seconds with each huge search. The remedy is to disable her.
- An overturned report that's typed in afresh under "New ruling" is a new case like any other, and doesn't go for review on that account. Only "Rule on it again" links a ruling to the overturned one.
- An invitation from before senders were saved ends only at the next disabling or demotion. So one whose sender had already been removed works until then, or until it expires within a week, unless it's withdrawn under People.
