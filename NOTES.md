# Notes

## Open questions
None.

## Rules that always hold
1. A recipient sees nothing of a piece before its date: no title, photo, message or email, and no sign that it exists. There are three exceptions. Someone who had accepted a piece is told not to come if it's put off. A piece that opened before the time zone was corrected stays open. And a therapist who is named still sees the piece, since they look after it, but isn't told that it's for them, or shown their message, any sooner than anyone else would be.
2. The second choice sees a piece only after the first has declined it.
3. Only a piece's maker can change its recipients, how to reach them, its date, its messages or their envelopes. A therapist or an admin can't, and can't get round that by changing its maker or removing the piece.
4. A message is shown only to the recipient it was written for, and to the maker who wrote it. The app shows one for someone with no email to nobody but its maker. It's erased when that recipient is no longer named.
5. Only the person a piece is offered to can accept or decline it. A therapist can answer for that person alone, and only if the maker gave them a phone number or a postal address. An answer counts only for the person who gave it. A decline stands until the maker clears their wishes, or puts someone else at that email address, or in the place of someone who has none.
6. A piece is handed over only by a therapist, and only to the person who has accepted it. While it's recorded as handed over, its wishes, messages, envelopes, details and photo can't change.
7. The app holds nothing about anyone's health. It has no field for that, and it doesn't record whether a maker is still living.
8. No piece opens before its date has begun in the time zone that's set at that moment.
9. A therapist learns nothing of a recipient whose turn hasn't come, including how to reach them.
10. Only a therapist or an admin can look someone up. A lookup never shows or searches a message, changes nothing, and emails nobody.
11. No invitation changes the name, role or pieces of someone who has an account.
12. Words typed for a saved recipient reach no other recipient, on screen or on paper, unless the maker confirms it.

## Other rules

### Who sees what
- A visitor sees only the sign-in page, and joins with a code that's mailed to them. Anyone who is signed in can be a recipient.
- A recipient sees the name that the maker gave them, and isn't told which choice they were, or who else was named. After declining they can still read their message, while they're named and rules 1 and 2 let them see the piece.
- A maker sees only their own pieces, and what has become of each. Their wishes are carried out even after their account is disabled.
- A therapist sees every piece and its date. They see the contact details and sealed envelope's mark of whoever is offered it or has it, and in a lookup, of those who have declined. They can invite or appoint makers, but only an admin appoints therapists and admins.
- An answer, a booking, a handover, a tick, or clearing or removing something, is refused if what its screen showed has changed since.

### Wishes
- A second choice and the messages are optional. Each choice needs an email, a phone number (up to 40 characters) or a postal address (up to 300), and may have all three. Blanks count as none. The form says that the last two let a therapist contact that person and take their answer. They're erased when that person is no longer named.
- The two choices need different emails, and different names if either has no email. They may share a phone and a home.
- A maker chooses "not yet", "straight away" or a date, and a new date can't be in the past. A date begins at midnight in the art room's time zone, and follows that zone if it's corrected: at the restart, or within a minute if the machine's own zone changes. A piece that has opened by then stays open, while its maker leaves that date alone.
- A maker can change their wishes until the handover. An acceptance and its booking end if the piece is then no longer offered to that person, and otherwise stand. Clearing the wishes erases the messages and the answers too, so someone who declined can be asked afresh.
- Unsaved wishes are kept on the device until the maker signs out, which asks first. They're erased with no question if someone else signs in there, and may be if the session runs out.

### Who counts as the same person
- A recipient is known by their email, or by their name if they have none. Capitals, and spaces at the ends, make no difference, and two emails are always two people.
- Each choice in a save is compared with whoever was saved in that choice, unless an email, or else a name, shows that the two were swapped. If the name has changed, or an email was added or removed, the save is refused until the maker says which of these it is. Neither is chosen for them.
  - The same person keeps their answer, booking and envelope. They're told nothing, unless they gain or lose an email while an offer is unanswered.
  - Someone else starts afresh, and is told when their turn comes. The earlier person's acceptance and booking end, and they're told so. Their decline is forgotten, unless it's under an email that the newcomer doesn't have.
- If an email or a name declines, is dropped, and is named again in a later save, the decline stands, and the form says so. It's forgotten if the maker gives that email or name to someone who is already named, as the same person.

### What the form asks
- The form isn't saved until the maker confirms any words that would go to someone they may not be meant for, or takes them out:
  - a message whose box is given another email or someone else, or that's left in its box when someone with no email moves into that choice or out of it.
  - an unsaved message, phone number or postal address, if the person beside it has changed on any device. The form says whom it was typed for. Someone with no email who was dropped and named again counts as changed, since they may be a namesake, but someone with an email doesn't.
  - words that were left unsaved before the app noted whom they're for, whoever is saved.
- A save with no second choice asks, by name, before it erases their saved message, unless that's blank or has moved up unchanged with them. If the maker says no, nothing is saved, and the form stays as it is.

### Envelopes
- A maker can read and print each saved message that isn't blank, even after the handover. The paper has no unsaved words and no sign of the other choice, so the form is left off it, even by the browser's own Print.
- Each such message has a random mark, and the maker ticks or unticks that it's sealed. A changed message, or someone else, gets a new mark and loses the tick. A message from before there were marks gets one when it's first printed or next saved, unless the piece has been handed over.
- The maker's list and form warn them while a message to someone with no email is unsealed. After the handover, that's only for the person who has the piece.
- Recording an answer or a handover names that person's sealed envelope.

### Answers and collection
- A piece waits for the person it's offered to, however long they take. If its maker never finishes deciding, or everyone declines, it's kept, and is offered to nobody.
- Someone who has accepted can still decline, until the handover.
- A therapist confirms an answer that they record, by the person's name. The piece's screen tells therapists and the maker who recorded each answer that stands, and on what day. Someone who also has an email can answer and book for themselves too, and a therapist's booking leaves their note as it is.
- Any number of people can book the same time. Someone whose time passes or is canceled keeps the piece, and is asked to choose again.
- A therapist can hand over an accepted piece with or without a booking, and can undo that at any time. The maker can then change their wishes, even though that takes the message from someone who may have the piece.
- Until the handover, a therapist can correct a piece's details and photo, and nobody is told. They can remove a piece only while its maker has no wishes for it.

### Telling people
- A recipient is told when a piece is offered to them, when a piece that they'd accepted is taken back, and when their time is canceled. The exception is a time that's canceled while a handover is recorded by mistake, of which nobody is told.
- Someone with an email is told by email, and is also emailed when a therapist records their answer. No email has a piece's title or message in it, and one that's held up is dropped if it's no longer true. A therapist sees whether an offer's email has gone, and can send it again, at most once a day.
- Someone with no email is under "To contact" on Today. An entry says what to tell them, and goes when a therapist ticks it, or else:
  - for an offer, when it's answered or no longer theirs, or they gain an email. A ticked offer shows the day they were contacted.
  - for a canceled time, when they're booked again, or the piece is no longer theirs to collect.
  - for a piece taken back, when it's offered to them again and they answer. Until then it keeps the details that they had, even if the maker changes those, they're no longer named or the piece is removed.
- While a piece that was taken back is offered to that person again, and they have no email, they have one entry for both, with their details as they are now. It says that their acceptance and any booking have ended, and asks them afresh. If the offer ends before it's ticked or answered, they're still to be told not to come.

### Looking someone up
- A lookup is reached from Today. It searches only the people whom a piece's wishes name now, and who may see it by rules 1 and 2.
  - A name or an email matches if it contains what's typed, ignoring capitals and spaces at the ends.
  - A phone number matches if what's typed has no letters and at least four digits, and the number's digits contain those in a row. Letters and digits may be in any script.
  - A sealed envelope's mark matches only whole, in capitals or not, with or without its hyphen. Nothing else is searched.
- Fewer than two characters, or more than 300, gets a prompt in place of a list. Spaces at the ends aren't counted. What's typed stays out of the page's address and the server's log, and isn't stored on the device.
- There's a line for each piece and matching person, which opens the piece. It has the piece's number, title and maker, the person's details and sealed envelope's mark, and their answer or that they have the piece.
- The highest piece number comes first, and two people on one piece go in order of name, whatever their capitals or accents. It shows 50 lines at most and says how many more there are, or says that nobody was found.

### Accounts and the page
- Every maker needs an email. "Invite someone" refuses any address that has an account, joined or only invited, and emails nobody. For an invited one, it points to "Invite again".
- While a piece is offered to, or accepted by, someone who can't get in, Today and the piece's screen say why: their account is disabled, they haven't taken up their invitation (expired or not), or both. Someone with no account isn't flagged, since they can join. Unless the account is disabled, a fresh invitation can be sent from there, by anyone who could send it under People.
- The top bar fits at every width from 320 pixels up. On a tablet, a therapist's links have a row of their own.
- The page shrinks a photo before it's sent, which also removes where and when it was taken.
