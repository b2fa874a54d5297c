# Notes

## Open questions
None.

## Rules that always hold
1. A recipient sees nothing of a piece before its date: no title, photo, message or email, and no sign that it exists. There are three exceptions. Someone who had accepted a piece is told not to come if it's put off. A piece that opened before the time zone was corrected stays open. And a therapist who is named still sees the piece, since they look after it, but isn't told that it's for them, or shown their message, any sooner than anyone else would be.
2. The second choice sees a piece only after the first has declined it.
3. Only a piece's maker can change its recipients, how to reach them, its date, its messages or their envelopes. A therapist or an admin can't, and can't get round that by changing its maker or removing the piece.
4. A message is shown only to the recipient it was written for, and to the maker who wrote it. The app shows one for someone with no email to nobody but its maker. It's erased when that recipient is no longer named.
5. Only the person a piece is offered to can accept or decline it. A therapist can answer for that person alone, and only if the maker gave them a phone number or a postal address. An answer counts only for the person who gave it. A decline stands until the maker clears their wishes, or puts someone else at that email address, or in the place of someone who has none.
6. A piece is handed over only by a therapist, and only to the person who has accepted it. While it's recorded as handed over, its wishes, messages, details and photo can't change.
7. The app holds nothing about anyone's health. It has no field for that, and it doesn't record whether a maker is still living.
8. No piece opens before its date has begun in the time zone that's set at that moment.
9. A therapist learns nothing of a recipient whose turn hasn't come, including how to reach them.
10. Only a therapist or an admin can look someone up.
11. A lookup never shows or searches a message.
12. Looking someone up changes nothing, and emails nobody.
13. No invitation changes the name, role or pieces of someone who has an account.
14. Words typed for a saved recipient reach no other recipient, on screen or on paper, unless the maker confirms it.

| Who | May see | May do |
|-|-|-|
| A visitor | The sign-in page | Join, with a code that's mailed to them |
| A recipient, which is anyone signed in | The pieces that have reached them, with their own message | Accept or decline, and arrange collection |
| A maker | Their own pieces, wishes and messages, and what has become of each | Name recipients, write and print messages, tick their envelopes and set a date |
| A therapist | Every piece, its date, and whom it's offered to today, with how to reach them and their sealed envelope's mark. In a lookup, the same of those who have declined it. Never a message, or a recipient whose turn hasn't come | List pieces, look someone up, invite or appoint makers, set collection times, answer and book for someone who has a phone number or postal address, and hand pieces over |
| An admin | What a therapist sees | What a therapist does, and appoint therapists and admins |

## Other rules
- Each recipient needs an email, a phone number (up to 40 characters) or a postal address (up to 300), and may have all three. Blanks count as none. The form says that giving a number or a postal address lets a therapist contact that person and take their answer. Both are erased when that person is no longer named. Below, "address" by itself means an email address.
- A maker who changes the name beside an address that the saved wishes have, in either choice, has to say whether it's the same person or someone else. Neither is chosen for them, and the save is refused until they do. Capitals, and spaces at the ends, don't make another name.
  - For the same person, only the name changes, and nobody is emailed.
  - Someone else is just like a person at a new address. The earlier person's answer is forgotten, their acceptance and booking end with the usual email, and the maker confirms any message that's in the box. The new person is emailed when their turn comes.
- The same question is asked when the name of someone with no email changes, or when an email is added or removed. Swapping the choices, or changing a number or postal address, isn't asked about.
  - The two choices are taken to be swapped if an address, or else a name, shows that they are. Otherwise each is compared with whoever was saved in that choice.
  - The same person keeps their answer, booking and envelope. If they gain or lose an email, they're told afresh of an offer that they haven't answered.
  - When someone else replaces a person who has an email, that address's decline stands unless the newcomer has it too (rule 5).
- Otherwise a recipient is known by their email address, in capitals or not, or by their name if they have none. So if an address or such a name has declined and is dropped, and is named again in a later save, the decline stands, and the form says so. It's forgotten if the maker gives that address or name to someone who is already named, as the same person.
- A piece's screen shows a recipient the name that its maker gave them. An answer or a booking is refused if that has changed since the screen showed it.
- Every maker needs an email address. Whoever can read a recipient's mailbox can read the message, so a maker who gives a parent's address shares it with the parent. A recipient needs no account until something is ready for them.
- If every way to reach someone is wrong or stops working, and the maker can no longer mend that, nobody else can, and the piece stays in the art room.
- A piece waits for the person it's offered to, however long they take. A therapist can send a reminder to someone who has an email.
- If its maker never finishes deciding, or everyone declines, a piece is kept, and is offered to nobody.
- A second choice and the messages are optional. The two choices need different addresses, and different names if either has no email. They may share a phone and a home. Each has a message of their own.
- A maker who unticks "Name a second choice" is asked, by that person's name, before the save erases their saved message. If the maker says no, nothing is saved, and the form stays as it is. A blank message isn't asked about, nor one that moves to the first choice unchanged, with that person.
- A maker who changes a saved address is asked to confirm that the message beside it should go to the new one. The same goes for a message that's left in its box when someone with no email moves into that choice, or out of it.
- An unsaved message, phone number or postal address stays in its box if the person beside it changes, on this device or another. The form then says whom it was typed for, and isn't saved until the maker confirms it for the new person, or takes it out.
  - Nothing is asked while it's the same person, even with a new name or other details, or if someone with an email is dropped and named again. Someone with no email who is dropped and named again is asked about, since they may be a namesake.
  - Nothing is asked when the maker retypes someone who was never saved as someone else who isn't saved.
  - Words that were left unsaved before the app noted whom they're for are asked about, whoever is saved.
- A maker can print each saved message that isn't blank, to seal in an envelope. Its mark is random, and the maker ticks that it's sealed, or unticks it. A changed message, or someone else, gets a new mark and loses the tick, and a tick for the old mark is refused. A message that was saved before there were marks gets one when it's first printed or next saved, unless the piece has been handed over.
- A printed message has no unsaved words, and no sign of the other choice. So the form itself is left off the paper, even by the browser's own Print.
- The maker's list and form warn them while a message to someone with no email is unsealed. After the handover, that's only for the person who has the piece.
- An envelope's tick is final at the handover, with the rest of the wishes (rule 6). The maker can still read and print each saved message that isn't blank, to either choice, with its mark if it has one. The warning about one that wasn't sealed by then stays.
- Wishes that aren't saved yet are kept on the device until the maker signs out, which asks first. They're also erased, with no question, if someone else signs in there, and may be if the session runs out.
- A maker chooses "not yet", "straight away" or a date. A date begins at midnight in the art room's time zone, and a new one can't be in the past.
- If the zone is corrected, each date stays as its maker chose it, and begins at the new midnight. A piece whose old midnight has passed when the server starts in the new zone stays open, for as long as its maker leaves that date alone. If the zone is the machine's own, and changes with no restart, dates follow it within a minute.
- A recipient isn't told whether they were the first or the second choice, or who else was named.
- Someone who has declined can still read their message, for as long as the maker names them and rules 1 and 2 let them see the piece. So they lose sight of it while its date is put off, or while they're second to someone who hasn't declined. If Ann and then Bo decline, and the maker puts Cy in Ann's place, Bo can't open it again until Cy declines too.
- Someone who has accepted can still decline, until the piece is handed over.
- A maker can change their wishes until the piece is handed over. If it's then no longer offered to the person who accepted it, their acceptance and their collection time end. Otherwise both stand.
- A maker who clears their wishes erases the messages and the answers too, so someone who declined can be asked afresh.
- Until a piece is handed over, a therapist can correct its details and its photo, whatever its maker's wishes. Nobody is told.
- A therapist can remove a piece only while its maker has no wishes for it.
- Clearing wishes, or removing a piece or a photo, is refused if it has changed since the screen showed it.
- Any number of people can book the same collection time. A recipient whose time passes or is canceled keeps the piece, and is asked to choose again.
- A therapist can hand over an accepted piece whether or not a time was booked, and can undo a handover at any time. The maker can then change their wishes, even though that takes the message from someone who may have the piece.
- While a piece is offered to, accepted by or handed over to someone, a therapist sees their phone number, postal address and any sealed envelope's mark. Recording an answer or a handover names that envelope.
- A therapist confirms an acceptance or a decline that they record, by the person's name. An answer, a booking, a handover or a tick is refused if the screen is behind. Booking for someone leaves their own note as it is.
- The piece's screen tells therapists and the maker who recorded each answer that stands, and on what day. Someone who also has an email can still answer and book for themselves.
- Someone with no email is under "To contact" on Today wherever they'd have been emailed. An entry says what to tell them, and goes when a therapist ticks it, or else:
  - for an offer, when it's answered or no longer theirs, or they gain an email. A ticked offer shows the day they were contacted.
  - for a canceled time, when they're booked again, or the piece is no longer theirs to collect.
  - for a piece taken back, when it's offered to them again and they answer. Until then it keeps the details that they had when it was taken back, even if the maker changes those, they're no longer named or the piece is removed.
- While a piece that was taken back is offered to that person again, and they have no email, they have one entry for both, with their details as they are now. It says that their earlier acceptance and any booking have ended, and asks them afresh. It goes for good when it's ticked or they answer. If the offer ends before that, they're still to be told not to come.
- "Look someone up" is reached from Today. It searches the people whom a piece's wishes name now, and who may see it by rules 1 and 2.
  - So it doesn't find or count anyone before the piece's date, or a second choice before the first declines, even by the mark on an envelope in the drawer (rule 9).
  - Nor does it find someone who has declined, while the piece is put off, or while they're second to someone who hasn't declined.
  - A name or an email matches if it contains what's typed. Capitals, and spaces at the ends, are ignored, but accents count.
  - A phone number matches if what's typed has no letters and at least four digits, and the number's digits contain those in a row. Letters and digits may be in any script.
  - A sealed envelope's mark matches only whole, in capitals or not, with or without its hyphen.
  - Nothing else is searched. Fewer than two characters, or more than 300, gets a prompt in place of a list. Spaces at the ends aren't counted.
  - There's a line for each piece and matching person, which opens the piece. It has the piece's number, title and maker, and the person's name, email, phone number, postal address and any sealed envelope's mark. It says whether they haven't answered, have accepted, have declined or have been handed the piece.
  - The highest piece number comes first, and two people on one piece go in order of name, whatever their capitals or accents. It shows 50 lines at most and says how many more there are, or says that nobody was found.
  - What's typed stays out of the page's address and the server's log, and isn't stored on the device.
- A recipient is emailed when a piece is offered to them, when a therapist records their answer, when their time is canceled, and when a piece that they'd accepted is taken back. No email has a piece's title or message in it. One that's held up is dropped if it's no longer true, as when they've since booked another time.
- A therapist sees whether an offer's email has gone, and can send it again, at most once a day.
- While a piece is offered to, or accepted by, someone who can't get in, Today and the piece's screen say why: their account is disabled, they haven't taken up their invitation (expired or not), or both. Someone with no account isn't flagged, since they can join. The piece still waits for them.
- A fresh invitation can be sent from there, by anyone who could send it under People, unless the account is disabled.
- "Invite someone" refuses any address that has an account, joined or only invited, and emails nobody. For an invited one, it points to "Invite again".
- The top bar fits at every width from 320 pixels up. On a tablet, a therapist's links have a row of their own.
- The page shrinks a photo before it's sent, which also removes where and when it was taken.
- A maker's wishes are still carried out after their account is disabled.
