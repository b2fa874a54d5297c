# Reviews

## 2027-01-09, at fbc2c40
I read the server and the page, and ran scenes, the built server and Chromium.

These held up: odd email addresses from naming to joining; lookups in other scripts, at their limits, and after Back and a sign-out; a leap day and the year 9999; four answers at once; a dialog left open while the piece passed on; calls from a visitor and a maker; joining with an address that's invited or taken; a restart; a misspelled time zone; and printing a six-page message.

### Bugs, worst first
Each was seen in Chromium, on the built server.

**1. Words typed for one person are saved for another, with no question.**
- Input: May has saved Ann, at ann@example.com, straight away, with no message. On her tablet she types "You were always my favourite. Keep that between us." and leaves the page without saving. On her phone she puts Cy, at cy@example.com, in Ann's place, and saves. She opens the piece on the tablet again, and presses "Save my wishes" once.
- Right: Cy doesn't get those words unless May confirms that they're for him, as she has to when she does it all on one device. SPEC.md: "A message is shown only to the recipient it was written for."
- Seen: the tablet puts the words under Cy's name. It says "You typed this earlier, and it hasn't been saved", but not that they were for Ann, or that the person has changed. The save is taken, and Cy reads them.
- It's the same if the saved message was "With love." and the phone leaves that as it is. An unsaved phone number for Ann also becomes Cy's, so a therapist is given her number for him. If the phone rewrites the message too, the tablet does stop and ask.

**2. The printout for one recipient has the maker's unsaved words to the other.**
- Input: the piece is for Al and then Di, who have phone numbers, no emails, and unsealed messages. May types "Al, unsaved secret" in Al's box, and doesn't save. A therapist records that Al declines and Di accepts, and hands the piece over. May opens it on the same device, where she's told to print and seal her message to Di, and prints.
- Right: the paper has only the message to Di (rule 4), and no sign that anyone else was named.
- Seen: in print, "Dear Di" is followed by "You typed this earlier, and it hasn't been saved. Your message to them. Al, unsaved secret".

**3. After the handover, the message to someone who declined can't be printed.**
- Input: as in 2, with or without the unsaved words. May now wants to print her saved message to Al, who has no other way to read it.
- Right: she can. NOTES.md says that a maker can print each saved message, that one which wasn't sealed by the handover "can still be printed", and that someone who has declined can still read theirs.
- Seen: her screen shows and prints only Di's. Nothing on it leads to Al's message or its mark.

### For the owner to decide
These are gaps that README.md or NOTES.md allows for. I tried each, and each could hurt someone.
1. **A failed "don't come" email isn't noticed.** Ann, who has an email and a phone number, is booked for March 20. May takes the piece back while the mail relay is down for 80 hours. Ann is never emailed, and Today says nothing of her, so she would come for nothing. Only an offer's failed email is shown.
2. **An old decline can fall on someone else.** Ann declines, and May names Bo instead. In a later save she names Cy at Ann's address. Cy is shown as having declined, on his page and in a lookup, and can't accept. The form only warns that "They've declined", and doesn't ask who he is.
3. **Two people with one name and no email count as one.** Al accepts, and May changes the number to another Al's, such as his son's. Nothing is asked, the son has the acceptance, and nobody is to tell the father not to come.
4. **A form that was never saved doesn't ask.** May types Ann's details and "Dear Ann", changes the name and email to Cy's, and saves. Cy reads "Dear Ann".
5. **An envelope that turns up before its piece's date finds nobody,** just as an out-of-date one does, so a therapist could throw it away. This is open question 1 in NOTES.md.
6. **A lookup misses some ordinary spellings.** "O'Brien" doesn't find O’Brien, with the curly apostrophe that tablets type. "zoe" doesn't find Zoë, nor "ipek" İpek. A number that's saved as "555 0101 ext. 22" isn't found by typing just that.

## 2027-01-09, at e973b25
I looked where the review above didn't, mostly in Chromium on the built server, with a small mail relay of my own. No code has changed since, so its bugs are still open. I didn't try a backup and a restore, since this toolchain can't run `stet deploy docker`.

These held up: photos that are huge, turned, cut short, or sent one on top of another; a relay that refuses one address and puts off three; upgrading data and a queued email from 87a5e9d, after a kill; 3,000 pieces and a year of daily times (Today opens in 3 s); double clicks and taps; two admins demoting each other at once; Back and a second tab after a sign-out; unsaved wishes after a new password, or once the piece is removed; and printing in dark mode. In scenes, Today turned over at midnight, and an erased message left the disk in two days.

### Bugs, worst first
**1. Inviting a second person at an invited maker's address gives them that maker's pieces.**
- Input: under People, Tess invites Rose Lee at lees@example.com, which Rose shares with her husband, and lists Rose's quilt. Before Rose has chosen a password, Tess presses "Invite someone" again, for Joe Lee at the same address. Joe opens his link and chooses a password.
- Right: Tess is told that the address is taken, as she is once its owner has joined, and the quilt stays Rose's. Rule 3 says that a therapist can't change a piece's maker, and NOTES.md that a fresh invitation, wherever it's sent from, "changes neither their name nor their role".
- Seen: the invitation is taken, with no question. Rose is gone from People, and her quilt is "by Joe Lee". It's under Joe's "My pieces", he can say who gets it, and that person is emailed "Joe Lee made something in our art room".
- The role is replaced too. An admin invites Theo as a therapist, and then invites him again from that dialog, leaving the role as it opens. Theo is now a maker.

**2. Nobody is told of a time that was canceled while a handover was recorded by mistake.**
- Input: Ann, who has an email, and Jo, who has none, are each booked for March 20. Tess records both pieces as handed over, by mistake. She cancels March 20, and later presses "That was recorded by mistake" on each.
- Right: Ann is emailed, and Jo is under "To contact". NOTES.md promises that when someone's time is canceled, and lets a handover be undone at any time.
- Seen: the time is canceled with no question, and both bookings are lost. No email goes, and "To contact" is empty, so both would come for nothing. Today does say "Ann's time was canceled, so they need a new one", but in the same words as when she has been told.

### For the owner to decide
NOTES.md allows each of these. I tried each, and each could hurt someone.
1. **One tick box erases a saved message for good.** May unticks "Name a second choice", and saves. Her message to Bo is erased, and ticking the box again brings back an empty form. "Clear my wishes" warns of that and asks first, but here nothing mentions the message.
2. **Adding an email after someone has accepted can leave their message unread.** Ed has accepted by phone, and May is warned that her message to him is unsealed. She adds his email, as the same person, and the warning goes. Ed is never emailed, even at the handover, so he has no envelope and no word that there's a message to sign in for.
3. **A corrected address doesn't bring someone back under "To contact".** Tess writes to Al at 4 Quay Lane, and ticks that he's told. May corrects it to 40 Quay Lane. Today still says "Contacted on January 9, 2027", with no sign of the change, and the piece waits for an answer to a letter that he never got.
