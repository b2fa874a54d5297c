# Reviews

## 2027-01-09, at fbc2c40
I read the server and the page, and ran scenes, the built server and Chromium.

These held up: odd email addresses from naming to joining; lookups in other scripts, at their limits, and after Back and a sign-out; a leap day and the year 9999; four answers at once; a dialog left open while the piece passed on; calls from a visitor and a maker; joining with an address that's invited or taken; a restart; a misspelled time zone; and printing a six-page message.

### Bugs, worst first
Each was seen in Chromium, on the built server.

**1. Words typed for one person are saved for another, with no question.**
- Input: May has saved Ann, at ann@example.com, straight away, with no message. On her tablet she types "You were always my favourite. Keep that between us." and leaves the page without saving. On her phone she puts Cy, at cy@example.com, in Ann's place, and saves. She opens the piece on the tablet again, and presses "Save my wishes" once.
- Right: Cy doesn't get those words unless May confirms that they're for him, as she has to when she does it all on one device. SPEC.md: "A message is shown only to the recipient it was written for."
- Seen: the tablet puts the words under Cy's name. It says "You typed this earlier, and it hasn't been saved", but not that they were for Ann, or that the person has changed. The save is taken, and Cy reads them.
- It's the same if the saved message was "With love." and the phone leaves that as it is. An unsaved phone number for Ann also becomes Cy's, so a therapist is given her number for him. If the phone rewrites the message too, the tablet does stop and ask.

**2. The printout for one recipient has the maker's unsaved words to the other.**
- Input: the piece is for Al and then Di, who have phone numbers, no emails, and unsealed messages. May types "Al, unsaved secret" in Al's box, and doesn't save. A therapist records that Al declines and Di accepts, and hands the piece over. May opens it on the same device, where she's told to print and seal her message to Di, and prints.
- Right: the paper has only the message to Di (rule 4), and no sign that anyone else was named.
- Seen: in print, "Dear Di" is followed by "You typed this earlier, and it hasn't been saved. Your message to them. Al, unsaved secret".

**3. After the handover, the message to someone who declined can't be printed.**
- Input: as in 2, with or without the unsaved words. May now wants to print her saved message to Al, who has no other way to read it.
- Right: she can. NOTES.md says that a maker can print each saved message, that one which wasn't sealed by the handover "can still be printed", and that someone who has declined can still read theirs.
- Seen: her screen shows and prints only Di's. Nothing on it leads to Al's message or its mark.

### For the owner to decide
These are gaps that README.md or NOTES.md allows for. I tried each, and each could hurt someone.
1. **A failed "don't come" email isn't noticed.** Ann, who has an email and a phone number, is booked for March 20. May takes the piece back while the mail relay is down for 80 hours. Ann is never emailed, and Today says nothing of her, so she would come for nothing. Only an offer's failed email is shown.
2. **An old decline can fall on someone else.** Ann declines, and May names Bo instead. In a later save she names Cy at Ann's address. Cy is shown as having declined, on his page and in a lookup, and can't accept. The form only warns that "They've declined", and doesn't ask who he is.
3. **Two people with one name and no email count as one.** Al accepts, and May changes the number to another Al's, such as his son's. Nothing is asked, the son has the acceptance, and nobody is to tell the father not to come.
4. **A form that was never saved doesn't ask.** May types Ann's details and "Dear Ann", changes the name and email to Cy's, and saves. Cy reads "Dear Ann".
5. **An envelope that turns up before its piece's date finds nobody,** just as an out-of-date one does, so a therapist could throw it away. This is open question 1 in NOTES.md.
6. **A lookup misses some ordinary spellings.** "O'Brien" doesn't find O’Brien, with the curly apostrophe that tablets type. "zoe" doesn't find Zoë, nor "ipek" İpek. A number that's saved as "555 0101 ext. 22" isn't found by typing just that.
