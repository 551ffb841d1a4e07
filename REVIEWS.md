# Reviews

## 9 January 2027, of 4a34eb6

Two bugs were found, and neither is in who may sign, cut or see what. Each case below was seen on the sample's network, with clocks on UTC unless it says otherwise. "The job" is Sam's request to cut tray 1 blue at Mill Street, from 23:00 on Thu 21 January until 03:00.

### What was tried

- On the built server: the crew's calls as a visitor and as a customer, a repeated handover, killing the server while two officers raced handovers, windows at both ends of the calendar, and paging through 1,001 closed permits with the same window. Nothing was leaked, lost or done twice.
- In scenes: a page left open as a window begins and as it's missed, forms left open over a handover, a draft taken up after the permit went to another splicer and came back, lost replies with a reload, clock changes, a no-cut time that ends in 9999, old zone names, a relay that's down, and very long text.
- Size: the lists of circuits take 0.15 s with 10,000 circuits, and 3 s with 29,000. With 100 signed jobs of 144 strands each on one night, signing takes 0.6 s, and the first screen of a customer who owns all 29,000 takes 5 s.

### Bugs

**1. Nobody is mailed when a blocked permit becomes ready to sign.**

- Input: Tess's job on tray 1 blue at Rail Yard, the bank's backup, is signed for the same night. Sam requests the job and Bea consents, so it's "Blocked". Tess then withdraws hers.
- Right answer: the job is now "Ready to sign", so Sam, Dana and Omar are mailed. NOTES.md says that its splicer is mailed when it becomes ready to sign, "and the duty officers when it's ready to sign".
- What happened: the page and Dana's board show it as ready, but none of the three gets any mail, right up to "Window missed". The only mail, "has every consent", came while it couldn't be signed. The same happens when the job in the way is overrunning and is then finished, with this job's window already open.

**2. A window that a clock change leaves empty is refused as if it hadn't been filled in.** This one is small.

- Input: Sam, in America/New_York, requests 14 March 2027 from 02:00 until 03:00. The clocks skip that hour.
- Right answer: a refusal that says what's wrong with those times.
- What happened: "Enter a date and both times.", though all three fields are filled in. Nothing else on the form explains it.

### For the owner to decide

Each of these follows the written rules or looks deliberate, but could hurt someone.

1. **Rerouting a circuit silently drops its protection.** The only way to reroute is to remove the circuit and add it again.
   - The job is signed, and Bea's page says that Trading floor B "is never cut at the same time". The admin removes Trading floor B. Her page now says "It has no backup", but her consent and the signature stand, and she isn't mailed. A job on B's old strands was then signed for the same night with nobody asked. Should she be asked afresh, or the removal wait?
   - A no-cut time for that circuit is deleted with it. The admin's dialog doesn't mention that, and its owner isn't told.
2. **A job can overrun into a no-cut time, and nobody is told.** The bank's starts at 03:00 on Fridays, and Sam opens the closure at 02:58. Two hours later neither Bea nor Dana has been mailed about the overrun. The crew's page says "Overrunning" but doesn't name the no-cut time, and Bea's says only "In progress".
3. **A new splicer may never hear that a permit is theirs,** and nobody has to accept one.
   - If the relay is down and Bea consents after the handover, Tess gets only "has every consent".
   - If it's down for three days, she gets nothing, and the permit's page shows no failure, as it would for a customer. A signed job isn't under "For you" until its window opens.
4. **With incomplete mail settings, the crew is shown reminders that never went.** With SMTP and MAIL_FROM set but no SITE_URL, the server starts and sends nothing. Eleven days after the request, Bea has had no mail, and the permit's page says "Reminded" and shows no undelivered mail.
5. **An invited contact who hasn't joined counts as a contact,** even once the invitation has expired. The crew is shown their name in place of "Nobody answers for them yet", and the job's mail goes to an address that nobody has confirmed.
6. **Two splicers with the same name can't be told apart in "Hand over".** The list reads "Tess Lindgren" twice.
7. **Someone can work a permit that they signed.** Dana signs the job, and the admin makes her a splicer. Sam hands it to her, and she starts it on her own signature. This is the open question in NOTES.md, the other way round.
8. **A contact's last mail can say "is approved" when the job isn't.** Bea takes consent back from the signed job, or adds a no-cut time over it, and isn't mailed, since she did it herself. Rule 16 makes no exception for that. Should the rule change, or the mail?
9. **The sample's own jobs get no automatic reminder.** An hour before Harbor Bridge's window, Hugo hasn't been reminded, so someone who tries the sample won't see one there.

## 9 January 2027, a second review, of 9bb5521

The code is the same as above, and this review looked where that one didn't. It found two more bugs, both in the splicer's form. The sample, the clocks and "the job" are as above.

### What was tried

- On the built server: upgrading data that e7ff64f had saved, after killing it with mail still queued. Two admins demoting each other at once, 200 times, and a circuit added just as its strand was requested, 100 times. Inviting a member's address in other spellings, restarting with ADMIN_EMAIL set to a contact's address, and control characters and other scripts in mail. All of that held.
- In scenes, some in Chromium: drafts taken up on another day or after the permit or the network had changed, the browser's Back with "Withdraw" or "Send back" open, a double press on a slow line, joining while invited, contacts and splicers who come and go during a job, the tables' searches, and a phone's screen.

### Bugs

**1. An unsent request loses its strands at midnight.**

- Input: at 23:50 on 9 January, Sam marks tray 1 blue and orange at Mill Street, and types the date 21 January and a note. He goes to Permits, and comes back at 00:10. Reloading, or signing out and in, does the same, and so does coming back the next morning.
- Right answer: the form comes back whole, as it does if he leaves at 22:50 and comes back at 23:10. NOTES.md says that an unsent request is kept "until it's sent or canceled".
- What happened: no strand is marked, the date is 11 January and the notes are empty. The typed date and note are listed under "These couldn't be put back", with only "Discard". The strands aren't listed, so they can't even be copied. If he had only marked strands, the empty form says "You typed this earlier, and it hasn't been saved."

**2. A splicer can undo a sending back without seeing that there was one.**

- Input: the job is signed. In a window of 1366 by 768, Sam opens "Change", scrolls down and marks tray 4 aqua. Dana sends the job back with "Gas leak in the manhole". A few seconds later, Sam presses "Save and send".
- Right answer: that press is stopped, and he's shown why, as an officer's "Sign the permit" would be. Rule 8 says that nobody changes a permit that's been sent back without being shown why.
- What happened: the reason was drawn above the top of his window, and nothing in view spoke of it. His first press saved. The job is "Ready to sign" again, the log says that he "returned it to the duty officer", and Omar is mailed that it "has every consent". The reason is now only in the log, and Sam's mail about it doesn't give it. On a phone of 390 by 800 it's enough to be typing the notes, since the reason is then two screens above them.

### For the owner to decide

1. **A new contact isn't mailed about the jobs that are already waiting on them.** The permit's page says "Mail to Bea Castellan wasn't delivered", so the admin disables Bea and invites Nia for the bank. That line goes, and the page shows Nia as "Waiting", though her only mail is the invitation. The same happens when the crew follows "Ask an admin to invite a contact". The request only reaches her by mail if there's a reminder. Should she be mailed when she's given the company?
2. **Nobody is told that a job's splicer has been disabled.** The job is signed, and the admin disables Sam. With its window open, Dana's board and the permit's page show "Signed" and his name as usual. She gets no mail and nothing under "For you", then or once it's "Window missed", so nothing prompts a handover. Bea isn't mailed that it didn't start.
3. **Two jobs can have the same strand cut at once, with no warning.** Tess requests the same strand and window as Sam. Both are signed and both start, and her permit's page doesn't mention his. Either splicer could then vouch that the strand is back in service while the other has it cut.
4. **History's search only covers the 500 permits on its page.** With 501 closed, searching for the oldest one's number says "No results. Try other words, or fewer filters." It's found after pressing "Older permits".
5. **A job that's called off still tells a customer of an outage.** Under the badge "Called off", Kit's page says "Cut" and "It has no backup, so it will be down during the window."
6. **A marked strand can't be unmarked once its tray is taken away.** Sam's unsent request has tray 4 blue, and the admin corrects Mill Street to three trays. The request is refused with "That closure has only 3 trays", and he has to discard it and start again.
