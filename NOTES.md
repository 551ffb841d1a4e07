# Notes

## Open questions about the spec

Each was decided as it says here, and the owner may want it otherwise. Those that the owner has answered are under "Settled rules".

- **May someone start a permit that has their own signature, if an earlier release handed it to them?** Yes. The ticket only bars the handover. A duty officer can send such a permit back, or hand it to someone else.

## Rules that must always hold

### Who may see and do what

| Person | Sees | Does |
|-|-|-|
| Splicer | The network, every no-cut time, and every permit | Requests permits. Changes, withdraws, starts, finishes and hands over their own, and reminds its owners |
| Duty officer | The same | Signs a permit or sends it back, and reminds its owners. Withdraws, finishes or hands over one for a splicer who can't |
| Customer contact | Their company's circuits and no-cut times, and the jobs that cut those circuits or open their trays | Consents, declines, acknowledges a warning, and adds and removes no-cut times, for that company |
| Admin | The network, every no-cut time, every permit, and people's addresses | Gives out roles, records the network and loads the sample. Never requests, consents or signs |
| Anyone else who has joined | Nothing | Waits for an admin to give them a role or a company |

### Permits

1. The strands decide who is asked. The owner of each circuit that's cut must agree, and the owner of any other circuit in those trays is warned, but can't hold the job up.
2. Nobody answers for a company but its own contacts.
3. The duty officer signs last: no permit has a signature while an owner hasn't agreed.
4. Only a duty officer signs, and nobody signs or sends back a permit that is or has been theirs.
5. A circuit and its backup are never cut at the same time: not by one signed permit, not by two whose windows overlap, and not by two jobs that are under way. That holds when two are signed at once.
6. Adding strands cancels the signature, and asks their owners afresh. Everyone else's answer stands, but an owner who is only warned has to see the warning again if another of their trays is opened.
7. Moving the window clears every consent, and the signature. Nothing else cancels a signature but an added strand, a consent that's taken back, or a duty officer who sends the permit back.
8. Nobody agrees to, or signs, strands or a window that they weren't shown. Nor does anyone sign, change or withdraw a permit that's been sent back without being shown why.
9. Only its splicer changes a permit's strands or window, and not once work has started.
10. Work starts only on a signed permit, inside its window.
11. A permit is never deleted, a closed one never changes, and its log is only added to. Each step is logged, and each entry, answer and signature has whoever made it, and when.
12. The circuits in a tray don't change while a permit for that tray is open.
13. The crew can always read the notes that a signature was given for.

### Mail

14. Mail to an owner whom an open permit asks or warns is never given up without the crew being shown that.
15. A failed letter never changes a consent, a signature or what anyone may do.
16. A customer's last mail about a job has its latest news, apart from what that contact did themselves.

### Privacy

17. A customer never learns who shares the cable: no other company's name, circuit, strand or answer, and nothing that the crew typed about a job, since that could name one.
18. Nor do they learn whose mail failed, or that a job's notes changed.
19. Nor do they learn anything of another company's no-cut times or exceptions, beyond seeing a job lose its signature.

### No-cut times

20. Only a company's own contacts add or remove its no-cut times.
21. No job is signed or started with a cut in an owner's no-cut time, unless that owner was shown that time and consented anyway. That holds when people act at the same moment.
22. Each window that's offered is clear, and no earlier clear date is passed over.

### Handovers

23. A permit has just one splicer at any moment, and only that splicer or a duty officer hands it over. That holds when people act at once.
24. A handover changes no strand, window, note, answer, exception, signature or status. Customers' pages and mail are as if it hadn't happened.
25. A permit is never handed to someone whose signature stands on it.

### Backups

26. A circuit that an open permit cuts never loses its backup. That holds when people act at once.

### The crew's mail

27. When a permit becomes ready to sign, its splicer and the duty officers are mailed, apart from whoever caused it.

## Other rules that a user would notice

### Settled rules

- Strands can't be added once the closure is open. The splicer raises a second permit.
- Dropping strands cancels nothing. A smaller job keeps its consents and its signature.
- An owner who has agreed, and gets another strand cut, is asked afresh about all of their strands.
- An owner may take consent back until work starts, and that cancels the signature.
- A job that overruns is still "cut" until it's reported finished. Its circuits' backups can't be cut meanwhile.
- An officer may sign a permit that was sent back without waiting for the splicer, once they've been shown the reason, even if another officer gave it.
- Changing the notes keeps the signature, and mails nobody. While a signed permit's notes differ from those that were signed, the crew's page says so beside the signature, and shows the signed notes, or that there were none. That stays once the permit is closed, and goes if the notes are put back or the signature is lost. A new signature covers the notes as they are then. A permit that was signed before signed notes were kept counts as signed with the notes that it had at that upgrade.
- A signed permit that missed its window still blocks another whose window overlaps, until it's moved or withdrawn.
- A customer may know that a job lost its signature, but not why.
- A company may answer one question twenty times, and then once an hour. Taking consent back never waits. The crew has no such limit.
- Mail is tried for three days, and not again if the relay refuses it. When a letter about a permit to a customer's contact is refused or given up, the crew's page for that permit says so beside their company, whether it's asked or warned, and whatever it has answered.
  - Each contact has their own line, with the time of the latest failure and the company's phone number.
  - It goes when the relay takes a later letter to them about that permit, when their company next answers that permit, or when they stop being its contact.
  - A letter that's still being tried, or was replaced or dropped, isn't a failure. If the relay's refusal may only mean a sending limit or a wrong setting, the letter is still being tried.
  - Only an open permit shows these lines, and only for a company that it still touches. They outlast a restart, and add nothing to the permit's log.
  - A letter that failed before failures were recorded gets no line.
- On a page, a date shows its year unless it's in the present year, both by the reader's clock. Mail always gives the year. A window gives it once, with its start.
- A date is offered as clear even if a clock change skips the splicer's From or Until on it. It's read as it would be if they typed it, with that time moved forward, and the offer shows the real times.
- "The reading that covers more" is only for weekly no-cut times. The ends of one that's set once are read on the contact's own clock, as a window's are, and shown back to them before it's saved.

### No-cut times and clear windows

- A no-cut time covers one circuit, but not its backup, or all that the company has or later gets. It may have a reason of up to 200 characters, which the crew reads. It's never edited, only removed and added again, and is then a new one.
  - It's once, from a start to a later end that hasn't passed, or weekly, on chosen weekdays, between two clock times in a named zone. That's the contact's own unless they change it.
  - A weekly one starts on each chosen weekday, and an end that isn't after its start is on the next day. Where a clock change repeats or skips a time, the reading that covers more is taken.
  - A company may have 50. One that has ended is gone, even for a job whose window it overlapped, and so is one whose circuit is removed.
  - Pages show one that's set once on the reader's clock, and a weekly one in its own zone.
- A permit runs into a no-cut time if it cuts a covered circuit in a window that overlaps it. Ends may touch, and sharing a tray doesn't count. The request can still be sent.
- The form names the owner, the time and the reason. So does the crew's page, and the owner's shows their own, while the permit can still be answered.
- "Consent anyway" makes an exception for that job alone, and for the times that were shown. It ends when the consent does. The log and the crew's page say "despite a no-cut time" with that consent, even once the time has gone.
- Either kind of consent is refused if the times that the job runs into have changed since they were shown. A refusal isn't.
- A new no-cut time takes back the company's consent to each job that runs into it and can still be answered, even one with an exception. Each is a refusal by that contact with the reason "No-cut time", which never waits for the limit on answers. A job that's under way goes on.
- The contact is first shown those jobs, and nothing is saved if one has joined the list, left it or been moved. Signing one doesn't change the list.
- If a job comes to run into a time in any other way, as when the server's clock goes back or a zone's rules change, it can't be signed or started until its owner takes consent back and gives it again.
- Removing a no-cut time changes no answer. Adding or removing one mails nobody, apart from what those refusals do.
- A window is clear if the form would warn of neither a no-cut time nor a conflict, even with an unsigned permit, and even if the owner has made an exception.
- While the typed window isn't clear, the forms to request and to change a permit offer the first three that are, or say "No clear window in the next 60 days". They have the splicer's clock times, on the 60 dates after the typed one, and may be requested. Choosing one only fills in the date.

### Handing a permit over

- Any open permit can be handed over, even one that's sent back, missed or under way. Nobody has to accept.
- It goes to another splicer, who is chosen by name. Disabled accounts, invited ones that haven't joined, and anyone whose signature stands on it aren't listed and are refused. If that leaves nobody, the page says "There's no other splicer".
- It's refused if the permit has changed hands since the page showed it, even if it has come back to the same splicer. No other change stops it, and it stops nobody's signature or answer.
- The new splicer has all that the old one had, including the splicer's mail, and is named on the permit's page, the board and History. The old one is like any other splicer. The log says who handed it from whom to whom.
- The new splicer is mailed that it "is now yours", and the old one that it "was handed to" them. Each mail gives the window, and the status as the permit's page has it. Like any other, it's replaced if the next about that permit comes before it has gone out.
- The old splicer isn't mailed if they did it themselves, are disabled, or are no longer one of the crew.

### The rest

- A window hasn't begun when it's proposed, starts within a year, and lasts up to 24 hours. One may start just as another ends.
- Pages show times on the reader's own clock, and mail shows them in UTC.
- An unsent request, change or circuit is kept on the device for that account, even through a sign-out, until it's sent or canceled.
- A request comes back as it was left on any later day, even with a date that was only suggested, or has passed. A form with nothing entered in it suggests tomorrow.
- A spare strand needs nobody's consent, so it lights at once. Adding one still cancels the signature.
- A request may be sent with a conflict. The form warns of it, and only signing is refused.
- A refusal needs a reason, and stands until its owner changes it or is asked afresh.
- A permit that's sent back loses its signature and keeps its consents. Saving it again returns it to the duty officer.
- If it's sent back after "Change" was opened, the splicer's next "Save and send" saves nothing, keeps their entries and brings the reason into view. The press after that saves.
- A permit whose window passes before work starts stays on the board as missed, until it's moved or withdrawn.
- A duty officer who reports a job finished is vouching that its strands are back in service.
- The kind of work can't be changed, since owners consented to it.
- A customer sees the closure's name, the kind of work, the window and their own strands. An unsigned job is just "Proposed" to them, whatever it's waiting on.
- Customers are mailed when they're asked or warned, and when the job changes for them, is approved, starts, finishes or is called off. Each mail about a job that touches them says how it stands. Its splicer is mailed when it becomes declined, sent back, signed, finished or withdrawn.
- Its splicer and the duty officers are mailed that it "has every consent" when it comes to wait for a signature, even if it's blocked. Each time it goes from "Blocked" to "Ready to sign", for any reason, they're mailed once that it "is ready to sign".
- Owners who haven't answered are reminded 24 hours before the window. The splicer or a duty officer can remind anyone who hasn't consented, once an hour. An owner with no contact isn't reminded either way.
- Finished and withdrawn permits move to History. A customer's first screen lists a job until 90 days after its window starts, and for as long as it's under way.
- A circuit has at most one backup, with the same owner. It's never edited, only removed and added again, and its backup goes first.
- A backup can't be removed while an open permit, even a missed one, cuts the circuit that it backs up, and the refusal names such a permit. Sharing a tray with that circuit doesn't count.
- The dialog for removing a circuit says "Any no-cut times for this circuit alone go with it."
- A contact who is disabled loses their company, and can only be given it back once they're enabled.
- Mail about a permit that hasn't gone out yet is replaced by the next to that reader about that permit. It's dropped if its reader is disabled, or their role or company changes.
