# Notes

No question about the spec is open.

## Rules that must always hold

Each of these holds even when several people act at the same moment.

### People and the network

| Person | Sees | Does |
|-|-|-|
| Splicer | The network, every no-cut time, and every permit | Requests permits. Changes, withdraws, starts, finishes and hands over their own, and reminds its owners |
| Duty officer | The same | Signs a permit or sends it back, and reminds its owners. Withdraws, finishes or hands over one for a splicer who can't |
| Customer contact | Their company's circuits and no-cut times, and the jobs that cut those circuits or open their trays | Consents, declines, acknowledges a warning, and adds and removes no-cut times, for that company |
| Admin | The network, every no-cut time, every permit, and people's addresses | Gives out roles, records the network and loads the sample. Never requests, consents or signs |
| Anyone else who has joined | Nothing | Waits for an admin to give them a role or a company |

1. Nobody sees or does more than this table gives them. Splicers, duty officers and admins are "the crew".
2. The circuits in a tray don't change while a permit for that tray is open.
3. A circuit that an open permit cuts never loses its backup.

### Consent and signature

4. The strands decide who is asked. The owner of each circuit that's cut must agree, and the owner of any other circuit in those trays is warned, but can't hold the job up.
5. Nobody answers for a company but its own contacts.
6. Only a duty officer signs, and nobody signs or sends back a permit that is or has been theirs.
7. The duty officer signs last: no permit has a signature while an owner hasn't agreed.
8. A circuit and its backup are never cut at the same time: not by one signed permit, not by two whose windows overlap, and not by two jobs that are under way.
9. Nobody agrees to, or signs, strands or a window that they weren't shown. Nor does anyone sign, change or withdraw a permit that's been sent back without being shown why.

### Handovers

10. A permit has just one splicer at any moment, and only that splicer or a duty officer hands it over.
11. A handover changes no strand, window, note, answer, exception, signature or status. Customers' pages and mail are as if it hadn't happened.
12. A permit is never handed to someone whose signature stands on it.

### Changing a permit

13. Only its splicer changes a permit's strands or window, and not once work has started.
14. Moving the window clears every consent, and the signature.
15. Adding strands cancels the signature, and asks their owners afresh. Everyone else's answer stands, but an owner who is only warned has to see the warning again if another of their trays is opened.
16. Nothing cancels a signature but a moved window, an added strand, a consent that's taken back, or a duty officer who sends the permit back.
17. The crew can always read the notes that a signature was given for.

### The work

18. Work starts only on a signed permit, inside its window. A permit is never deleted, and a closed one never changes.

### No-cut times

19. Only a company's own contacts add or remove its no-cut times.
20. No job is signed or started with a cut in an owner's no-cut time, unless that owner was shown that time and consented anyway.
21. Each window that's offered is clear, and no earlier clear date is passed over.

### The log

22. Each step is logged, and a log is only added to. Each entry, answer and signature has whoever made it, and when.

### Mail

23. A customer's last mail about a job has its latest news, apart from what that contact did themselves.
24. When a permit becomes ready to sign, its splicer and the duty officers are mailed, apart from whoever caused it.
25. Mail to an owner whom an open permit asks or warns is never given up without the crew being shown that.
26. A failed letter never changes a consent, a signature or what anyone may do.

### Privacy

27. A customer never learns who shares the cable: no other company's name, circuit, strand, answer, no-cut time or exception. Nor do they learn whose mail failed, that a job's notes changed, or anything that the crew typed about a job, since that could name one. They may know that a job lost its signature, but not why.

## Other rules that a user would notice

### People and the network

- A contact who is disabled loses their company, and can only be given it back once they're enabled.
- A circuit has at most one backup, with the same owner. It's never edited, only removed and added again, and its backup goes first.
- The refusal to remove a backup names an open permit that cuts its circuit. A missed permit counts, and one that only shares a tray doesn't.

### Requesting and changing a permit

- A window hasn't begun when it's proposed, starts within a year, and lasts up to 24 hours. One may start just as another ends.
- A spare strand needs nobody's consent, so it lights at once. Adding one still cancels the signature.
- A request may be sent with a conflict, or into a no-cut time. The form warns of each.
- Dropping strands cancels nothing. An owner who has agreed, and gets another strand cut, is asked afresh about all of their strands.
- The kind of work can't be changed, since owners consented to it.
- An unsent request, change or circuit is kept on the device for that account, even through a sign-out, until it's sent or canceled.
- A request comes back as it was left on any later day, even with a date that was only suggested, or has passed. A form with nothing entered in it suggests tomorrow.

### Consent and signature

- A refusal needs a reason, and stands until its owner changes it or is asked afresh.
- An owner may take consent back until work starts.
- A company may answer one question twenty times, and then once an hour. Taking consent back never waits.
- A permit that's sent back keeps its consents, and saving it again returns it to the duty officer. Any duty officer who has been shown the reason may also sign it as it is.
- If it's sent back after "Change" was opened, the splicer's next "Save and send" saves nothing, keeps their entries and brings the reason into view. The press after that saves.
- Changing the notes mails nobody. While a signed permit's notes differ from those that were signed, even once it's closed, the crew's page says so beside the signature, and shows the signed notes, or that there were none. A new signature covers the notes as they are then. One from before signed notes were kept covers the notes as they were at that upgrade.

### Handovers

- Any open permit can be handed over, even one that's sent back, missed or under way. Nobody has to accept.
- It goes to another splicer, who is chosen by name. Disabled accounts, invited ones that haven't joined, and anyone whose signature stands on it aren't listed and are refused. If that leaves nobody, the page says "There's no other splicer".
- Someone may start a permit that has their own signature if an earlier release handed it to them. A duty officer can send such a permit back, or hand it to someone else.
- A handover is refused if the permit has changed hands since the page showed it, even if it has come back to the same splicer. No other change stops it, and it stops nobody's signature or answer.
- The new splicer has all that the old one had, including the splicer's mail, and is named on the permit's page, the board and History. The log says who handed it from whom to whom.

### The work

- A permit whose window passes before work starts stays on the board as missed, until it's moved or withdrawn. Until then, a signed one still blocks another whose window overlaps.
- A job that overruns is still "cut" until it's reported finished, and its circuits' backups can't be cut meanwhile. A duty officer who reports a job finished is vouching that its strands are back in service.
- Finished and withdrawn permits move to History.

### No-cut times

- A no-cut time covers one circuit, but not its backup, or all that the company has or later gets. It may have a reason of up to 200 characters, which the crew reads. It's never edited, only removed and added again, and is then a new one.
- One that's set once has a start, and a later end that hasn't passed. Those are read on the contact's own clock, as a window's are, and shown back to them before it's saved.
- A weekly one runs between two clock times in a named zone, which is the contact's own unless they change it. It starts on each chosen weekday, and an end that isn't after its start is on the next day. Where a clock change repeats or skips a time, the reading that covers more is taken.
- A company may have 50. One that has ended is gone, even for a job whose window it overlapped. So is one whose circuit is removed, as the dialog for removing a circuit says.
- A permit runs into a no-cut time if it cuts a covered circuit in a window that overlaps it. Ends may touch, and sharing a tray doesn't count.
- The form names the owner, the time and the reason. So does the crew's page, and the owner's shows their own, while the permit can still be answered.
- "Consent anyway" makes an exception for that job alone, and for the times that were shown. It ends when the consent does. The log and the crew's page say "despite a no-cut time" with that consent, even once the time has gone.
- Either kind of consent is refused if the times that the job runs into have changed since they were shown. A refusal isn't.
- A new no-cut time takes back the company's consent to each job that runs into it and can still be answered, even one with an exception. Each is a refusal by that contact with the reason "No-cut time". A job that's under way goes on.
- The contact is first shown those jobs, and nothing is saved if one has joined the list, left it or been moved. Signing one doesn't change the list.
- If a job comes to run into a time in any other way, as when the server's clock goes back or a zone's rules change, it can't be signed or started until its owner takes consent back and gives it again.
- Removing a no-cut time changes no answer. Adding or removing one mails nobody, apart from what those refusals do.

### Clear windows

- A window is clear if the form would warn of neither a no-cut time nor a conflict, even with an unsigned permit, and even if the owner has made an exception.
- While the typed window isn't clear, the forms to request and to change a permit offer the first three that are, or say "No clear window in the next 60 days". They have the splicer's clock times, on the 60 dates after the typed one, and may be requested. Choosing one only fills in the date.
- If a clock change skips the splicer's From or Until on such a date, that time is moved forward as it would be if they typed it, and the offer shows the real times.

### Mail

- Customers are mailed when they're asked or warned, and when the job changes for them, is approved, starts, finishes or is called off. Each mail about a job that touches them says how it stands.
- A permit's splicer is mailed when it becomes declined, sent back, signed, finished or withdrawn.
- Its splicer and the duty officers are mailed that it "has every consent" when it comes to wait for a signature, even if it's blocked. Each time it goes from "Blocked" to "Ready to sign", for any reason, they're mailed once that it "is ready to sign".
- After a handover, the new splicer is mailed that it "is now yours", and the old one that it "was handed to" them, unless the old one is disabled or no longer one of the crew. Each mail gives the window, and the status as the permit's page has it.
- Nobody is mailed about what they did themselves.
- Owners who haven't answered are reminded 24 hours before the window. The splicer or a duty officer can remind anyone who hasn't consented, once an hour. An owner with no contact isn't reminded either way.
- Mail about a permit that hasn't gone out yet is replaced by the next to that reader about that permit. It's dropped if its reader is disabled, or their role or company changes.

### Mail that isn't delivered

- Mail is tried for three days, and not again if the relay refuses it. If that refusal may only mean a sending limit or a wrong setting, the letter is still tried. One that's replaced or dropped isn't a failure.
- When a letter about a permit to a customer's contact is refused or given up, the crew's page for that permit says so beside their company, whatever it has answered. Each contact has their own line, with the time of the latest failure and the company's phone number.
- The line goes when the relay takes a later letter to them about that permit, when their company next answers that permit, or when they stop being its contact.
- Only an open permit shows these lines, and only for a company that it still asks or warns. They outlast a restart, and add nothing to the permit's log.

### What customers see

- A customer sees the closure's name, the kind of work, the window and their own strands. An unsigned job is just "Proposed" to them, whatever it's waiting on.
- Their first screen lists a job until 90 days after its window starts, and for as long as it's under way.

### Dates and times

- Pages show times on the reader's own clock, apart from a weekly no-cut time, which is in its own zone. Mail shows them in UTC.
- On a page, a date shows its year unless it's in the present year, both by the reader's clock. Mail always gives the year. A window gives it once, with its start.
