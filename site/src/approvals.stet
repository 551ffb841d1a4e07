// The people that a permit is routed to, in the order that they come.
import icons { Icon }
import ../../src/reminders
import ../../src/sheet { Party, Sheet }
import ./officer_card { OfficerCard }
import ./times

pub view Approvals(permit: Sheet) {
  live asked = permit.parties.filter(party => party.is_asked)
  live warned = permit.parties.filter(party => not party.is_asked)
  live agreed = @asked.count(party => party.verdict is some(:consented))

  <aside class="stack" aria-label="Approvals">
    <section class="card stack asked">
      <h2>"Must agree " <small>"{@agreed} of {@asked.size}"</small></h2>
      if @asked.is_empty() {
        <p class="muted">"Only spare strands are cut, so nobody is asked."</p>
      }
      for party in @asked key party.company.id {
        <PartyRow permit_id={permit.terms.id} party={party}/>
      }
    </section>
    <OfficerCard permit={permit}/>
    if not @warned.is_empty() {
      <section class="card stack warned">
        <h2>"Warned " <small>"for sharing a tray"</small></h2>
        for party in @warned key party.company.id {
          <PartyRow permit_id={permit.terms.id} party={party}/>
        }
      </section>
    }
  </aside>
}

view PartyRow(permit_id: Str, party: Party) {
  <div class="party">
    <strong>{party.company.name}</strong>
    match party.verdict {
      some(:consented) => <span class="status success">"Consented"</span>
      some(:declined(_)) => <span class="status danger">"Declined"</span>
      some(:acknowledged) => <span class="status success">"Seen"</span>
      none if party.is_asked => <span class="status warning">"Waiting"</span>
      none => <span class="status">"Not seen"</span>
    }
    <p>{party.circuits.join(", ")}</p>
    if party.is_exception {
      <p class="warning exception">"Consented despite a no-cut time"</p>
    }
    if party.verdict is some(:declined(reason)) { <blockquote>{reason}</blockquote> }
    if party.answered is some(answer) {
      <small>"{answer.name}, {times.day_and_clock(answer.at)}"</small>
    } else if party.company.contacts.is_empty() {
      <small class="danger">"Nobody answers for them yet. Ask an admin to invite a contact."</small>
    } else if party.is_asked {
      <small>"{party.company.contacts.join(", ")} {party.company.phone}"</small>
    }
    if party.verdict is not some(:consented) and party.reminded_at is some(at) {
      <small>"Reminded {times.day_and_clock(at)}"</small>
    }
    for i, failure in party.undelivered key i {
      <div class="undelivered">
        <small class="danger">"Mail to {failure.name} wasn't delivered"</small>
        <small>
          {times.day_and_clock(failure.at)}
          if not party.company.phone.is_blank() { " · Call {party.company.phone}" }
        </small>
      </div>
    }
    if party.may_remind {
      <button
        class="small"
        aria-label="Remind {party.company.name}"
        on.click={await Server.reminders.send(permit_id, party.company.id)}
      >
        <Icon name={icons.bell}/>"Remind"
      </button>
    }
  </div>
}
