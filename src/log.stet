// What has happened to a permit. Only the crew sees this.
import ../share/job { Span }
import ../share/strands { Strand }
import ./permit { Stamp, Verdict }

pub type Event =
  | requested(Span)
  | added(List<Strand>)
  | dropped(List<Strand>)
  | moved(Span)
  | noted
  | answered(company_id: Text, verdict: Verdict)
  | reminded(company_id: Text)
  | signed
  | signature_canceled
  | sent_back(reason: Text)
  | resubmitted
  | started
  | finished(report: Text)
  | withdrawn
  | consented_anyway(company_id: Text)  // in place of `answered`
  | handed_over(from_id: Text, to_id: Text)

pub data Entry { stamp: Stamp, event: Event }
