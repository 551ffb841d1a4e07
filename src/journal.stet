// A permit's log, in words.
import server/backend { User }
import ../share/job { Span }
import ../share/strands { Strand }
import ./account
import ./log { Event }
import ./state { as_crew, Crew, State }

// The page writes out `window` after `text`, since only it knows the reader's time zone.
pub data Line { at: Moment, text: Text, window: Span?, quote: Text }

// Gives the newest first.
export query of_permit(user: User, db: State, id: Text) -> List<Line> {
  crew = as_crew(user)
  db.log_of(crew, id).reversed().map(entry => Line {
    at: entry.stamp.at,
    text: in_words(db, crew, account.name_of(db, entry.stamp.user_id), entry.event),
    window: match entry.event {
      :requested(window) | :moved(window) => window
      else => none
    },
    quote: match entry.event {
      :answered(_, :declined(reason)) => reason
      :sent_back(words) | :finished(words) => words
      else => ""
    },
  })
}

fn in_words(db: State, crew: Crew, who: Str, event: Event) -> Text {
  match event {
    :requested(_) => "{who} requested the permit for"
    :added(strands) => "{who} added {listed(strands)}"
    :dropped(strands) => "{who} dropped {listed(strands)}"
    :moved(_) => "{who} cleared every consent by moving the window to"
    :noted => "{who} changed the notes"
    :answered(id, :consented) => "{who} consented for {db.company(crew, id).name}"
    :consented_anyway(id) => "{who} consented for {db.company(crew, id).name} despite a no-cut time"
    :answered(id, :declined(_)) => "{who} declined for {db.company(crew, id).name}"
    :answered(id, :acknowledged) => "{who} saw the warning for {db.company(crew, id).name}"
    :reminded(id) if who.is_empty() => "{db.company(crew, id).name} was reminded automatically"
    :reminded(id) => "{who} reminded {db.company(crew, id).name}"
    :signed => "{who} signed the permit"
    :signature_canceled => "The signature was canceled"
    :sent_back(_) => "{who} sent the permit back"
    :resubmitted => "{who} returned it to the duty officer"
    :started => "{who} opened the closure"
    :finished(_) => "{who} reported the job finished"
    :withdrawn => "{who} withdrew the permit"
    :handed_over(from_id, to_id) => {
      (from, to) = (account.name_of(db, from_id), account.name_of(db, to_id))
      "{who} handed the permit from {from} to {to}"
    }
  }
}

fn listed(strands: [Strand]) -> Text { strands.map(strand => strand.label()).join(", ") }
