// Made-up jobs on the sample network, at every stage and with each kind of conflict.
import server/backend { Tx }
import ../share/job { Span, Work }
import ../share/strands { Strand }
import ./log { Entry }
import ./permit { Answer, Permit, Stamp, Verdict }
import ./sample { Sampler }
import ./sample_network { Site }
import ./scope { scope_of }
import ./state { Crew, State }

// One thing that someone did after the request.
type Deed =
  | consents(Sampler)
  | declines(Sampler, Text)
  | sees(Sampler)
  | signs
  | works(report: Text)

// Each of `pairs` is a tray and the first of two fibers. `hours` count from last midnight.
data Story {
  splicer: Sampler,
  site: Site,
  work: Work,
  pairs: List<(Int, Int)>,
  hours: (Int, Int),
  notes: Text,
  deeds: List<Deed>,
}

fn stories(this_hour: Int) -> List<Story> {
  [
    Story {
      splicer: :sam,
      site: :bridge,
      work: :repair,
      pairs: [(3, 3)],
      hours: (-49, -46),
      notes: "High loss on the campus pair since the storm.",
      deeds: [:consents(:alma), :signs, :works("Water in tray 3. Re-spliced both, now 0.03 dB.")],
    },
    // Its window is open, so that it can be started at once.
    Story {
      splicer: :sam,
      site: :yard,
      work: :inspection,
      pairs: [(3, 5)],
      hours: (this_hour, this_hour + 6),
      notes: "The cameras drop out when a freight train passes.",
      deeds: [:consents(:tran), :signs],
    },
    // The first of these has the night, and so blocks the second.
    Story {
      splicer: :sam,
      site: :mill,
      work: :move,
      pairs: [(1, 1), (1, 7)],
      hours: (47, 51),
      notes: "Moving the cable clear of the new water main.",
      deeds: [:consents(:bea), :sees(:hugo), :consents(:kit), :signs],
    },
    Story {
      splicer: :tess,
      site: :yard,
      work: :resplice,
      pairs: [(1, 1)],
      hours: (49, 53),
      notes: "The sleeves in tray 1 are cracked.",
      deeds: [:consents(:bea), :sees(:tran)],
    },
    // Only the hospital is holding this one up.
    Story {
      splicer: :sam,
      site: :bridge,
      work: :move,
      pairs: [(1, 1), (1, 3), (1, 9), (2, 1)],
      hours: (70, 76),
      notes: "The bridge bearings are being replaced, and the cable moves to the new duct.",
      deeds: [:consents(:kit), :consents(:bea), :consents(:tran)],
    },
    // Either of these can be signed, but not both.
    Story {
      splicer: :sam,
      site: :mill,
      work: :connection,
      pairs: [(2, 1), (2, 5)],
      hours: (96, 100),
      notes: "A new drop for the tram stop.",
      deeds: [:consents(:tran)],
    },
    Story {
      splicer: :tess,
      site: :quarry,
      work: :repair,
      pairs: [(1, 7), (1, 11)],
      hours: (95, 98),
      notes: "Squirrel damage at the cable entry.",
      deeds: [:consents(:tran), :consents(:kit)],
    },
    // This cuts both of the hospital's paths by itself.
    Story {
      splicer: :tess,
      site: :gate,
      work: :resplice,
      pairs: [(1, 1), (2, 1)],
      hours: (143, 146),
      notes: "Replacing the pedestal, which a van backed into.",
      deeds: [
        :declines(:hugo, "That's both of our imaging links. Please do them on separate nights."),
      ],
    },
  ]
}

// `user_ids` has the account of each of the sample's people, by their name.
pub fn add(edit db: State, edit tx: Tx, crew: Crew, user_ids: Map<Text, Text>, midnight: Moment) {
  claim db.follows(old db)

  for story in stories((tx.now - midnight).ms() / 3_600_000) {
    window = Span { start: midnight + 1h * story.hours.0, end: midnight + 1h * story.hours.1 }
    splicer_id = id_of(user_ids, story.splicer)
    scope = scope_of(db.splices(crew, story.site.name), strands_in(story.pairs))
    var permit = Permit {
      closure_id: story.site.name,
      splicer_id,
      work: story.work,
      notes: story.notes,
      window,
      scope,
    }

    asked_at = min(tx.now, window.start) - 20h
    var entries: List<Entry> = [
      Entry { stamp: Stamp { user_id: splicer_id, at: asked_at }, event: :requested(window) },
    ]
    for i, deed in story.deeds {
      invariant permit.earlier_notes is none
      invariant every entry in entries { entry.event is not :reminded(_) }

      entries.append(act_out(edit permit, deed, user_ids, asked_at + 97m * (i + 1)))
    }

    id = db.new_permit_id(edit tx)
    db.put_sample_permit(id, permit)
    for entry in entries { db.add_entry(edit tx, id, entry) }
  }
}

fn strands_in(pairs: [(Int, Int)]) -> List<Strand> {
  pairs.flat_map(((tray, first)) => [
    Strand { tray, fiber: first },
    Strand { tray, fiber: first + 1 },
  ])
}

fn id_of(user_ids: Map<Text, Text>, person: Sampler) -> Text {
  user_ids.get(person.name) else panic("each of them has an account")
}

// Changes the permit as the deed would have, and returns what that would have logged.
fn act_out(edit permit: Permit, deed: Deed, user_ids: Map<Text, Text>, at: Moment) -> List<Entry> {
  match deed {
    :consents(person) =>
      answer(edit permit, person, :consented, Stamp { user_id: id_of(user_ids, person), at })
    :declines(person, reason) =>
      answer(edit permit, person, :declined(reason), Stamp { user_id: id_of(user_ids, person), at })
    :sees(person) =>
      answer(edit permit, person, :acknowledged, Stamp { user_id: id_of(user_ids, person), at })
    :signs => {
      stamp = Stamp { user_id: id_of(user_ids, :dana), at }
      permit.review = :signed(stamp)
      [Entry { stamp, event: :signed }]
    }
    :works(report) => {
      permit.progress = :finished
      (user_id, window) = (permit.splicer_id, permit.window)
      [
        Entry { stamp: Stamp { user_id, at: window.start + 12m }, event: :started },
        Entry { stamp: Stamp { user_id, at: window.end - 40m }, event: :finished(report) },
      ]
    }
  }
}

fn answer(edit permit: Permit, person: Sampler, verdict: Verdict, stamp: Stamp) -> List<Entry> {
  company_id = person.company_id else panic("only contacts answer")
  permit = permit.answered(company_id, Answer { verdict, stamp })
  [Entry { stamp, event: :answered(company_id, verdict) }]
}
