// One permit, as the crew sees it: its trays on one side, and who has yet to agree on the other.
import ../../share/status { Status }
import ../../src/journal { Line }
import ../../src/sheet { Sheet }
import ./approvals { Approvals }
import ./conflict_list { ConflictList }
import ./layout { Shell }
import ./no_cut_list { NoCutList }
import ./permit_buttons { PermitButtons }
import ./times
import ./tray_diagram { Legend, Trays }

view PermitScreen(id: Text) at "/permits/{id}" in Shell {
  live permit = await Server.sheet.one(id)
  live lines = await Server.journal.of_permit(id)

  <title>"{id}, {@permit.closure}"</title>
  <header>
    <hgroup>
      <h1>{@permit.closure} <StatusBadge status={@permit.status}/></h1>
      <p><span class="reference">{id}</span> " · {@permit.place}"</p>
    </hgroup>
    <PermitButtons permit={@permit}/>
  </header>
  <Facts permit={@permit}/>
  <div class="workbench">
    <div class="stack">
      <NoCutList no_cuts={@permit.no_cuts}/>
      <ConflictList conflicts={@permit.conflicts}/>
      <Trays trays={@permit.trays}/>
      <Legend/>
    </div>
    <Approvals permit={@permit}/>
    <Journal lines={@lines}/>
  </div>
}

pub view StatusBadge(status: Status) { <span class="badge {status.tone}">{status.label}</span> }

view Facts(permit: Sheet) {
  live plan = permit.terms.plan

  <dl class="facts">
    <div><dt>"Window ({times.zone_name()})"</dt><dd>{times.window(@plan.window)}</dd></div>
    <div><dt>"Work"</dt><dd>{permit.work.label}</dd></div>
    <div><dt>"Cuts"</dt><dd>{@plan.strands.size.with_noun("strand", "strands")}</dd></div>
    <div><dt>"Splicer"</dt><dd>{permit.splicer}</dd></div>
    if not @plan.notes.is_blank() {
      <div class="notes"><dt>"Notes for the crew"</dt><dd>{@plan.notes}</dd></div>
    }
  </dl>
}

view Journal(lines: List<Line>) {
  <section class="log">
    <h2>"Log"</h2>
    <ol>
      for i, line in lines key i {
        <li>
          <small>{times.day_and_clock(line.at)}</small>
          <div>
            <p>
              {line.text}
              if line.window is some(window) { " {times.window(window)}" }
            </p>
            if not line.quote.is_blank() { <blockquote>{line.quote}</blockquote> }
          </div>
        </li>
      }
    </ol>
  </section>
}
