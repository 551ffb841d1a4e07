// Says which no-cut times a job runs into.
import ../../src/no_cuts { NoCutRow }
import ./times

pub view NoCutList(no_cuts: List<NoCutRow>) {
  for no_cut in no_cuts {
    <div class="alert warning no-cut">
      <p>
        <strong>
          "{no_cut.owner} has a no-cut time for {no_cut.circuit else "all of its circuits"}: "
        </strong>
        "{times.schedule(no_cut.schedule)}."
        if not no_cut.reason.is_blank() { " “{no_cut.reason}”" }
      </p>
    </div>
  }
}
