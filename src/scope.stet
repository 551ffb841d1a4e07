// Whose traffic a choice of strands touches, and so who has a say.
import ../share/strands { Strand, TrayNumber }
import ./plant { Splice }

// `cuts` are those of the `strands` that carry a circuit, and `neighbors` are the other live
// strands in their trays. It's saved with the permit, so a finished job still shows what it
// touched.
pub data Scope { strands: List<Strand>, cuts: List<Splice>, neighbors: List<Splice> }

pub type Standing = asked | warned | untouched

// `splices` are all of the closure's.
pub fn scope_of(splices: [Splice], strands: [Strand]) -> Scope {
  claim result.strands == strands
  claim every splice: Splice {
    result.cuts.has(splice) == (splices.has(splice) and strands.has(splice.strand))
  }

  claim every splice: Splice {
    result.neighbors.has(splice)
      == (splices.has(splice)
        and not strands.has(splice.strand)
        and (any marked in strands { marked.tray == splice.strand.tray }))
  }

  Scope {
    strands: copy strands,
    cuts: splices.filter(splice => strands.has(splice.strand)),
    neighbors: splices.filter(splice => {
      not strands.has(splice.strand) and strands.any(marked => marked.tray == splice.strand.tray)
    }),
  }
}

pub fn Scope.standing(self, company_id: Str) -> Standing {
  claim (result is :asked) == (any cut in @cuts { cut.owner_id == company_id })
  claim (result is :untouched)
    == (result is not :asked and (every near in @neighbors { near.owner_id != company_id }))

  if @cuts.any(cut => cut.owner_id == company_id) { return :asked }
  if @neighbors.any(near => near.owner_id == company_id) { :warned } else { :untouched }
}

// The ids of the companies that are asked or warned, each once, with those who are asked first.
pub fn Scope.company_ids(self) -> List<Text> {
  claim every id: Text { result.has(id) == (@standing(id) is not :untouched) }

  var ids = List<Text>()
  for splice in @cuts + @neighbors {
    if not ids.has(splice.owner_id) { ids.push(splice.owner_id) }
  }

  ids
}

pub fn Scope.trays(self) -> List<TrayNumber> {
  Map.of(@strands, strand => (strand.tray, true)).keys()
}

// Whether this cuts a strand of the company's that `earlier` didn't.
pub fn Scope.cuts_more_of(self, company_id: Str, earlier: Scope) -> Bool {
  @cuts.any(cut => cut.owner_id == company_id and not earlier.cuts.has(cut))
}

// Whether the company is only warned, and of a strand that `earlier` didn't put at risk.
pub fn Scope.warns_of_more(self, company_id: Str, earlier: Scope) -> Bool {
  @standing(company_id) is :warned
    and @neighbors.any(near => near.owner_id == company_id and not earlier.neighbors.has(near))
}

// Whether everything that this cuts was in `earlier` too.
pub fn Scope.is_within(self, earlier: Scope) -> Bool {
  @strands.all(strand => earlier.strands.has(strand)) and @cuts.all(cut => earlier.cuts.has(cut))
}

// Whether one strand is a circuit's and the other is its backup's.
pub fn are_twins(a: Splice, b: Splice) -> Bool {
  a.pair_id == b.pair_id and a.circuit_id != b.circuit_id
}

pub fn Scope.cuts_twin_of(self, other: Scope) -> Bool {
  @cuts.any(ours => other.cuts.any(theirs => are_twins(ours, theirs)))
}
