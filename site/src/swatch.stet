// A strand, as a dot of its jacket's color.
import ../../share/strands { Strand, jacket }

pub view Swatch(strand: Strand, is_lit: Bool = true) {
  live color = jacket(strand.fiber)

  <i class="swatch" class.lit={is_lit} data-jacket={@color.name} style.--jacket={@color.color}></i>
}

pub view StrandChip(strand: Strand) {
  <span class="strand-chip"><Swatch strand={strand}/>{strand.label()}</span>
}
