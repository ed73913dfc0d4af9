// A file's definitions as formulas, for what has to be traced back to a definition.
import ./formulas { Formula }
import ./layouts { Layout, Searched }

// It has a formula for each definition, in the same order.
pub data Translation {
  formulas: Frozen<List<Formula>>,
  searched: List<Searched>,

  // What each definition raises to the power 0. Its formula leaves that out, to save the work.
  dropped_bases: Map<Size, List<Formula>>,
}

pub fn Translation.layout(self) -> Layout { Layout(@formulas, @searched) }

// Returns formulas with the same values, which still have all that their definitions are written
// with. Each base that was dropped is added, times a power of q that's out of any search's reach.
pub fn Translation.as_written(self) -> Frozen<List<Formula>> {
  var all = copy @formulas
  for index, bases in @dropped_bases {
    all.edit_value(list => {
      unreached = bases.map(base => Formula.raised(base, Size.largest()))
      list[index] = :sum([replace(edit list[index], :sum([]))] + unreached)
    })
  }

  all
}
