// Has stet prove the package together with its laws. It looks for a file of this name.

part laws, lemmas/laws

import ./edit_kinds { carry_all, is_pushed_off_at }
import ./rangemap { Edit, EditListError, Piece, Range, RangeMap, can_bridge, bridging_adds }
