// Decides whether one shot lines up with another. Their bands have to match, with the food in the
// same places and no turn left uncorrected.

import ./pair { Estimate, SplitPair }
import ./turns { Turn, no_turn }
import ./verdict { Verdict }

// An accepted placement leads from one shot, the picture, into the other.
pub data Link {
  verdict: Verdict,
  // An excluded link has a turn only if that's too far.
  turn: Turn = no_turn,
  is_on_cloth: Bool = false,
  // The shots match by the plate alone.
  has_other_food: Bool = false,
  // How much the plainer of the two has that could show a turn, before any painting.
  own_leverage: F64 = 0.0,
  // The rest are measured only if it's accepted. This is how many bands the fit was refined on.
  shared_bands: Int = 0,
  // The shot's slopes have this many times as much energy as the picture's.
  sharper_by: F32 = 1.0,
  // How much the shots have in common that could show a turn.
  leverage: F64 = 0.0,
}

// The shots are painted if their glints have been painted over.
pub fn Link.new(split: SplitPair, is_painted: Bool) -> Link {
  Estimate { found, turn } = split.align(is_painted)
  matched = found else return excluded(turn)
  (placement, is_on_cloth) = (matched.fit.placement, matched.is_mostly_cloth)
  food = split.compare_food(placement, is_on_cloth)

  // Blur is put down to levels only when those agree closely, food and all.
  if (food.has_moved and not matched.is_in_levels) or split.is_spun(placement) {
    return Link {
      ..excluded(turn),
      verdict: :excluded(:no_match),
      is_on_cloth,
      has_other_food: true,
    }
  }

  if turn.is_too_far { return Link { ..excluded(turn), is_on_cloth } }
  if split.hidden_turn(placement) is some(hidden) {
    return Link { ..excluded(hidden), is_on_cloth }
  }

  Link {
    verdict: :accepted(placement),
    turn,
    is_on_cloth,
    shared_bands: matched.shared_bands,
    sharper_by: food.sharper_by,
    leverage: split.leverage(placement),
  }
}

fn excluded(turn: Turn) -> Link {
  if turn.is_too_far {
    Link { verdict: :excluded(:turned), turn }
  } else {
    Link { verdict: :excluded(:no_match) }
  }
}

pub fn Link.is_plainly_too_far(self) -> Bool { @turn.is_too_far and @turn.evidence == :plain }

// Whether the shots matched mostly by what's round, which would match at any turn.
pub fn Link.is_loose(self) -> Bool {
  @verdict is :accepted(_)
    and @turn.evidence != :plain
    and @leverage < turns.shared_leverage * @own_leverage
}

pub fn Link.is_in_doubt(self) -> Bool { @turn.evidence == :doubtful }
