// The spec's promise about a damaged label, and the words that `decode`'s claims use.

part of cartons

// A label from `encode` that's damaged within its capacity gives back its record, in any turn. The
// one exception is a grid that's within the capacity of another record's label too.
pub proof fn label_reads_back(
  carton: Record,
  permitted_side: Int,
  squares: [u8],
  quarter_turns: reader.QuarterTurns,
) {
  claim if encode(carton, permitted_side) returns symbol
      and to_grid(symbol.squares, symbol.side) returns printed
      and to_grid(squares, symbol.side) returns sampled
      and damage.is_within_capacity(sampled.turned_back_by(quarter_turns), printed, symbol.level) {
    if could_be_label_of_other_record(sampled, carton.text()) {
      decode(squares, symbol.side) fails :ambiguous
    } else {
      scan = decode(squares, symbol.side)
      scan.record == carton and scan.text == carton.text() and scan.level == symbol.level
    }
  }

  if carton.flaw() is none { record.text_reads_back(carton) }

  // What `encode` wrote is one of the labels that `decode`'s claims are about.
  if encode(carton, permitted_side) returns symbol
      and to_grid(symbol.squares, symbol.side) returns printed
      and to_grid(squares, symbol.side) returns sampled
      and damage.is_within_capacity(sampled.turned_back_by(quarter_turns), printed, symbol.level) {
    prove any label: DrawnSymbol {
      could_be_label_in_some_turn(sampled, label)
        and label.text == carton.text()
        and label.layout.level == symbol.level
    }
  }

  // A scan's level has room for its text, so it's no stronger than the one that `encode` chose.
  if encode(carton, permitted_side) returns symbol
      and to_grid(squares, symbol.side) returns sampled
      and decode(squares, symbol.side) returns scan {
    scan_has_room(scan, sampled)
    prove if scan.text == carton.text() { Int(scan.level) <= Int(symbol.level) }
  }
}

// That exception takes some damage. A label that's just as `encode` wrote it is always read.
pub proof fn clean_label_reads_back(carton: Record, permitted_side: Int) {
  claim if encode(carton, permitted_side) returns symbol {
    decode(symbol.squares, symbol.side) returns scan and scan.record == carton
  }

  if encode(carton, permitted_side) returns symbol
      and to_grid(symbol.squares, symbol.side) returns printed {
    damage.no_damage_is_within_capacity(printed, symbol.level)
    label_reads_back(carton, permitted_side, symbol.squares, 0)
  }
}

// The turn and the counts are those of the label that was printed, unless the grid is also within
// the capacity of a label for the same text in another turn, or under another mask.
pub proof fn counts_are_exact(
  squares: [u8],
  side: Int,
  label: DrawnSymbol,
  quarter_turns: reader.QuarterTurns,
) {
  claim if to_grid(squares, side) returns sampled
      and could_be_label(sampled.turned_back_by(quarter_turns), label)
      and not could_be_other_label_of_same_text(sampled, label, quarter_turns)
      and decode(squares, side) returns scan
      and scan.text == label.text
      and scan.level == label.layout.level {
    scan.quarter_turns == quarter_turns
      and scan.has_figures_of(label, sampled.turned_back_by(quarter_turns))
  }

  if to_grid(squares, side) returns sampled {
    same_format_counts_alike(sampled.turned_back_by(quarter_turns), label)
  }
}

// A grid "could be" a symbol if it's within that symbol's capacity.
spec fn could_be_label(upright: Grid, label: DrawnSymbol) -> Bool {
  reader.could_be_sound_symbol(upright, label) and pairs.is_label(label)
}

spec fn is_label_for(printed: Grid, text: [u8], level: Level) -> Bool {
  any label: DrawnSymbol {
    pairs.is_label(label)
      and label.grid == printed
      and label.text == text
      and label.layout.level == level
  }
}

spec fn Scan.is_true_of(self, sampled: Grid) -> Bool {
  upright = sampled.turned_back_by(@quarter_turns)
  0 <= @quarter_turns < 4 and any label: DrawnSymbol {
    could_be_label(upright, label)
      and @text == label.text
      and @level == label.layout.level
      and @has_figures_of(label, upright)
  }
}

spec fn Scan.has_figures_of(self, label: DrawnSymbol, upright: Grid) -> Bool {
  @repaired_squares == damage.wrong_squares(upright, label.grid)
    and @repaired_codewords == damage.wrong_codewords(upright, label.grid)
    and @unsure_squares == damage.unsure_squares(upright)
    and @unsure_codewords == damage.unsure_codewords(upright)
    and damage.is_spare(upright, label.grid, label.layout.level, @spare)
}

spec fn Scan.overstates_nothing(self, sampled: Grid) -> Bool {
  every quarter_turns in 0..4 {
    upright = sampled.turned_back_by(quarter_turns)
    every label: DrawnSymbol {
      if could_be_label(upright, label) and label.text == @text and label.layout.level == @level {
        @repaired_squares <= damage.wrong_squares(upright, label.grid)
      }
    }
  }
}

spec fn could_be_label_in_some_turn(sampled: Grid, label: DrawnSymbol) -> Bool {
  any quarter_turns in 0..4 { could_be_label(sampled.turned_back_by(quarter_turns), label) }
}

spec fn could_be_some_label(sampled: Grid) -> Bool {
  any label: DrawnSymbol { could_be_label_in_some_turn(sampled, label) }
}

spec fn could_be_label_of_some_record(sampled: Grid) -> Bool {
  any label: DrawnSymbol {
    could_be_label_in_some_turn(sampled, label) and is_record(label.text)
  }
}

spec fn could_be_label_of_other_record(sampled: Grid, text: [u8]) -> Bool {
  any other: DrawnSymbol {
    could_be_label_in_some_turn(sampled, other) and is_record(other.text) and other.text != text
  }
}

spec fn could_be_sound_symbol_of_other_record(sampled: Grid, text: [u8]) -> Bool {
  any other: DrawnSymbol {
    is_record(other.text) and other.text != text and any turns in 0..4 {
      reader.could_be_sound_symbol(sampled.turned_back_by(turns), other)
    }
  }
}

spec fn could_be_other_label_of_same_text(
  sampled: Grid,
  label: DrawnSymbol,
  quarter_turns: Int,
) -> Bool {
  any other: DrawnSymbol {
    other.text == label.text and other.layout == label.layout and any turns in 0..4 {
      could_be_label(sampled.turned_back_by(turns), other)
        and (turns != quarter_turns or other.mask != label.mask)
    }
  }
}

spec fn is_record(text: [u8]) -> Bool { record.parse(text) is not none }
