// Steps for the claims on `encode` and `decode`, and for those in promise.stet.

part of cartons

proof fn readings_are_the_labels(sampled: Grid, readings: [Reading]) {
  require every reading in readings {
    reading.is_label and reading.is_true_of(sampled.turned_back_by(reading.quarter_turns))
  }

  require every turns in 0..4 {
    every label: DrawnSymbol {
      if could_be_label(sampled.turned_back_by(turns), label) {
        any reading in readings { reading.is_of(label, sampled.turned_back_by(turns)) }
      }
    }
  }

  claim every label: DrawnSymbol {
    if could_be_label_in_some_turn(sampled, label) {
      any reading in readings {
        reading.text == label.text and reading.blocks.layout == label.layout
      }
    }
  }

  claim every reading in readings {
    could_be_some_label(sampled)
      and if is_record(reading.text) { could_be_label_of_some_record(sampled) }
  }

  claim every reading in readings {
    is_only_record(reading, readings) == not could_be_label_of_other_record(sampled, reading.text)
  }

  // Each reading is of some label. Without this step, the proof takes a long search.
  prove every reading in readings {
    any label: DrawnSymbol {
      could_be_label_in_some_turn(sampled, label) and label.text == reading.text
    }
  }
}

proof fn same_format_counts_alike(upright: Grid, symbol: DrawnSymbol) {
  claim every other: DrawnSymbol {
    if reader.could_be_sound_symbol(upright, symbol)
        and reader.could_be_sound_symbol(upright, other)
        and other.format() == symbol.format() {
      damage.wrong_squares(upright, other.grid) == damage.wrong_squares(upright, symbol.grid)
        and damage.wrong_codewords(upright, other.grid)
          == damage.wrong_codewords(upright, symbol.grid)
        and every spare: Int {
          damage.is_spare(upright, other.grid, symbol.layout.level, spare)
            == damage.is_spare(upright, symbol.grid, symbol.layout.level, spare)
        }
    }
  } by {
    reader.one_sound_symbol_per_format(upright, other, symbol)
    damage.copies_count_alike(upright, other.grid, symbol.grid, symbol.layout.level)
  }
}

proof fn long_record_has_no_room(carton: Record) {
  require carton.flaw() is none
  claim if carton.text_size() > segments.max_text_size and carton.text() returns text {
    every layout: Layout { not writer.has_room(layout, text) }
  }

  if carton.text_size() > segments.max_text_size and carton.text() returns text {
    prove every layout: Layout { not writer.has_room(layout, text) } by {
      if writer.has_room(layout, text) { writer.room_is_limited(layout, text) }
    }
  }
}

proof fn squares_are_the_drawing(drawing: Grid) {
  require drawing.is_printable()
  claim if to_squares(drawing) returns squares {
    to_grid(squares, drawing.side()) returns printed and printed == drawing
  }

  if to_squares(drawing) returns squares and to_grid(squares, drawing.side()) returns printed {
    grid.same_squares_same_grid(printed, drawing)
  }
}

proof fn scan_has_room(scan: Scan, sampled: Grid) {
  require scan.is_true_of(sampled)
  claim writer.has_room(Layout { version: sampled.version, level: scan.level }, scan.text)
}
