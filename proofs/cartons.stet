// Steps for the claims on `decode`, and for those in promise.stet.

part of cartons

proof fn readings_are_the_labels(sampled: Grid, readings: [Reading]) {
  require every reading in readings {
    not reading.is_weaker and reading.is_true_of(sampled.turned_back_by(reading.quarter_turns))
  }

  require every turns in 0..4 {
    every label: Label {
      if could_be_label(sampled.turned_back_by(turns), label) {
        any reading in readings { reading.is_of(label, sampled.turned_back_by(turns)) }
      }
    }
  }

  claim every label: Label {
    if could_be_in_some_turn(sampled, label) {
      any reading in readings {
        reading.text == label.text and reading.blocks.layout == label.layout
      }
    }
  }

  claim every reading in readings {
    is_only_record(reading, readings) == not could_be_other_record(sampled, reading.text)
  }
}

proof fn same_format_counts_alike(upright: Grid, label: Label) {
  claim every other: Label {
    if reader.could_be(upright, label)
        and reader.could_be(upright, other)
        and other.format() == label.format() {
      damage.wrong_squares(upright, other.symbol) == damage.wrong_squares(upright, label.symbol)
        and damage.wrong_codewords(upright, other.symbol)
          == damage.wrong_codewords(upright, label.symbol)
        and every spare: Int {
          damage.is_spare(upright, other.symbol, label.layout.level, spare)
            == damage.is_spare(upright, label.symbol, label.layout.level, spare)
        }
    }
  } by {
    reader.one_label_per_format(upright, other, label)
    damage.copies_count_alike(upright, other.symbol, label.symbol, label.layout.level)
  }
}

proof fn long_record_has_no_room(carton: Record) {
  require carton.flaw() is none
  claim if carton.text_size() > segments.max_text_size and carton.text() returns text {
    every layout: Layout { not writer.has_room(layout, text) }
  }

  if carton.text_size() > segments.max_text_size and carton.text() returns text {
    prove every layout: Layout { not writer.has_room(layout, text) } by {
      if writer.has_room(layout, text) { writer.room_is_limited(layout, text) }
    }
  }
}

proof fn scan_has_room(scan: Scan, sampled: Grid) {
  require scan.is_true_of(sampled)
  claim writer.has_room(Layout { version: sampled.version, level: scan.level }, scan.text)

  prove every label: Label {
    if label.is_well_formed() { writer.has_room(label.layout, label.text) }
  } by {
    writer.label_has_room(label)
  }
}
