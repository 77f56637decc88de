// Steps for the claims on `decode`.

part of cartons

proof fn readings_are_the_labels(sampled: Grid, readings: [Reading]) {
  require every reading in readings {
    reading.is_true_of(sampled.turned_back_by(reading.quarter_turns))
  }

  require every turns in 0..4 {
    reader.misses_no_label(readings, sampled.turned_back_by(turns))
  }

  claim every label: Label {
    if could_be_in_some_turn(sampled, label) {
      any reading in readings { reading.is_of(label) }
    }
  }

  claim every reading in readings {
    is_only_record(reading, readings) == not could_be_other_record(sampled, reading.text)
  }
}
