// Why time can be added up a change at a time, and not a step at a time.

part of tempo

// Time passes at one tempo from a change until the next.
proof fn keeps_its_tempo(changes: [TempoChange], passed: Size, step: Int) {
  require are_in_order(changes), passed <= changes.size

  spec from = if passed == 0 { 0 } else { changes[passed - 1].tick * 16 }
  spec tempo = if passed == 0 { 500_000 } else { changes[passed - 1].tempo }

  require from <= step, passed == changes.size or step <= changes[passed].tick * 16

  claim exact_time(changes, step) == exact_time(changes, from) + (step - from) * tempo

  decreases step - from

  if step > from { keeps_its_tempo(changes, passed, step - 1) }
}
