import ./samples { answer_for, fired_piece, piece_of, typical }
import ./units { Hold }

test "a refusal gives each limit beside what the piece needs" {
  expect answer_for(piece_of("70mm"), Controller { ..typical, segments: 1 }) == """
    this controller can't safely anneal a piece 70mm thick:
    - It takes only 1 segment, but the piece needs one to hold and one to cool.
    - Its longest hold is 99h59m, but the piece needs 136h07m.
    - Its slowest rate is 1°C/h, but from 482 to 427°C the piece needs 0.5877°C/h or slower.
    """
}

test "a firing's refusal gives each value that's in the way, in the order of the firing" {
  work = fired_piece("12mm", "heat to 482 at 90 hold 7m\nheat to 804 at 24.5 hold 3h05m")
  kiln = Controller {
    ..typical,
    segments: 3,
    temperature_step: 4,
    slowest_rate: 25,
    hold_step: Hold { minutes: 5 },
    longest_hold: Hold { minutes: 182 },
  }

  expect answer_for(work, kiln) == """
    this controller can't safely fire a piece 12mm thick:
    - It takes only 3 segments, but the firing needs 4 segments, even with every merge.
    - Its slowest rate is 25°C/h, but heating from 21 to 482°C the piece needs 22.5°C/h or slower.
    - Its targets are multiples of 4°C, but the firing heats to 482°C.
    - Its holds are multiples of 0h05m, but the firing holds for 0h07m at 482°C.
    - Its slowest rate is 25°C/h, but heating from 482 to 804°C the piece needs 24.5°C/h or slower.
    - Its longest hold is 3h00m, but the firing holds for 3h05m at 804°C.
    - Its longest hold is 3h00m, but the piece needs 4h00m.
    - Its slowest rate is 25°C/h, but from 482 to 427°C the piece needs 20°C/h or slower.
    """
}

test "a target below zero is listed with the other reasons, which quote the files' temperatures" {
  work = fired_piece("12mm", "heat to 804 at 90 hold 7m")
  kiln = Controller {
    ..typical,
    temperature_step: 5,
    slowest_rate: 25,
    hold_step: Hold { minutes: 5 },
    correction: -25,
  }

  expect answer_for(work, kiln) == """
    this controller can't safely fire a piece 12mm thick:
    - Its slowest rate is 25°C/h, but heating from 21 to 804°C the piece needs 22.5°C/h or slower.
    - Its targets are multiples of 5°C, but the firing heats to 804°C.
    - Its holds are multiples of 0h05m, but the firing holds for 0h07m at 804°C.
    - Its slowest rate is 25°C/h, but from 482 to 427°C the piece needs 20°C/h or slower.
    - It reads 25°C low, so the target for 21°C would be below zero.
    """
}

test "a correction that takes a heating target off the steps is named" {
  expect answer_for(fired_piece("6mm", "heat to 804 at 90"), Controller {
    ..typical,
    correction: 2.5,
  }) == """
    this controller can't safely fire a piece 6mm thick:
    - Its targets are multiples of 1°C and it reads 2.5°C high, but the firing heats to 804°C.
    """
}

test "the longest hold that's named is one that the controller can be set to" {
  kiln = Controller {
    ..typical,
    hold_step: Hold { minutes: 45 },
    longest_hold: Hold { minutes: 70 },
  }

  expect answer_for(piece_of("6mm"), kiln).ends_with("is 0h45m, but the piece needs 1h00m.")
}

test "a rate that's too small to print isn't shown as 0" {
  expect answer_for(piece_of("1000000in"), typical).ends_with("needs less than 0.0001°C/h.")
}
