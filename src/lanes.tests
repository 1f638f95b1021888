import random
import /tests/generate
import /tests/plain
import ./picture { Picture }

test "each lane matches the plain processor, and lanes only part after an accept" (seed: u64) {
  var rng = random.new(seed)
  var program = Program.new(generate.code(edit rng))
  sample = generate.sample(edit rng)
  for at in 0..program.instructions.size {
    if not program.can_relax(at) { continue }
    var settings = [Setting {}; level_count]
    for level in 0..level_count {
      settings[level] = Setting { ..generate.setting(edit rng, 1), level }
    }

    expected = settings.map(setting => {
      var code = copy program.instructions
      code[at] = code[at].with_setting(setting)
      plain.run(code, sample, 200)
    })

    program.adjust(at, generate.setting(edit rng, 4))
    outcome = execute(program, Varied { at, settings }, sample, 200) catch fault {
      expect expected.all(each => each == :faulted(fault))
      continue
    }

    if outcome is some(finished) {
      for level, each in expected {
        expect each is :finished(run)
          and run.counts == finished.counts
          and run.thumbnail.pixels == finished.pixels.map(lanes => lanes[level])
      }
    } else {
      expect program.instructions.any(each => each is :accept(_, _))
    }
  }
}

test "lanes that accept different values can load by them, and part at any other use" {
  (zero, a, nine) = (Register { number: 4 }, Register { number: 5 }, Register { number: 6 })
  sample = Sample {
    picture: Picture(3, 3, List.filled(9, u8(0))),
    thumbnail_width: 3,
    thumbnail_height: 3,
  }

  varied = Varied { at: 3, settings: [Setting { level: 0 }, Setting { level: 1 }] }

  // 1 + 1 is 2 in the first lane, and 1 in the second.
  start: List<Instruction> = [
    :set(a, 1),
    :set(nine, 9),
    :store(:first, a, nine),
    :arithmetic(:add, 0, a, a, a),
    :accept(a, a),
  ]
  looking_up =
    Program(start + [:branch(:below, a, nine, 6), :load(a, :first, a), :write_pixel(zero, zero, a)])
  expect execute(looking_up, varied, sample, 99) is some(finished) and finished.pixels[0] == [0, 9]

  partings: List<List<Instruction>> = [
    [:read_pixel(a, a, zero)],
    [:read_pixel(a, zero, a)],
    [:write_pixel(a, zero, zero)],
    [:write_pixel(zero, a, zero)],
    [:store(:first, a, zero)],
    [:set(nine, 2), :branch(:equal, a, nine, 7)],
  ]

  for rest in partings {
    expect execute(Program(start + rest), varied, sample, 99) is none
  }
}
