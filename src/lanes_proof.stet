// Why each lane of `execute` does what the processor does.
//
// The inner loop only proves `did`, which says what a decoded step does to each lane. The lemmas
// here show that the processor does the same for the instruction that it was decoded from.
part of lanes

// What the emulator holds between two steps.
spec data Lanes<n> {
  next: Int,
  registers: [[u16; n]; register_count],
  banks: [List<[u16; n]>; 2],
  pixels: List<[u8; n]>,
  may_part: Bool,
}

spec fn Lanes.word(self, lane: Int, bank: Int, address: u16) -> u16 {
  is_written = 0 <= lane < n and 0 <= bank < 2 and address < @banks[bank].size
  if is_written { @banks[bank][address][lane] } else { 0 }
}

// The value that a step puts in its register, if it sets one. `word` is what a load would find.
spec fn Step.value(self, sloppy: u16, sample: Sample, x: u16, y: u16, word: u16) -> u16? {
  match @kind {
    :set => @number
    :move | :accept => x
    :correct => x +% @number +% sloppy
    :add => arithmetic.add(x, y, sloppy)
    :subtract => arithmetic.subtract(x, y, sloppy)
    :multiply => arithmetic.multiply(x, y, sloppy)
    :exact_multiply => x *% y
    :bit_and => processor.operated(:bit_and, x, y)
    :bit_or => processor.operated(:bit_or, x, y)
    :bit_xor => processor.operated(:bit_xor, x, y)
    :min => processor.operated(:min, x, y)
    :max => processor.operated(:max, x, y)
    :divide => processor.operated(:divide, x, y)
    :left => processor.shifted(:left, x, @distance)
    :right => processor.shifted(:right, x, @distance)
    :right_signed => processor.shifted(:right_signed, x, @distance)
    :read_pixel => u16(sample.picture.pixels.get(y * sample.picture.width + x) else 0)
    :load => word
    else => none
  }
}

spec fn Step.is_taken(self, x: u16, y: u16) -> Bool {
  match @kind {
    :equal => processor.holds(:equal, x, y)
    :not_equal => processor.holds(:not_equal, x, y)
    :below => processor.holds(:below, x, y)
    :not_below => processor.holds(:not_below, x, y)
    :less => processor.holds(:less, x, y)
    :not_less => processor.holds(:not_less, x, y)
    else => @kind == :jump
  }
}

spec fn Step.fault(self, at: u16, sample: Sample, x: u16, y: u16) -> Fault? {
  match @kind {
    :read_pixel if x >= sample.picture.width or y >= sample.picture.height =>
      :read_outside(Access { at, x, y })
    :write_pixel if x >= sample.thumbnail_width or y >= sample.thumbnail_height =>
      :write_outside(Access { at, x, y })
    else => none
  }
}

spec fn Step.is_steered_by_b(self) -> Bool {
  @kind is :read_pixel | :write_pixel | :equal | :not_equal | :below | :not_below | :less
    | :not_less
}

spec fn Step.is_steered_by_a(self) -> Bool { @is_steered_by_b() or @kind is :load | :store }

spec fn did<n>(step: Step, sloppy: [u16; n], sample: Sample, was: Lanes<n>, now: Lanes<n>) -> Bool {
  did_registers(step, sloppy, sample, was, now)
    and did_memory(step, was, now)
    and did_pixels(step, sample, was, now)
    and did_control(step, sample, was, now)
}

spec fn did_registers<n>(
  step: Step,
  sloppy: [u16; n],
  sample: Sample,
  was: Lanes<n>,
  now: Lanes<n>,
) -> Bool {
  every k in 0..n {
    every i in 0..register_count {
      now.registers[i][k]
        == if i == step.to
            and step.value(
              sloppy[k],
              sample,
              was.registers[step.a][k],
              was.registers[step.b][k],
              was.word(k, step.number, was.registers[step.a][k]),
            ) is some(value) {
              value
            } else {
              was.registers[i][k]
            }
    }
  }
}

spec fn did_memory<n>(step: Step, was: Lanes<n>, now: Lanes<n>) -> Bool {
  every k in 0..n {
    every bank in 0..2 {
      every address: u16 {
        now.word(k, bank, address)
          == if step.kind == :store
              and bank == step.number
              and address == was.registers[step.a][k] {
                was.registers[step.b][k]
              } else {
                was.word(k, bank, address)
              }
      }
    }
  }
}

spec fn did_pixels<n>(step: Step, sample: Sample, was: Lanes<n>, now: Lanes<n>) -> Bool {
  now.pixels.size == was.pixels.size and every k in 0..n {
    every i in 0..was.pixels.size {
      now.pixels[i][k]
        == if step.kind == :write_pixel
            and i == was.registers[step.b][k] * sample.thumbnail_width + was.registers[step.a][k] {
              max(0, min(255, processor.signed(was.registers[step.to][k])))
            } else {
              was.pixels[i][k]
            }
    }
  }
}

spec fn did_control<n>(step: Step, sample: Sample, was: Lanes<n>, now: Lanes<n>) -> Bool {
  (xs, ys) = (was.registers[step.a], was.registers[step.b])
  0 <= was.next < 65_535
    and (now.may_part or (not was.may_part and (step.kind != :accept or are_equal(xs))))
    and every k in 0..n {
      step.fault(u16(was.next), sample, xs[k], ys[k]) is none
        and now.next == if step.is_taken(xs[k], ys[k]) { step.number } else { was.next + 1 }
    }
}

// Whether a step and its lane of the table of masks stand for an instruction.
spec fn Step.means(self, sloppy: u16, instruction: Instruction) -> Bool {
  columns = arithmetic.sloppy_columns(instruction.level())
  varied = if instruction is :correct(_, _, amount) { u16.wrap(amount) } else { columns }
  (self == decode(instruction, true) and sloppy == varied)
    or (self == decode(instruction, false) and sloppy == columns)
}

spec fn Step.value_in(self, sloppy: u16, sample: Sample, state: State) -> u16? {
  (x, y) = (state.registers[@a], state.registers[@b])
  @value(sloppy, sample, x, y, state.word(if @number == 0 { :first } else { :second }, x))
}

// What the processor does with an instruction, in terms of its step.
proof fn decoding_keeps_meaning(
  step: Step,
  sloppy: u16,
  instruction: Instruction,
  sample: Sample,
  state: State,
) {
  require step.means(sloppy, instruction), 0 <= state.at < 65_535, state.fault is none

  spec next = processor.step(instruction, sample, state)
  spec x = state.registers[step.a]
  spec y = state.registers[step.b]

  claim next.fault == step.fault(u16(state.at), sample, x, y)
  claim next.path == state.path + [state.at]
  claim next.at == if step.is_taken(x, y) { step.number } else { state.at + 1 }

  claim if step.kind is :load | :store { step.number < 2 }
  claim if next.fault is none {
    every i in 0..register_count {
      next.registers[i]
        == if i == step.to and step.value_in(sloppy, sample, state) is some(value) {
          value
        } else {
          state.registers[i]
        }
    }
  }

  claim every bank: Bank {
    every address: u16 {
      next.word(bank, address)
        == if step.kind == :store and Int(bank) == step.number and address == x {
          y
        } else {
          state.word(bank, address)
        }
    }
  }

  claim if next.fault is none {
    every i: Size {
      next.pixel(i)
        == if step.kind == :write_pixel and i == y * sample.thumbnail_width + x {
          max(0, min(255, processor.signed(state.registers[step.to])))
        } else {
          state.pixel(i)
        }
    }
  }

  arithmetic.level_0_is_exact(x, y)
}

// Whether one lane holds what a processor does.
spec fn Lanes.has(self, lane: Int, state: State) -> Bool {
  0 <= lane < n
    and state.at == @next
    and state.fault is none
    and (every i in 0..register_count { @registers[i][lane] == state.registers[i] })
    and (every bank: Bank {
      every address: u16 { @word(lane, Int(bank), address) == state.word(bank, address) }
    })
    and @pixels.size <= 1 << 32
    and every i in 0..@pixels.size { @pixels[i][lane] == state.pixel(i) }
}

proof fn lane_keeps_up<n>(
  step: Step,
  sloppy: [u16; n],
  instruction: Instruction,
  sample: Sample,
  was: Lanes<n>,
  now: Lanes<n>,
  lane: Int,
  state: State,
) {
  require was.has(lane, state),
    step.means(sloppy[lane], instruction),
    did(step, sloppy, sample, was, now)

  claim now.has(lane, processor.step(instruction, sample, state))
  claim processor.step(instruction, sample, state).path == state.path + [state.at]

  decoding_keeps_meaning(step, sloppy[lane], instruction, sample, state)
  x = was.registers[step.a][lane]
  prove x == state.registers[step.a] and was.registers[step.b][lane] == state.registers[step.b]
  prove step.value_in(sloppy[lane], sample, state) == step.value(
    sloppy[lane],
    sample,
    x,
    was.registers[step.b][lane],
    was.word(lane, step.number, x),
  )
}

// The arguments of a call of `execute`.
spec data Job<n> { program: Program, varied: Varied<n>?, sample: Sample, max_steps: Size }

spec fn Job.is_valid(self) -> Bool {
  n >= 1 and (@varied is none or @program.can_relax(@varied?.at else 0))
}

spec fn Job.code(self, lane: Int) -> [Instruction] { code_of(@program, @varied, lane) }

// The state of one lane's processor after some steps.
spec fn Job.state(self, lane: Int, steps: Int) -> State {
  processor.after(@code(lane), @sample, steps)
}

// Whether each lane holds what its processor does, after they've all come by the same path.
spec fn Job.has_reached(self, trail: [Int], lanes: Lanes<n>) -> Bool {
  opaque

  @is_valid()
    and 0 <= lanes.next <= @program.instructions.size
    and lanes.pixels.size == @sample.thumbnail_width * @sample.thumbnail_height
    and (every k in 0..n {
      lanes.has(k, @state(k, trail.size)) and @state(k, trail.size).path == trail
    })
    and (lanes.may_part or every k in 0..n {
      steering.are_in_step(@program.needs, @state(k, trail.size), @state(0, trail.size))
    })
}

spec fn Job.is_decoded(self, at: Int, step: Step, sloppy: [u16; n]) -> Bool {
  opaque

  if not 0 <= at < @program.instructions.size { return step.kind == :end }
  step.kind != :end and every k in 0..n { step.means(sloppy[k], @code(k)[at]) }
}

proof fn lanes_differ_in_one_setting<n>(job: Job<n>, at: Int, lane: Int) {
  require job.is_valid(), 0 <= at < job.program.instructions.size, 0 <= lane < n

  spec first = job.code(0)[at]

  claim job.code(lane).size == job.program.instructions.size
  claim flow.is_settled(job.code(lane)[at], at, job.program.needs)
  claim is_same_but_for_setting(job.code(lane)[at], first)
  claim job.code(lane)[at] == first or flow.may_be_rough(job.code(lane)[at], at, job.program.needs)
}

proof fn lanes_keep_up<n>(
  job: Job<n>,
  trail: [Int],
  step: Step,
  sloppy: [u16; n],
  was: Lanes<n>,
  now: Lanes<n>,
) {
  require job.has_reached(trail, was), job.is_decoded(was.next, step, sloppy), step.kind != :end
  require did(step, sloppy, job.sample, was, now)

  claim job.has_reached(trail + [was.next], now)

  (at, done) = (was.next, trail.size)
  prove every k in 0..n {
    identical(
      job.state(k, done + 1),
      processor.step(job.code(k)[at], job.sample, job.state(k, done)),
    )
      and now.has(k, job.state(k, done + 1))
      and job.state(k, done + 1).path == trail + [at]
  } by {
    lane_keeps_up(step, sloppy, job.code(k)[at], job.sample, was, now, k, job.state(k, done))
  }

  lanes_differ_in_one_setting(job, at, 0)
  prove was.has(0, job.state(0, done)) and now.has(0, job.state(0, done + 1))
  if not now.may_part {
    prove every k in 0..n {
      steering.are_in_step(job.program.needs, job.state(k, done + 1), job.state(0, done + 1))
    } by {
      lanes_differ_in_one_setting(job, at, k)
      prove was.has(k, job.state(k, done)) and step.means(sloppy[k], job.code(k)[at])
      prove steering.accepted(job.code(k)[at], job.state(k, done))
        == steering.accepted(job.code(0)[at], job.state(0, done))
      steering.stay_in_step(
        job.code(k)[at],
        job.code(0)[at],
        job.program.needs,
        job.sample,
        job.state(k, done),
        job.state(0, done),
      )
    }
  }
}

// Lane 0 can steer for all of them, until they've accepted different values.
proof fn lanes_steer_alike<n>(
  job: Job<n>,
  trail: [Int],
  step: Step,
  sloppy: [u16; n],
  lanes: Lanes<n>,
) {
  require job.has_reached(trail, lanes), job.is_decoded(lanes.next, step, sloppy)

  claim if not lanes.may_part and step.is_steered_by_a() { are_equal(lanes.registers[step.a]) }
  claim if not lanes.may_part and step.is_steered_by_b() { are_equal(lanes.registers[step.b]) }

  (at, done) = (lanes.next, trail.size)
  if not lanes.may_part and step.is_steered_by_a() {
    prove job.is_valid() and 0 <= at < job.program.instructions.size
    prove every k in 0..n {
      lanes.registers[step.a][k] == lanes.registers[step.a][0]
        and (not step.is_steered_by_b() or lanes.registers[step.b][k] == lanes.registers[step.b][0])
    } by {
      prove lanes.has(k, job.state(k, done)) and lanes.has(0, job.state(0, done))
      prove step.means(sloppy[k], job.code(k)[at])
      steering.steer_alike(
        job.code(k)[at],
        job.program.needs,
        job.state(k, done),
        job.state(0, done),
      )
    }
  }
}

// How the run ends, if it can't get past the next step.
proof fn lanes_fault_alike<n>(
  job: Job<n>,
  trail: [Int],
  step: Step,
  sloppy: [u16; n],
  lanes: Lanes<n>,
) {
  require job.has_reached(trail, lanes), job.is_decoded(lanes.next, step, sloppy)

  spec xs = lanes.registers[step.a]
  spec ys = lanes.registers[step.b]

  claim 0 <= lanes.next <= job.program.instructions.size <= 65_535
  claim (step.kind == :end) == (lanes.next == job.program.instructions.size)
  claim if trail.size > job.max_steps or (trail.size == job.max_steps and step.kind != :end) {
    all_fault(job.program, job.varied, job.sample, job.max_steps, :too_many_steps(job.max_steps))
  }

  claim if trail.size < job.max_steps
      and are_equal(xs)
      and are_equal(ys)
      and step.fault(u16(lanes.next), job.sample, xs[0], ys[0]) is some(fault) {
    all_fault(job.program, job.varied, job.sample, job.max_steps, fault)
  }

  (at, done) = (lanes.next, trail.size)
  if done > job.max_steps or (done == job.max_steps and step.kind != :end) {
    prove every k in 0..n {
      processor.fault(job.code(k), job.sample, job.max_steps) == Fault.too_many_steps(job.max_steps)
    } by {
      if done > job.max_steps {
        processor.was_running(job.code(k), job.sample, job.max_steps, done)
      }
    }
  }

  if done < job.max_steps
      and are_equal(xs)
      and are_equal(ys)
      and step.fault(u16(at), job.sample, xs[0], ys[0]) is some(fault) {
    prove every k in 0..n {
      processor.fault(job.code(k), job.sample, job.max_steps) == fault
    } by {
      prove lanes.has(k, job.state(k, done)) and step.means(sloppy[k], job.code(k)[at])
      decoding_keeps_meaning(step, sloppy[k], job.code(k)[at], job.sample, job.state(k, done))
      processor.stays_stopped(job.code(k), job.sample, done + 1, job.max_steps)
    }
  }
}

proof fn lanes_finish<n>(job: Job<n>, trail: [Int], lanes: Lanes<n>, finished: Finished<n>) {
  require job.has_reached(trail, lanes),
    lanes.next == job.program.instructions.size,
    trail.size <= job.max_steps
  require finished.pixels == lanes.pixels, finished.counts.size == lanes.next
  require every at, count in finished.counts { count == trail.count_of(at) }

  claim all_finish(job.program, job.varied, job.sample, job.max_steps, finished)

  prove every k in 0..n {
    finished.is_run_of(k, job.code(k), job.sample, job.max_steps)
  } by {
    processor.stays_stopped(job.code(k), job.sample, trail.size, job.max_steps)
  }
}

proof fn lanes_start<n>(job: Job<n>, lanes: Lanes<n>) {
  require job.is_valid(), lanes.next == 0, lanes.banks[0].size == 0, lanes.banks[1].size == 0
  require every k in 0..n {
    every i in 0..register_count {
      lanes.registers[i][k] == processor.start(job.sample).registers[i]
    }
  }

  require lanes.pixels.size == job.sample.thumbnail_width * job.sample.thumbnail_height
  require every pixel in lanes.pixels { pixel == [u8(0); n] }

  claim job.has_reached([], lanes)
}

proof fn step_is_decoded<n>(job: Job<n>, at: Int, step: Step, masks: [[u16; n]; mask_rows]) {
  spec code = job.program.instructions

  require job.is_valid(), 0 <= at <= code.size, are_masks(masks, job.varied)
  require if at < code.size {
    step == decode(code[at], job.varied?.at == at)
  } else {
    step.kind == :end
  }

  claim job.is_decoded(at, step, masks[step.mask])
  claim if step.kind == :accept { has_accept(code) }
}

spec fn are_masks<n>(masks: [[u16; n]; mask_rows], varied: Varied<n>?) -> Bool {
  every k in 0..n {
    (every level in 0..level_count { masks[level][k] == arithmetic.sloppy_columns(level) })
      and if varied is some(each) {
        masks[varied_levels][k] == arithmetic.sloppy_columns(each.settings[k].level)
          and masks[varied_amounts][k] == u16.wrap(each.settings[k].amount)
      } else {
        true
      }
  }
}
