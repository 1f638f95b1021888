// A program that has been checked, and its binary form. That's the bytes "CEI1", and then each
// instruction's word with its lowest byte first.

must only panic explicitly

import ./arithmetic { Level }
import ./encoding
import ./flow { Places }
import ./instruction {
  Amount, Instruction, Setting, differ_only_in_settings, exact_version, is_relaxation_of,
}

const magic = "CEI1"

// A target has 16 bits, and has to be able to name the program's end.
pub const max_instructions = 65_535

// However a Program was made, no approximate value in it can decide an address or a branch without
// being accepted.
pub type Program {
  pub readonly instructions: List<Instruction>,
  internal readonly needs: List<Places>,
}
  claim @instructions.size <= max_instructions
  claim flow.is_safe(@instructions, @needs)

Program is Equal

// A number is the position of the instruction that's at fault.
pub type InvalidProgram =
  | too_long
  | target_past_end(Size)
  | rough_value_steers(Size)
  | not_a_binary
  | unknown_instruction(Size)

InvalidProgram is Shown {
  fn text(self) -> Text {
    match self {
      :too_long => "a program can have at most {max_instructions} instructions"
      :target_past_end(at) => "instruction {at} goes past the end of the program"
      :rough_value_steers(at) => "the approximate result of instruction {at} may decide an address or a branch without being accepted"
      :not_a_binary => "a binary has to be \"{magic}\" and then whole 4-byte words"
      :unknown_instruction(at) => "word {at} isn't an instruction"
    }
  }
}

pub fn Program.new(take instructions: List<Instruction>) -> Program fails InvalidProgram {
  claim if succeeds { result.instructions == old instructions }
  claim every other: Program {
    if other.instructions == old instructions { succeeds }
  }

  if instructions.size > max_instructions { fail :too_long }
  for at, instruction in instructions {
    if flow.successors(instruction, at).1 > instructions.size { fail :target_past_end(at) }
  }

  needs = flow.find_needs(instructions)
  for at, instruction in instructions {
    // Checking the analysis here means that the proof doesn't depend on how it works.
    if not flow.is_settled(instruction, at, needs) { panic("the analysis stopped too soon") }
    if not instruction.is_exact() and not flow.may_be_rough(instruction, at, needs) {
      prove every other: Program { other.instructions != instructions } by {
        if other.instructions == instructions {
          prove flow.is_within(needs, other.needs)
          prove needs[at + 1] & ~other.needs[at + 1] == 0
        }
      }

      fail :rough_value_steers(at)
    }
  }

  Program { instructions, needs }
}

pub spec fn is_binary_of(binary: [u8], code: [Instruction]) -> Bool {
  binary.size == 4 + 4 * code.size and binary[..4] == "CEI1".bytes and every at in 0..code.size {
    little_endian(binary[4 + 4 * at..8 + 4 * at]) == encoding.encode(code[at])
  }
}

pub fn Program.from_binary(binary: [u8]) -> Program fails InvalidProgram {
  claim if succeeds { is_binary_of(binary, result.instructions) }
  claim every saved: Program {
    if is_binary_of(binary, saved.instructions) {
      succeeds and result.instructions == saved.instructions
    }
  }

  words = binary.strip_prefix(magic) else fail :not_a_binary
  if words.size % 4 != 0 { fail :not_a_binary }

  var instructions = List<Instruction>()
  for at in 0..words.size / 4 {
    invariant instructions.size == at
      and every i in 0..at { encoding.decode(words.load_le32(4 * i)) == instructions[i] }

    prove words.load_le32(4 * at) == little_endian(binary[4 + 4 * at..8 + 4 * at])
    prove every saved: Program {
      if is_binary_of(binary, saved.instructions) {
        encoding.decode(words.load_le32(4 * at)) == saved.instructions[at]
      }
    } by {
      encoding.decoding_undoes_encoding(saved.instructions[at])
    }

    instructions.push(encoding.decode(words.load_le32(4 * at)) else fail :unknown_instruction(at))
  }

  Program.new(instructions)
}

pub fn Program.binary(self) -> List<u8> {
  claim is_binary_of(result, @instructions)

  var binary = copy magic.bytes
  for at, instruction in @instructions {
    invariant is_binary_of(binary, @instructions[..at])

    binary.put_le32(encoding.encode(instruction))
  }

  binary
}

// Whether there's arithmetic or a correction at this position whose result can't decide an address
// or a branch.
pub fn Program.can_relax(self, at: Int) -> Bool {
  0 <= at < @instructions.size and flow.may_be_rough(@instructions[at], at, @needs)
}

pub fn Program.set_level(edit self, at: Int, level: Level) {
  require @can_relax(at)

  claim @instructions.size == old @instructions.size
  claim every i in 0..@instructions.size {
    @instructions[i]
      == if i == at { (old @instructions)[i].at_level(level) } else { (old @instructions)[i] }
  }

  @adjust(at, Setting { level, amount: @instructions[at].amount() })
}

// Like `set_level`, this leaves an instruction of another kind as it is.
pub fn Program.set_amount(edit self, at: Int, amount: Amount) {
  require @can_relax(at)

  claim is_relaxation_of(@instructions, old @instructions)
  claim every i in 0..@instructions.size {
    @instructions[i].level() == (old @instructions)[i].level()
  }

  @adjust(at, Setting { level: @instructions[at].level(), amount })
}

pub fn Program.adjust(edit self, at: Int, setting: Setting) {
  require @can_relax(at)

  claim @instructions.size == old @instructions.size
  claim every i in 0..@instructions.size {
    @instructions[i]
      == if i == at { (old @instructions)[i].with_setting(setting) } else { (old @instructions)[i] }
  }

  @instructions[at] = @instructions[at].with_setting(setting)
}

// Returns the same program with all of its arithmetic exact and every amount at 0.
pub fn Program.made_exact(self) -> Program {
  claim every instruction in result.instructions { instruction.is_exact() }
  claim result.instructions == exact_version(@instructions)

  Program { instructions: @instructions.map(each => each.with_setting(Setting {})), needs: @needs }
}

// Returns the same program with every amount at 0, and its levels as they are.
pub fn with_zeros(program: Program) -> Program {
  claim differ_only_in_settings(result.instructions, program.instructions)
  claim every at, each in result.instructions {
    each.amount() == 0 and each.level() == program.instructions[at].level()
  }

  claim if every each in program.instructions { each.amount() == 0 } { result == program }

  instructions =
    program.instructions.map(each => each.with_setting(Setting { level: each.level() }))
  Program { instructions, needs: program.needs }
}

// Returns a line for each instruction, and marks the arithmetic and corrections that have to stay
// exact.
pub fn Program.listing(self) -> Text {
  var listing = ""
  for at, instruction in @instructions {
    listing.add("{"{at}".pad_start(5)}  {instruction}")
    if instruction is :arithmetic(_, _, _, _, _) | :correct(_, _, _) and not @can_relax(at) {
      listing.add("  ; steers")
    }

    listing.add("\n")
  }

  listing
}
