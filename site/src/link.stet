// Which puzzle an address names.
import ./journal { Puzzle }
import ./land/atlas { GlacierNumber }
import ./rules/deal { Level }

// A broken link still has a puzzle if only its level is wrong.
pub data Link { puzzle: Puzzle?, is_broken: Bool }

// The arguments are those parts of the address, if it has them.
pub fn Link.new(glacier: Text?, level: Text?) -> Link {
  // A link that passes for good is bare, or opens just what it names.
  claim if not result.is_broken {
    match result.puzzle {
      none => glacier is none and level is none
      some(it) =>
        glacier?.to_int() == it.number and (level else "trek").lower_ascii() == it.level.name
    }
  }

  written = glacier else return Link { puzzle: none, is_broken: level is not none }
  number = glacier_number(written) else return Link { puzzle: none, is_broken: true }
  named = Level.from_name((level else "trek").lower_ascii())
  Link { puzzle: Puzzle { number, level: named else :trek }, is_broken: named is none }
}

fn glacier_number(written: Str) -> GlacierNumber? { GlacierNumber.of(try written.to_int()) }

// Each link that the page gives out opens its own puzzle, without a word.
pub proof fn opens_what_was_shared(puzzle: Puzzle) {
  claim Link("{puzzle.number}", puzzle.level.name) == Link { puzzle, is_broken: false }
}
