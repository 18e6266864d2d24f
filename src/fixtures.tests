// What the tests of several modules start from.
import ./assembler { assemble }
import ./network { Network }
import ./wiring { read_network }

pub const shared_programs: Str = embed "../test/cells.asm"

// Its layers can run any of the shared programs.
pub fn network_of(text: Str) -> Network { read_network(text, assemble(shared_programs)) }

// One layer of cells that do nothing, for a stimulus to play on.
pub fn eye(size: Str) -> Network { network_of("layer eye {size} idle") }
