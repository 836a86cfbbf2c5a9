// Helpers that the tests of several modules share.
import ./blocks
import ./grid { Grid }
import ./lines

pub fn grid_of(text: Str) -> Grid { grid.arrange(blocks.find(lines.read(text))[0]) }
