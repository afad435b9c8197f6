// What the island is compared with. It has a file of its own, so that no move can reach it.
import ../geometry/figure
import ../world/lands { Land }
import ./yardstick { Yardstick }

pub var other: Yardstick? = none

pub live traced = (@other?.coasts else []).map(corners => figure.shape(corners))

pub fn pick(land: Land?) { @other = land.map(picked => Yardstick.of_land(picked)) }
