// What the island is compared with. It has a file of its own, so that no move can reach it.
import ../geometry/figure
import ../world/lands { Land }
import ../world/scenery
import ./state
import ./yardstick { Yardstick }

pub var other: Yardstick? = none

pub live is_copy = @other is some(compared) and compared.land is none
pub live traced = (@other?.coasts else []).map(corners => figure.shape(corners))

pub fn pick(land: Land?) {
  @other = land.map(picked => Yardstick.of_land(scenery.atlas, picked))
}

pub fn leave_copy() { @other = Yardstick.copy_of(state.current) }
