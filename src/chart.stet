// The player's map: what she last saw in each place, which may no longer be true.
import ./larder { Morsel }
import ./world { World }

pub type Chart { pub readonly morsels: List<Morsel> = [] }

pub fn Chart.new() -> Chart { Chart {} }

// Replaces what the chart says about the places that the player can see.
pub fn Chart.update(edit self, day: World) {
  player = day.meerkat(:you)
  if player.posture is :digging { return }

  @morsels.retain(morsel => not player.sees(morsel.at))
  @morsels += day.larder.morsels.filter(morsel => morsel.fate is :buried and player.sees(morsel.at))
}
