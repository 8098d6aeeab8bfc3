// The game as the player knows it. The world is private to this module, so the screen can show only
// her own body, her chart and what she hears.
import random
import ./band { Meerkat }
import ./chart { Chart }
import ./hearing { Sound }
import ./land { Land }
import ./news { Line }
import ./world { Action, World }

const first_bellies: [Size; band.size] = [30, 75, 50, 40, 30]

pub type Game {
  world: World,
  pub readonly chart: Chart,
  // What she has heard today, one for each beat.
  pub readonly sounds: List<Sound> = [],
  pub readonly lines: List<Line> = [],
}

pub fn Game.new(seed: u32) -> Game {
  var game = Game {
    world: World.new(random.new(seed), first_bellies, lull: 40),
    chart: Chart.new(),
  }

  game.chart.update(game.world)
  game
}

pub fn Game.land(self) -> read Land { @world.land }

pub fn Game.beat(self) -> Size { @world.beat }

pub fn Game.player(self) -> Meerkat { @world.meerkat(:you) }

pub fn Game.belly(self) -> Size { @world.larder.belly(:you) }

pub fn Game.last_sound(self) -> Sound { @sounds.last() else :silence }

pub fn Game.play(edit self, action: Action) {
  // **Blind while digging.**
  claim if @player().posture is :digging { @chart == old @chart }

  @world.play(action) catch refusal {
    @lines.push(Line { beat: @beat(), text: refusal.message, tone: :plain })
    return @lines.dedup()
  }

  @chart.update(@world)
  sound = hearing.listen(@world)
  @lines += news.of_beat(@world, sound, @last_sound())
  @sounds.push(sound)
}
