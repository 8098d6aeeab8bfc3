// What the companions owe the player.
part of world

// The living companions that owe her a favor, in the roster's order.
pub fn World.debtors(self) -> List<Who> {
  band.companions.filter(who => @owes[Int(who)] and @meerkat(who).is_alive())
}

// A companion owes one favor at most.
fn World.owe_favor(edit self, who: Who) {
  if @owes[Int(who)] { return }
  @owes[Int(who)] = true
  @events.push(:owes_favor(who))
}
