// How a companion decides what to do. It's told only its own belly and what it hears, so nothing
// else can sway it.

pub type Job = forage | guard

// The gap between `hungry` and `well_fed` is what makes a shift last.
pub const starving = 12
pub const hungry = 45
pub const well_fed = 60
pub const stuffed = 80

// A sentry's peeping turns ragged this near to the end of its shift.
const restless = hungry + 3

// The longest dig that's worth the risk with nobody on watch.
const unguarded_scoops = 6

pub fn choose_job(current: Job, belly: Size, hears_peeping: Bool) -> Job {
  // It takes the watch just when it's well fed and hears nobody else there.
  claim if current is :forage { (result is :guard) == (belly >= 60 and not hears_peeping) }

  // It gives the watch up just when it's hungry or relieved.
  claim if current is :guard { (result is :forage) == (belly <= 45 or hears_peeping) }

  if belly <= hungry or hears_peeping { return :forage }
  if belly >= well_fed { :guard } else { current }
}

// With the belly and the calls unchanged, a companion never dithers between jobs.
pub proof fn choice_is_steady(current: Job, belly: Size, hears_peeping: Bool) {
  claim choose_job(choose_job(current, belly, hears_peeping), belly, hears_peeping)
    == choose_job(current, belly, hears_peeping)
}

// Says whether a companion has the belly to answer the player's call. A minder heeds no peeping.
pub fn can_mind(current: Job, belly: Size) -> Bool {
  choose_job(current, belly, hears_peeping: false) is :guard
}

pub fn is_restless(belly: Size) -> Bool { belly <= restless }

pub fn will_dig(scoops_left: Int, belly: Size, hears_peeping: Bool) -> Bool {
  belly < stuffed and (scoops_left <= unguarded_scoops or hears_peeping or belly <= starving)
}

test "only peeping or starvation makes a deep dig worth it" {
  expect will_dig(6, 30, false) and not will_dig(7, 30, false)
  expect will_dig(15, 30, true) and will_dig(15, 12, false)
  expect not will_dig(2, 80, true)
}
