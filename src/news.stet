// Puts into words what the player could tell of a beat.
import ./band
import ./hearing { Sound }
import ./world { Event, Reply, World }

pub type Tone = plain | good | bad

pub data Line { beat: Size, text: Text, tone: Tone }

// She knows what she does herself, and what's taken from under her nose, and a scream carries over
// the whole land. Of what else the others eat, she notices only a grub, and she has to see it.
spec fn is_noticed(day: World, event: Event) -> Bool {
  match event {
    :ate(who, kind) =>
      who is :you or (kind is :grub and band.is_in_view(day.meerkat(:you), day.meerkat(who).at))
    :caught_scorpion(who) => who is :you
    :got_first(_, _) | :gave_scorpion(_) | :wounded(_, _) | :taken(_, _) => true
    :owes_favor(_) | :called(_) => true
  }
}

fn of_reply(reply: Reply) -> (Text, Tone) {
  match reply {
    :will_mind(who, _) => ("{who.title} will mind you.", :good)
    :already_minding(who) => ("{who.title} is already minding you.", :plain)
    :no_mound_sees => ("No mound can see this spot.", :plain)
    :no_debtor => ("Nobody in earshot owes you a favor.", :plain)
    :too_hungry(who) => ("{who.title} is too hungry to watch.", :plain)
    :too_near_dusk(who) => ("It's too near dusk for {who.title} to mind you.", :plain)
  }
}

fn of_event(day: World, event: Event) -> (Text, Tone)? {
  claim (result is not none) == is_noticed(day, event)

  // **Blind while digging.** She's told nothing of a companion's food. World.play gives a digger
  // no `got_first`.
  claim if day.meerkat(:you).posture is :digging and event is :ate(who, _) | :caught_scorpion(who) {
    who is :you or result is none
  }

  match event {
    :ate(:you, kind) => ("You eat a {kind.name}: +{kind.food}.", :good)
    :ate(who, :grub) if day.meerkat(:you).sees(day.meerkat(who).at) =>
      ("{who.title} hauls up a fat grub.", :plain)
    :caught_scorpion(:you) => ("You have a scorpion! Eat it (e), or give it away (g).", :good)
    :got_first(who, kind) => ("{who.title} gets the {kind.name} first.", :plain)
    :gave_scorpion(who) => ("{who.title} crunches up your scorpion.", :good)
    :owes_favor(who) => ("{who.title} owes you a favor.", :good)
    :called(reply) => of_reply(reply)
    :ate(_, _) | :caught_scorpion(_) => none
    :wounded(:you, species) => ("The {species.name} strikes! You tear free, bleeding.", :bad)
    :wounded(who, species) => ("{who.title} screams: mauled by the {species.name}.", :bad)
    :taken(:you, species) => ("The {species.name} has you.", :bad)
    :taken(who, species) => ("{who.title} screams, and is gone. The {species.name} has fed.", :bad)
  }
}

fn of_sound(sound: Sound, before: Sound) -> (Text, Tone)? {
  match (before, sound) {
    (:bark(_), :bark(_)) | (:soft_call(_), :soft_call(_)) => none
    (_, :soft_call(call)) =>
      ("{call.caller.title} calls softly: {call.species.name}, {call.bearing.title}.", :bad)
    (_, :bark(bark)) => {
      barks: Text = if bark.caller is :you { "You bark" } else { "{bark.caller.title} barks" }
      ("{barks}: {bark.species.name}, {bark.bearing.title}!", :bad)
    }
    (:silence, :peep(who) | :ragged_peep(who)) => ("{who.title} is peeping.", :good)
    (:peep(_) | :ragged_peep(_), :silence) => ("The peeping has stopped.", :plain)
    else => none
  }
}

pub fn of_beat(day: World, sound: Sound, sound_before: Sound) -> List<Line> {
  // There's a line for each event that she noticed, and one for a change of sound.
  claim result.size
    == day.events.count(event => is_noticed(day, event))
      + if of_sound(sound, sound_before) is none { 0 } else { 1 }

  var said = day.events.filter_map(event => of_event(day, event))
  if of_sound(sound, sound_before) is some(change) { said.push(change) }
  said.map(((text, tone)) => Line { beat: day.beat, text, tone })
}
