import ./helpers { bare }

// Saddles a horse for each letter, where "e" is elaborate, and puts a "-" wherever there was tea.
fn saddle(tacks: Str) -> Text {
  var saddlers = Saddlers(), story = ""
  for letter in tacks.chars {
    teas = saddlers.teas
    tack: Tack = if letter == 'e' { :elaborate } else { :plain }
    if saddlers.horse is none { saddlers.receive(bare(0, tack: tack)) }
    while saddlers.finish() is none { saddlers.work() }
    story.add("{"-".repeat(saddlers.teas - teas)}{letter}")
  }

  story
}

expect saddle("pppp") == "pppp"
expect saddle("eepeepe") == "eepeepe"
expect saddle("eeeeeee") == "ee-ee-ee-e"
expect saddle("epeeepee") == "epee-epee"
