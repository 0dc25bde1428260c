import ./course { Course }
import ./plain/race as plain

test "the heading gives the traffic that the race had" (pattern: Pattern) {
  slots = each(2, 100, 101, 150)
  heading = introduction(pattern, race.run(Course { pattern, seed: 1, slots }, []))
  expect heading.starts_with("{pattern.radios.with_commas()} radio")
  expect heading.contains(", {slots} slots.\nA trickle of {pattern.load} message")
  expect not heading.contains(" 1 messages")

  // This pattern has a message for each rush, and no others.
  marker = Pattern { ..pattern, radios: 1, load: 0.0, rush: if pattern.rush > 0 { 100 } else { 0 } }
  if plain.run(marker, 1, 1, slots, [])[0].arrived == 0 {
    expect heading.contains("and no rushes.")
  } else {
    expect heading.contains(
      "at {pattern.rush}% of the radios every {pattern.rush_every.with_commas()} slot"
    )
  }
}
