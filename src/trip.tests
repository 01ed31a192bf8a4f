import ./events
import ./facts

const trombone: Item = 0
const jam: Item = 1
const ball: Item = 2
const dog: Item = 3
const rope: Item = 4
const mystery: Item = 5

fn packed() -> Trip {
  lists = [
    "long loud breakable",
    "edible sticky",
    "floats",
    "creature edible",
    "long bends",
    "floats? loud?",
  ]
  Trip.new(
    events.one_per_item(item => facts.parse(lists[item]) else panic("these are all properties"))
  )
}

test "only a thing that's known to suit a job can do it" {
  var trip = packed()
  expect not trip.offer(:solved(:prop_tent, rope))
  expect not trip.offer(:solved(:call_help, mystery))
  expect not trip.offer(:flopped(:call_help, mystery))
  expect trip.offer(:solved(:prop_tent, trombone))
  expect trip.events == [:solved(:prop_tent, trombone)]
}

test "a broken trombone is silent until it's glued" {
  var trip = packed()
  expect trip.offer(:lost(:sat_on, trombone))
  expect not trip.offer(:solved(:call_help, trombone))
  expect trip.offer(:missed(:call_help, trombone))
  expect not trip.offer(:recovered(:glued, trombone))
  expect not trip.offer(:recovered(:low_tide, trombone))
  expect trip.offer(:solved(:glue, jam)) and trip.offer(:recovered(:glued, trombone))
  expect trip.offer(:solved(:call_help, trombone))
}

test "supper can be eaten only once, and isn't the dog" {
  var trip = packed()
  expect not trip.offer(:solved(:be_supper, dog))
  expect trip.offer(:solved(:be_supper, jam))
  expect trip.fate(jam) == :eaten
  expect not trip.offer(:solved(:be_supper, jam)) and not trip.offer(:solved(:glue, jam))
}

test "the sea goes by what floats" {
  trip = packed()
  sea = [Loss.sank, :floated_off, :swept_off]
  expect sea.filter(loss => trip.allows(:lost(loss, trombone))) == [:sank]
  expect sea.filter(loss => trip.allows(:lost(loss, ball))) == [:floated_off]
  expect sea.filter(loss => trip.allows(:lost(loss, mystery))) == [:swept_off]
  expect not sea.any(loss => trip.allows(:lost(loss, dog)))
}

test "pieces that are saved stay broken, and those that the sea takes never come back" {
  var trip = packed()
  expect not trip.offer(:pieces_saved(trombone)) and not trip.offer(:pieces_lost(trombone))
  expect trip.offer(:lost(:sat_on, trombone)) and trip.offer(:pieces_saved(trombone))
  expect trip.fate(trombone) == :broken
  expect trip.offer(:pieces_lost(trombone)) and trip.offer(:solved(:glue, jam))
  expect not trip.offer(:recovered(each(events.Recovery.all), trombone))
}

test "the record says what has become of the tent" {
  var trip = packed()
  expect trip.tent == :flat
  expect not trip.offer(:solved(:prop_tent, rope)) and trip.tent == :flat
  expect trip.offer(:solved(:prop_tent, trombone)) and trip.pole() == trombone
  expect trip.offer(each(Event.scene(:tent_falls), :appeared(:pulled_from_tent, trombone)))
  expect trip.tent == :fallen and trip.pole() is none
  expect trip.offer(:scene(each(events.Scene.tent_blows_away, :tide_takes_camp)))
  expect trip.tent == :gone
}
