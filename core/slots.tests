const first_run = Run { phase: 0, trigger: :request(1) }

test "runs and queued requests share the slots, and a wipe frees them all" {
  var slots = Slots(3)
  slots.start(4, first_run)
  slots.start(31, first_run)
  slots.enqueue(4, 2)
  expect slots.free() == 0

  slots.wipe()
  expect slots.free() == 3 and slots.run(4) is none
  expect slots.dequeue(4) is none
}

test "a run keeps its slot until it ends" {
  var slots = Slots(1)
  slots.start(0, first_run)
  slots.set_phase(0, 2)
  expect slots.run(0) == Run { ..first_run, phase: 2 } and slots.free() == 0

  slots.set_phase(0, none)
  expect slots.run(0) is none and slots.free() == 1
}

test "each job's requests leave in the order that they came" {
  var slots = Slots(5)
  for input in 0..5 { slots.enqueue(input % 2, u32(input)) }
  for input in [1, 0, 2, 3, 4] { expect slots.dequeue(input % 2) == u32(input) }
  expect slots.free() == 5
}
