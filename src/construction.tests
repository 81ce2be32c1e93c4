import ./definition { Position }

const origin: Definition = :free_point(Position { x: 0, y: 0 })

test "a construction holds 1000 objects" {
  var construction = Construction()
  for id in 1..=1000 { expect Int(construction.apply(:add(origin))) == id }
  expect construction.apply(:add(origin)) fails :full
  expect construction.revision == 1000
}

test "ids run out, and don't start again" {
  var construction = Construction { last_id: 0xffff_fffe }
  expect construction.apply(:add(origin)) == 0xffff_ffff
  expect construction.apply(:add(origin)) fails :full
}
